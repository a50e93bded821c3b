import ./ledge { Launch, Spin, Takeoff }
import ./shape { Shape, stretch, tuck }

expect Entry {}.marks() == [20, 20, 20, 20, 20]
expect Entry { lean: -90 }.award() == 0

// Twenty degrees that can be seen cost 7.2, 5.4, 6, 5.6 and 5 half points.
expect Entry { lean: 22 }.marks() == [13, 14, 14, 15, 15]
expect Entry { lean: -22 }.award() == 43

// A skew of 50 degrees costs 6, 8, 5, 4.5 and 3.5, and half a fold 7, 6.5, 7, 9 and 5.
expect Entry { skew: -50, fold: 500 }.marks() == [5, 6, 7, 8, 11]
expect Entry { skew: -50, fold: 500 }.award() == 21

// The judges disagree about which fault is worst, so it isn't always the same two who are left out.
test "each judge takes off their own amount for each fault" {
  (entry, marks, award) = each(
    (Entry { lean: 42 }, [6, 9, 8, 9, 10], 26),
    (Entry { skew: 90 }, [9, 6, 11, 12, 14], 32),
    (Entry { fold: 1000 }, [6, 7, 6, 2, 10], 19),
  )
  expect Judge.all.map(judge => judge.mark(entry)) == marks and entry.award() == award
}

fn verdict_after(takeoff: Takeoff, spin: Spin, shape: Shape) -> Verdict {
  var flight = Flight(Launch { ledge: :harbor, takeoff, spin })
  while not flight.has_landed() { flight.step(shape) }
  verdict_of(flight)
}

// In a stretch, each step of spin on a forward takeoff turns her 50.5 degrees before the water.
test "the verdict says how she met the water" {
  (takeoff, spin, shape, verdict) = each(
    (Takeoff.forward, 0, stretch, Verdict.rip),
    (Takeoff.forward, 7, stretch, Verdict.rip),
    (Takeoff.back, 4, stretch, Verdict.clean),
    (Takeoff.forward, 3, stretch, Verdict.short),
    (Takeoff.forward, 4, stretch, Verdict.over),
    (Takeoff.forward, 0, Shape { fold: 500 }, Verdict.folded),
    (Takeoff.forward, 7, Shape { tilt: 60 }, Verdict.twisted),
    (Takeoff.forward, 7, tuck, Verdict.cannonball),
    (Takeoff.forward, 2, stretch, Verdict.belly_flop),
    (Takeoff.inward, 2, stretch, Verdict.belly_flop),
    (Takeoff.back, 2, stretch, Verdict.back_slap),
    (Takeoff.reverse, 2, stretch, Verdict.back_slap),
    (Takeoff.forward, 5, stretch, Verdict.back_slap),
    (Takeoff.forward, 2, Shape { tilt: 140 }, Verdict.back_slap),
    (Takeoff.forward, 2, Shape { tilt: 70 }, Verdict.side_slap),
  )
  expect verdict_after(takeoff, spin, shape) == verdict
}
