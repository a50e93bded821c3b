import ../rules/ledge { Launch, Ledge, Spin }
import ../rules/shape { Shape, stretch, tuck }
import ../rules/steering { landing_in }

fn splash_after(ledge: Ledge, spin: Spin, shape: Shape) -> Splash {
  splash_of(landing_in(Flight(Launch { ledge, takeoff: :forward, spin }), shape))
}

test "a rip is small, a belly flop is wide, and a cannonball is tall" {
  rip = splash_after(:harbor, 0, stretch)
  flop = splash_after(:harbor, 2, stretch)
  cannonball = splash_after(:harbor, 0, tuck)
  expect 3.0 * rip.height < flop.height < cannonball.height
  expect 3.0 * rip.foot < cannonball.foot < flop.foot
}

expect splash_after(:arch, 0, tuck).height > splash_after(:harbor, 0, tuck).height
expect splash_after(:harbor, 3, stretch).slant < 0.0 < splash_after(:harbor, 4, stretch).slant
