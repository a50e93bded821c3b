import ./ledge { Launch, Ledge, Spin }
import ./moves { after_moves, flown }
import ./steering { steer }

const twist = Shape { tilt: -300 }

fn advice_on(dive: Fall) -> Advice? {
  var lesson = Lesson(dive)
  while not lesson.is_done() { lesson.try_next() }
  lesson.advice()
}

fn words_for(ledge: Ledge, spin: Spin, moves: [(Int, Shape)]) -> Text? {
  advice_on(flown(Launch { ledge, takeoff: :forward, spin }, moves)).map(advice => advice.words())
}

test "she says when to let go for the same dive, or how much longer to tuck" {
  expect words_for(:harbor, 8, [(1000, tuck)])
    == "Let go at 0.92 s (8.6 m) for Forward 2½ Somersaults, 30 marks."
  expect words_for(:harbor, 8, [(1200, tuck)])
    == "Tuck from 1.200 s until 1.24 s (6.2 m) for Forward 3 Somersaults, 30 marks."
  expect words_for(:harbor, 6, []) == "Tuck until 0.19 s (10.4 m) for Forward Somersault, 30 marks."
}

test "she says when a tuck begins, if that's even a millisecond after the takeoff" {
  expect words_for(:harbor, 6, [(1, tuck)])
    == "Tuck from 0.001 s until 0.19 s (10.4 m) for Forward Somersault, 30 marks."
}

test "if no try mends the dive, she looks a half somersault either way" {
  expect words_for(:harbor, 5, []) == "Tuck until 0.35 s (10.4 m) for Forward Somersault, 30 marks."
  expect words_for(:harbor, 8, [(9000, tuck)])
    == "Let go at 1.55 s (2.9 m) for Forward 3½ Somersaults, 30 marks."
  expect words_for(:harbor, 8, [(600, twist), (9000, tuck)])
    == "Let go at 1.52 s (3.2 m) for Forward 2½ Somersaults, 1½ Twists, 30 marks."
  expect words_for(:arch, 10, [(9000, tuck)])
    == "Let go at 3.23 s (5.2 m) for Forward 9 Somersaults, 30 marks."
}

test "she can't better thirty marks" {
  expect words_for(:harbor, 0, []) is none and words_for(:harbor, 8, [(920, tuck)]) is none
}

test "a jump and a dive are a half somersault apart, though their takeoffs have different names" {
  dive = flown(Launch { ledge: :harbor, takeoff: :reverse, spin: 1 }, [(9000, tuck)])
  expect name_of(dive.flight).title() == "Reverse Dive"
  jump = flown(Launch { ledge: :harbor, takeoff: :reverse, spin: 1 }, [])
  expect name_of(jump.flight).title() == "Forward Jump"
  expect advice_on(jump).map(advice => name_of(advice.fall.flight).title()) == "Reverse Dive"
}

test "22½ marks keep her to the same dive, and below that the earliest of the best wins" {
  (name, fewer) = (Name(:back, 4, 1), Name(:back, 3, 1))
  others: List<Try> = [
    Try { name: Name(:back, 2, 1), award: 60 },
    Try { name: Name(:back, 3, 0), award: 60 },
    Try { name: fewer, award: 50 },
    Try { name: Name(:back, 5, 1), award: 50 },
  ]
  expect pick(others + [Try { name, award: 45 }], name) == 4
  expect pick(others + [Try { name, award: 44 }], name) == 2
  expect pick(others[..2], name) is none
}

// This is README.md's rule for her advice, on bare flights. It gives the moment, where any tuck
// beyond the player's steering begins, and the entry.
fn plain_advice(dive: Fall) -> (Int, Int?, Flight)? {
  var copied = copy dive.steering
  while copied.last() == stretch { _ = copied.pop() }

  var tries = List<(Int, Int?, Flight)>()
  for let_go in 0..=dive.duration by 10 {
    var flight = Flight(dive.flight.launch)
    while not flight.has_landed() {
      wanted = if flight.ms < let_go { copied.get(flight.ms) else tuck } else { stretch }
      steer(edit flight, wanted)
    }

    tries.push((let_go, if let_go > copied.size { some(copied.size) } else { none }, flight))
  }

  name = name_of(dive.flight)
  var weighed = tries.filter(made => name_of(made.2) == name)
  if weighed.all(made => F64(entry_of(made.2).award()) / 2.0 < 22.5) {
    weighed.extend(tries.filter(made => {
      other = name_of(made.2)
      other.half_twists == name.half_twists
        and other.half_somersaults - name.half_somersaults is -1 | 1
    }))
  }

  weighed.sort_by(made => (-entry_of(made.2).award(), made.0))
  best = try weighed.first()
  if entry_of(best.2).award() > entry_of(dive.flight).award() { best } else { none }
}

test "her advice on any dive is what the plain rule gives, and following it does as she says" (
  launch: Launch,
  moves: List<(u8, Shape?)>,
) {
  set_time_limit(240s)
  var dive = after_moves(launch, moves.map(((ms, shape)) => (ms, shape else stretch)), scale: 2)
  dive.play_until(9000, stretch)
  advice = advice_on(dive)
  expect advice.map(told => (told.letting_go.ms, told.tucking?.ms, told.fall.flight))
    == plain_advice(dive)

  // The player winds back to where she says to tuck or to let go, and does just as she says.
  told = advice else return
  var again = dive.wound_back(told.tucking?.ms else told.letting_go.ms)
  again.play_until(told.letting_go.ms, tuck)
  again.play_until(9000, stretch)
  expect again == told.fall
}
