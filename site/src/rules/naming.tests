import ./ledge { Launch }
import ./shape { Shape, tuck }

test "dives have the titles and numbers that the sport gives them" {
  (name, title, number) = each(
    (Name(:forward, 0, 0), "Forward Jump", "100"),
    (Name(:reverse, 1, 0), "Reverse Dive", "301"),
    (Name(:inward, 2, 0), "Inward Somersault", "402"),
    (Name(:forward, 7, 0), "Forward 3½ Somersaults", "107"),
    (Name(:forward, 11, 0), "Forward 5½ Somersaults", "1011"),
    (Name(:back, 1, 1), "Back Dive, ½ Twist", "5211"),
    (Name(:forward, 3, 2), "Forward 1½ Somersaults, 1 Twist", "5132"),
    (Name(:back, 5, 3), "Back 2½ Somersaults, 1½ Twists", "5253"),
    (Name(:inward, 4, 12), "Inward 2 Somersaults, 6 Twists", "544(12)"),
  )
  expect name.title() == title and name.number() == number
}

test "no two dives share a title or a number" {
  var titles = Set<Text>(), numbers = Set<Text>()
  for takeoff in Takeoff.all {
    for somersaults in 0..=most_halves {
      for twists in 0..=most_halves {
        titles.add(Name(takeoff, somersaults, twists).title())
        numbers.add(Name(takeoff, somersaults, twists).number())
      }
    }
  }

  expect titles.size == 8100 and numbers.size == 8100
}

// Reads "2½" as 5.
fn halves_in(word: Str) -> Int {
  whole = word.strip_suffix("½") else return 2 * (word.to_int() else panic("{word} isn't a count"))
  if whole.is_empty() { 1 } else { halves_in(whole) + 1 }
}

fn read_title(title: Str) -> Name {
  (turning, twisting) = title.cut_text(", ")
  words = turning.words().list()
  takeoff = Takeoff.from_name(words[0].lower_ascii()) else panic("{title} has no takeoff")
  somersaults = match words[1] {
    "Jump" => 0
    "Dive" => 1
    "Somersault" => 2
    else => halves_in(words[1])
  }

  Name(takeoff, somersaults, twisting.map(text => halves_in(text.cut(' ').0)) else 0)
}

test "the title and the number of every dive that can be flown say its counts" {
  (takeoff, group) =
    each((Takeoff.forward, 1), (Takeoff.back, 2), (Takeoff.reverse, 3), (Takeoff.inward, 4))
  for somersaults in 0..=most_halves {
    for twists in 0..=most_halves {
      name = Name(takeoff, somersaults, twists)
      expect read_title(name.title()) == name
      digits = if twists == 0 { "{group}0{somersaults}" } else { "5{group}{somersaults}{twists}" }
      expect name.number().replace("(", "").replace(")", "") == digits
    }
  }
}

expect [89_999, 90_000, 269_999, -90_001].map(angle => nearest_halves(angle)) == [0, 1, 1, -1]
expect [170_000, 365_000].map(angle => past_half_turn(angle)) == [-10_000, 5000]

expect Name(:forward, 7, 0).difficulty() == 31
expect Name(:back, 5, 3).difficulty() == 36
expect Name(:inward, 1, 4).difficulty() == 26

expect Name(:back, 7, 4).nickname() == "the Braided Gannet"
expect Name(:back, 16, 12).nickname() == "the Impossible Phoenix"

fn flown_in(shape: Shape) -> Name {
  var flight = Flight(Launch { ledge: :harbor, takeoff: :forward, spin: 7 })
  while not flight.has_landed() { flight.step(shape) }
  name_of(flight)
}

// The fall lasts 1.77 seconds. A tuck turns 700 degrees a second, a stretch 200, and a twist 780.
expect flown_in(tuck) == Name(:forward, 7, 0)
expect flown_in(Shape { tilt: 300 }) == Name(:forward, 2, 8)
expect flown_in(Shape { tilt: -300 }) == Name(:forward, 2, 8)
