// The dive's name and its marks, once she has landed.
import ./mode
import ./playback
import ./rules/contest { difficulty_text, points_text }
import ./rules/fall { Fall, height_text }
import ./rules/flight { Flight }
import ./rules/judging { entry_of, verdict_of }
import ./rules/naming { halves_of, in_halves, name_of }
import ./scrolling { show_result }

pub view Announcement() {
  <section
    id="result"
    class="announcement"
    class.set-aside={playback.is_looking_back}
    aria-label="The result"
    aria-live="polite"
  >
    if playback.phase == :landed { <Result fall={playback.fall}/> }
  </section>
}

view Result(fall: Fall) {
  live name = name_of(fall.flight)
  live title = @name.title()

  task come_into_sight {
    if playback.performer == :player or mode.is_practice { show_result() }
  }

  <p class="number-line">
    if playback.performer == :coach { "The coach · " }
    "No. {@name.number()} · Difficulty {difficulty_text(@name.difficulty())}"
  </p>

  // A long name breaks at its comma.
  <h2>
    (turning, twisting) = @title.cut_text(", ")
    if twisting is some(twists) {
      <span>"{turning},"</span> " " <span>{twists}</span>
    } else {
      {turning}
    }
  </h2>
  <p class="nickname">"known on the quay as {@name.nickname()}"</p>
  <ol class="marks" aria-label="The judges' marks">
    for i, mark in entry_of(fall.flight).marks() key i {
      <li style.--order="{i}">
        if i == 0 or i == 4 { <del>{in_halves(mark)}</del> } else { {in_halves(mark)} }
      </li>
    }
  </ol>
  <p class="verdict">
    <strong>
      {verdict_of(fall.flight).title}
      if mode.is_practice {
        " · " <span class="award">{halves_of(entry_of(fall.flight).award(), "mark")}</span>
      }
    </strong>
    " {remarks(fall)}"
  </p>
  if mode.contest is some(contest) and contest.rounds.last() is some(round) {
    <p class="earned" class.repeat={round.is_repeat}>
      if round.is_repeat {
        "A repeat, so no points"
      } else {
        "{points_text(round.points())} points"
      }
    </p>
  }
}

fn remarks(fall: Fall) -> Text {
  entry = entry_words(fall.flight)
  match fall.opening {
    some(moment) => "{entry}. She opened {height_text(moment)} above the water."
    none => "{entry}."
  }
}

fn entry_words(flight: Flight) -> Text {
  lean = entry_of(flight).lean
  angle = if lean == 0 {
    "Dead upright"
  } else if lean < 0 {
    "{-lean}° short"
  } else {
    "{lean}° over"
  }

  if not verdict_of(flight).is_end_first { return angle }
  end = if name_of(flight).is_head_first() { "Head first" } else { "Feet first" }
  "{end}, {angle.lower_ascii()}"
}
