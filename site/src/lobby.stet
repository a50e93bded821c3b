// The panel before a contest, where the player chooses a ledge.
import ./dive_book
import ./game
import ./playback
import ./rules/contest { medal_for, points_text }
import ./rules/ledge { Ledge }
import ./scrolling { show_picture }

table character_of(ledge: Ledge) -> Str {
  :harbor     => "Level concrete, and a calm dawn"
  :lighthouse => "Time enough to add a twist"
  :tooth      => "A steep run that sets her spinning"
  :pine       => "A springy trunk that throws her upward"
  :arch       => "The long drop, in the dark"
}

pub view Lobby() {
  <p class="intro">
    "Once her feet leave the ledge, she has all the spin that she’ll ever get. "
    "You choose how fast to spend it, and the judges name whatever you did."
  </p>
  <fieldset class="ledges">
    <legend>"Choose a ledge"</legend>
    for ledge in Ledge.all {
      <label class="ledge">
        <input
          type="radio"
          name="ledge"
          class="sr-only"
          aria-label={ledge.title}
          checked={ledge == playback.ledge}
          on.change={choose(ledge)}
        />
        <span class="swatch at-{ledge.name}">"{ledge.meters} m"</span>
        <span><strong>{ledge.title}</strong><small>{character_of(ledge)}</small></span>
        if dive_book.book.record_at(ledge) is some(total) { <Best ledge={ledge} total={total}/> }
      </label>
    }
  </fieldset>
}

fn choose(ledge: Ledge) {
  game.visit(ledge)
  show_picture()
}

view Best(ledge: Ledge, total: Int) {
  <span class="best">
    if medal_for(ledge, total) is some(medal) {
      <small class="medal {medal.name}">{medal.title}</small>
    } else {
      <small>"Best"</small>
    }
    <span class="score">{points_text(total)}</span>
  </span>
}
