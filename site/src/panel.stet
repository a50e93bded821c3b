// The column beside the picture.
import icons { Icon }
import widgets/dialog
import ./dive_book { UnreadWarning }
import ./game
import ./lobby { Lobby }
import ./mode
import ./plan { PaceChoice, Plan }
import ./playback
import ./rules/contest { Contest, call_bonus, difficulty_text }
import ./score_sheet { ScoreSheet }

pub view Panel() {
  <aside class="panel">
    <UnreadWarning/>
    match mode.current {
      :choosing => <Lobby/>
      :competing(contest) => {
        <Heading><LedgesButton disabled={game.is_diving} on.click={await leave(contest)}/></Heading>
        <Plan/>
        <ScoreSheet contest={contest}/>
      }
      :practicing => {
        <Heading><LedgesButton on.click={game.visit(playback.ledge)}/></Heading>
        <Plan/>
        <PaceChoice/>
      }
    }
    <HowTo/>
  </aside>
}

view Heading(children: view()) {
  <header>
    <h2>"{playback.ledge.title}, {playback.ledge.meters} m"</h2>
    children()
  </header>
}

view LedgesButton(...button) {
  <button class="ghost small" ...><Icon name={icons.arrow_left}/>"Ledges"</button>
}

fn leave(take contest: Contest) {
  has_scores_to_lose = not contest.rounds.is_empty() and not contest.is_over()
  if has_scores_to_lose {
    is_sure = await dialog.confirm(
      "Leave this contest?",
      detail: "Its score won't be kept.",
      accept: "Leave",
      decline: "Keep diving",
    )
    if not is_sure { return }
  }

  game.visit(contest.ledge)
}

view HowTo() {
  <ul class="how-to" aria-label="How to dive">
    <li><strong>"Pull in"</strong>" or hold "<kbd>"↓"</kbd>" to tuck, and spin faster."</li>
    <li><strong>"Pull sideways"</strong>" or hold "<kbd>"←"</kbd>" "<kbd>"→"</kbd>" to twist."</li>
    <li>
      <strong>"Pull partway sideways"</strong>
      " or hold "
      <kbd>"↓"</kbd>
      " with "
      <kbd>"←"</kbd>
      " or "
      <kbd>"→"</kbd>
      " for a full twist in a loose fold."
    </li>
    <li>
      <strong>"Pull out"</strong>
      " to the top or bottom, or let go of the keys, to stretch. Do it as the needle meets a yellow mark."
    </li>
    if mode.is_practice { <PracticeTips/> } else { <ContestTips/> }
    if mode.current is not :competing(_) {
      <li>
        <strong>"Practice"</strong>" has slow motion, rewinding and advice, and is never scored."
      </li>
    }
  </ul>
}

view PracticeTips() {
  <li>
    <strong>"Look back"</strong>
    " with the Moment slider and "
    <kbd>"←"</kbd>
    " "
    <kbd>"→"</kbd>
    ", or choose a pose on the strip. Dive on from there, and she hangs still for a second while you take hold."
  </li>
  <li>
    <strong>"The coach"</strong>
    " says when you should have let go, marks it on the slider, and can show you. A slower pace gives you more time."
  </li>
}

view ContestTips() {
  <li><strong>"Five dives"</strong>" make a contest. Repeats score 0."</li>
  <li>
    <strong>"The coach’s call"</strong>
    " is her dive from this ledge. Save it for your fifth, to add {difficulty_text(call_bonus)} to its difficulty."
  </li>
}
