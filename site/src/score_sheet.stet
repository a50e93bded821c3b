// The five rounds of a contest, and what they add up to.
import ./call { CallNotice }
import ./rules/contest {
  Contest, Medal, Round, difficulty_text, medal_for, points_text, round_count,
}
import ./rules/naming { halves_of }

pub view ScoreSheet(contest: Contest) {
  live medal = medal_for(contest.ledge, contest.total())

  <section class="sheet" aria-label="Score sheet">
    <ol>
      for i in 0..round_count {
        <li>
          if contest.rounds.get(i) is some(round) {
            <Scored round={round}/>
          } else if i == round_count - 1 {
            <span class="called"><CallNotice contest={contest}/></span>
          }
        </li>
      }
    </ol>
    <p class="total"><span>"Total"</span><output>{points_text(contest.total())}</output></p>
    <ul class="medals" aria-label="Points for each medal">
      for each_medal in Medal.all {
        <li class="medal {each_medal.name}" class.won={@medal == each_medal}>
          "{each_medal.title} {each_medal.points_at(contest.ledge) / 100}"
        </li>
      }
    </ul>
  </section>
}

view Scored(round: Round) {
  <span class="dive" class.repeat={round.is_repeat}>
    <span class="title">{round.name.title()}</span>
    <small>{working(round)}</small>
  </span>
  <span class="points">{points_text(round.points())}</span>
}

fn working(round: Round) -> Text {
  if round.is_repeat { return "A repeat, so no difficulty" }
  (marks, difficulty) = (halves_of(round.award, "mark"), difficulty_text(round.name.difficulty()))
  if round.bonus == 0 { return "{marks} × {difficulty}" }
  "{marks} × ({difficulty} + {difficulty_text(round.bonus)})"
}
