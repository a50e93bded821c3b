// The words and buttons that lie over the picture, and say what to do next.
import icons { Icon }
import ./call { CallNotice }
import ./game
import ./mode
import ./playback
import ./rules/contest {
  Contest, difficulty_text, medal_for, points_text, repeat_warning, round_count,
}
import ./rules/naming { Name }
import ./scrolling { PictureButton }

pub view Prompts() {
  match mode.current {
    :choosing => <WaysToBegin/>
    :practicing => <BetweenDives label="Practice"/>
    :competing(contest) if contest.is_over() => <AfterContest contest={contest}/>
    :competing(contest) => <BetweenDives label="Dive {contest.rounds.size + 1} of {round_count}"/>
  }
}

view BetweenDives(label: Str) {
  if game.can_jump { <OnLedge label={label}/> }
  if playback.phase == :landed {
    <div class="buttons next">
      <PictureButton class="primary" autofocus on.press={game.step_up()}>"Next dive"</PictureButton>
    </div>
  }
}

view WaysToBegin() {
  <div class="buttons choices">
    <PictureButton on.press={game.watch_coach()}>
      <Icon name={icons.play}/>"Watch the coach"
    </PictureButton>
    <PictureButton on.press={game.start_practice()}>"Practice"</PictureButton>
    <button class="primary" autofocus on.click={game.start_contest()}>"Start a contest"</button>
  </div>
}

view OnLedge(label: Str) {
  <p class="banner">
    <small>{label}</small>
    <strong>"Press on her to jump, then pull to steer"</strong>
    if mode.contest is some(contest) and contest.has_one_dive_left() {
      <span class="called"><CallNotice contest={contest} suggests_spin={true}/></span>
    }
  </p>
  <div class="buttons middle">
    <PictureButton class="primary" autofocus on.press={game.jump(:button)}>"Jump"</PictureButton>
  </div>
}

// Says what the dive would be called if she opened now, and whether it's a repeat or earns a bonus.
pub view Outlook(name: Name) {
  live is_repeat = mode.contest is some(contest) and contest.is_repeat(name)
  live bonus = if mode.contest is some(contest) { contest.bonus_for(name) } else { 0 }

  <p class="banner outlook" class.repeat={@is_repeat}>
    <small>
      if @is_repeat {
        {repeat_warning}
      } else if @bonus > 0 {
        "Open now for +{difficulty_text(@bonus)}"
      } else {
        "Open now for"
      }
    </small>
    <strong>{name.title()}</strong>
  </p>
}

// The medal waits for the last dive's marks. A style can't do that, since its button could be
// pressed unseen.
view AfterContest(contest: Contest) {
  var is_due = false

  task wait_for_marks {
    await sleep(1400ms)
    @is_due = true
  }

  if @is_due { <Finale contest={contest}/> }
}

view Finale(contest: Contest) {
  live medal = medal_for(contest.ledge, contest.total())

  <div class="buttons finale">
    <p role="status">
      if @medal is some(medal) {
        <strong class="medal {medal.name}">"{medal.title} medal"</strong>
      } else {
        <strong>"No medal this time"</strong>
      }
      <span>"{points_text(contest.total())} points"</span>
    </p>
    <PictureButton class="primary" autofocus on.press={game.start_contest()}>
      "New contest"
    </PictureButton>
  </div>
}
