// What the player chooses, in a contest or in practice, and the dives that follow.
import ./controls { Trigger }
import ./dive_book
import ./mode
import ./playback
import ./practice
import ./rules/coach
import ./rules/judging { entry_of }
import ./rules/ledge { Launch, Ledge, Spin, Takeoff }
import ./rules/naming { name_of }

pub var takeoff = Takeoff.forward
pub var spin: Spin = 6

pub live launch = Launch { ledge: playback.ledge, takeoff: @takeoff, spin: @spin }

pub live can_jump = mode.current is not :choosing and playback.role == :aiming
pub live is_diving = compete.running or practice.is_diving

// Only the player dives in a contest, and only from its ledge.
tested claim if mode.contest is some(contest) {
  playback.performer == :player and playback.ledge == contest.ledge
}

tested claim if playback.is_looking_back { mode.is_practice }

// Once she has landed, the latest round is the dive that's on the stage.
tested claim if mode.contest is some(contest) and playback.phase == :landed {
  flight = playback.fall.flight
  contest.rounds.last() is some(round)
    and round.name == name_of(flight)
    and round.award == entry_of(flight).award()
}

// Ends any contest or practice, and shows the coach's dive from that ledge.
pub fn visit(ledge: Ledge) {
  watch_coach.stop()
  compete.stop()
  practice.stop()
  mode.choose()
  playback.show_showpiece(ledge)
}

pub action watch_coach() {
  restart if running

  await playback.demonstrate(coach.showpiece(playback.ledge), :usual)
}

pub fn start_contest() {
  watch_coach.stop()
  mode.compete_at(playback.ledge)
  step_up()
}

pub fn start_practice() {
  watch_coach.stop()
  mode.practice()
  practice.set_pace(:usual)
  step_up()
}

pub fn step_up() { playback.stand(:player, @launch) }

pub fn plan(chosen_takeoff: Takeoff, chosen_spin: Spin) {
  (@takeoff, @spin) = (chosen_takeoff, chosen_spin)
  if @can_jump { step_up() }
}

pub fn jump(trigger: Trigger) {
  if not @can_jump { return }
  controls.start_afresh(trigger)
  if mode.is_practice { practice.dive() } else { compete() }
}

pub action compete() {
  skip if running

  await playback.perform(:usual)
  flight = playback.fall.flight
  mode.record(name_of(flight), entry_of(flight).award())
  if mode.contest is some(contest) { dive_book.note_latest(contest) }
}
