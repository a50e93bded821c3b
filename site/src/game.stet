// What the player chooses, and what follows from it.
import ./playback
import ./rules/coach
import ./rules/ledge { Launch, Ledge, Spin, Takeoff }

pub var takeoff = Takeoff.forward
pub var spin: Spin = 6

pub live launch = Launch { ledge: playback.ledge, takeoff: @takeoff, spin: @spin }

pub fn choose_ledge(ledge: Ledge) {
  watch_coach.stop()
  playback.show_showpiece(ledge)
}

pub action watch_coach() {
  restart if running

  playback.stand(:coach, coach.launch_from(playback.ledge))
  await sleep(700ms)
  await playback.perform()
}

pub fn step_up() {
  watch_coach.stop()
  playback.stand(:player, @launch)
}

pub live can_jump = playback.phase == :ready and playback.performer == :player

pub action jump() {
  skip if running

  if not @can_jump { return }
  await playback.perform()
}
