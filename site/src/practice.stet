// Practice, in which no dive is scored or written down.
import ./playback { Pace }

pub var is_on = false
pub var pace = Pace.usual

pub live is_diving = dive.running or dive_on.running

pub fn begin() { (@is_on, @pace) = (true, :usual) }

pub fn set_pace(chosen: Pace) { @pace = chosen }

pub fn end() {
  dive.stop()
  dive_on.stop()
  @is_on = false
}

pub action dive() {
  skip if running

  await playback.perform(@pace)
}

pub action dive_on() {
  skip if running

  if playback.is_looking_back { await playback.dive_on(@pace) }
}
