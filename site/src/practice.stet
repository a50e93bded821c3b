// Practice, in which no dive is scored or written down.
import ./playback

pub var is_on = false

pub fn begin() { @is_on = true }

pub fn end() {
  dive.stop()
  @is_on = false
}

pub action dive() {
  skip if running

  await playback.perform()
}
