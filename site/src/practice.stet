// Practice, in which no dive is scored or written down.
import ./controls
import ./mode
import ./playback { Pace }
import ./rules/advice { Lesson }

// The page gets a turn after this many of the coach's tries.
const tries_at_once = 10

pub var pace = Pace.usual

// The coach's lesson on the player's latest dive, once she has finished it.
var lesson: Lesson? = none

pub live has_answer = @lesson is not none
pub live advice = if @lesson is some(lesson) { lesson.advice() } else { none }

// She never advises on any fall but the one that's on the stage.
tested claim if @lesson is some(lesson) {
  mode.is_practice and playback.performer == :player and lesson.dive == playback.fall
}

pub live is_diving = dive.running or dive_on.running or show_me.running

pub fn set_pace(chosen: Pace) { @pace = chosen }

pub fn stop() {
  dive.stop()
  dive_on.stop()
  show_me.stop()
}

pub action dive() {
  skip if running

  await playback.perform(@pace)
}

pub action dive_on() {
  skip if running

  if not playback.is_looking_back { return }
  controls.start_afresh(:button)
  await playback.dive_on(@pace)
}

pub action show_me() {
  skip if running

  if @advice is some(advice) { await playback.demonstrate(advice.fall, @pace) }
}

live is_lesson_due =
  mode.is_practice and playback.performer == :player and playback.fall.flight.has_landed()

// She starts at the entry, so she has usually finished by the time that the result is up.
task give_lesson {
  restart on @is_lesson_due

  @lesson = none
  if not @is_lesson_due { return }
  var so_far = Lesson(playback.fall)
  while not so_far.is_done() {
    await sleep(1ms)
    for _ in 0..tries_at_once { so_far.try_next() }
  }

  @lesson = so_far
}
