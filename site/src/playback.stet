// The fall that's on the stage, and how far it has got.
import ./art/camera { following, taking_in }
import ./controls
import ./rules/coach
import ./rules/fall { Fall }
import ./rules/ledge { Launch, Ledge }

// A real fall is over too soon to steer, so it's played at a fraction of its speed.
pub table Pace | title: Str | speed: F64 {
  usual        | "Usual"    | 0.36
  half         | "Half"     | 0.18
  quarter      | "Quarter"  | 0.09
}

const wind_up_ms = 900.0
const hang_ms = 1000.0
const plunge_ms = 800.0
const zoom_ms = 1000.0

pub type Phase = ready | winding_up | hanging | falling | plunging | landed
pub type Performer = player | coach

// What the player's pointer and keys do. In aiming they only light the dial, while she waits on the
// ledge. Steering lasts from the jump or the start of a hang until the water.
pub type Role = watching | aiming | steering

pub var fall = coach.showpiece(:harbor)
pub var performer = Performer.coach
pub var phase = Phase.landed

// The whole of the fall that the coach flies, when it's her turn.
var model = coach.showpiece(:harbor)

// This runs from 0 to 1 while she winds up or hangs still, and again while she plunges.
pub var progress = 1.0

// This is 0 when the camera is close to her, and 1 when it takes in the whole fall.
var zoom = 1.0

// The millisecond before the entry that the player is looking back at, if there is one.
var moment: Int? = none

pub live is_looking_back = @moment is not none
pub live is_in_air = @phase is :hanging | :falling or @is_looking_back
pub live is_under_water = @phase is :plunging | :landed and not @is_looking_back
pub live role = role_in(@performer, @phase)

table role_in(performer: Performer, phase: Phase) -> Role {
  :player | :ready                              => :aiming
  :player | :winding_up or :hanging or :falling => :steering
  _       | _                                   => :watching
}

// As much of the fall as the picture shows.
pub live shown = if @moment is some(ms) { @fall.wound_back(ms) } else { @fall }

pub live ledge = @fall.flight.launch.ledge
pub live camera = following(@shown.flight.center()).toward(@wide_view, @shown_zoom)
live shown_zoom = if @is_looking_back { 0.0 } else { @zoom }
live wide_view = taking_in(@ledge)

// She doesn't move before her takeoff, and there's no splash until she's in the water.
tested claim match @phase {
  :ready | :winding_up => @fall.flight.ms == 0
  :hanging => not @fall.flight.has_landed()
  :falling => true
  :plunging | :landed => @fall.flight.has_landed()
}

tested claim if @is_looking_back { @phase == :landed and not @shown.flight.has_landed() }

pub fn show_showpiece(place: Ledge) {
  stop_looking_back()
  @fall = coach.showpiece(place)
  (@performer, @phase, @progress, @zoom) = (:coach, :landed, 1.0, 1.0)
}

pub fn stand(who: Performer, launch: Launch) {
  stop_looking_back()
  @fall = Fall(launch)
  (@performer, @phase, @progress) = (who, :ready, 0.0)
}

// Shows her as she was `ms` after the takeoff. The last millisecond is the entry, with its result.
pub fn look_at(ms: Int) {
  @moment = if ms < @fall.duration { ms } else { none }
}

// The camera moves on from where it is.
fn stop_looking_back() { (@zoom, @moment) = (@shown_zoom, none) }

// Plays the dive through, from her crouch until the splash is at its height.
pub fn perform(pace: Pace) {
  var clock = Stopwatch {}
  await play_phase(:winding_up, wind_up_ms, edit clock)
  await play_to_the_end(pace, edit clock)
}

// Has the coach fly `dive` from the ledge, after a pause in which the camera finds her.
pub fn demonstrate(take dive: Fall, pace: Pace) {
  stand(:coach, dive.flight.launch)
  @model = dive
  await sleep(700ms)
  await perform(pace)
}

// Drops the fall after the moment that's being looked at, and has the player steer the rest anew.
pub fn dive_on(pace: Pace) {
  (@fall, @performer) = (@shown, :player)
  stop_looking_back()
  var clock = Stopwatch {}
  await play_phase(:hanging, hang_ms, edit clock)
  await play_to_the_end(pace, edit clock)
}

fn play_to_the_end(pace: Pace, edit clock: Stopwatch) {
  await play_fall(pace, edit clock)
  await play_phase(:plunging, plunge_ms, edit clock)
  @phase = :landed
}

fn play_fall(pace: Pace, edit clock: Stopwatch) {
  @phase = :falling
  start = copy @fall.flight.ms
  clock.elapsed = 0.0
  while not @fall.flight.has_landed() {
    clock.note(await Window.next_frame())
    ms = start + (clock.elapsed * pace.speed).to_int_clamped()
    match @performer {
      :player => @fall.play_until(ms, controls.wanted)
      :coach => @fall.follow(@model, ms)
    }
  }
}

fn play_phase(next: Phase, ms: F64, edit clock: Stopwatch) {
  (@phase, @progress) = (next, 0.0)
  clock.elapsed = 0.0
  while @progress < 1.0 {
    clock.note(await Window.next_frame())
    @progress = min(1.0, clock.elapsed / ms)
  }
}

live wanted_zoom = if @phase == :landed { 1.0 } else { 0.0 }

task move_camera {
  restart on @wanted_zoom

  if Window.matches_media("(prefers-reduced-motion: reduce)") { @zoom = @wanted_zoom }
  start = copy @zoom
  var clock = Stopwatch {}
  while @zoom != @wanted_zoom {
    clock.note(await Window.next_frame())
    @zoom = @wanted_zoom.clamp(start - clock.elapsed / zoom_ms, start + clock.elapsed / zoom_ms)
  }
}

// Adds up the milliseconds between frames. A hidden tab gets no frames, so a long gap counts as a
// short one, and she waits in the air for the player to come back.
type Stopwatch { elapsed: F64 = 0.0, last_frame: F64? = none }

fn Stopwatch.note(edit self, frame: F64) {
  @elapsed += (frame - (@last_frame else frame)).clamp(0.0, 100.0)
  @last_frame = frame
}
