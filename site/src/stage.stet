// The picture of the fall, which is also where the player steers it.
import ./art/body { Body, in_flight, on_ledge }
import ./art/camera { in_world }
import ./art/diver { Diver }
import ./art/geometry { Point }
import ./art/ruler { Ruler }
import ./art/seascape { FarSea, NearSea, Sky }
import ./art/splash { Spray, splash_of }
import ./art/venues { Venue }
import ./controls
import ./dial { Dial, Needle, Tether }
import ./game
import ./mode
import ./playback
import ./poses { Afterimages, Poses }
import ./prompts { Outlook, Prompts }
import ./rules/flight { Flight }
import ./rules/naming { name_of }
import ./rules/steering { forecast }

pub view Stage() {
  live landing = if playback.is_in_air { some(forecast(playback.shown.flight)) } else { none }

  <section id="stage" class="stage {playback.role.name}" aria-label="The fall">
    <svg
      class="picture"
      viewBox="-500 -500 1000 1000"
      role="img"
      aria-label="The diver at the {playback.ledge.title}"
      on.pointerdown={press(event)}
      on.pointermove={controls.move_pointer(event, is_steering: playback.role == :steering)}
      on.pointerup={controls.lift_pointer(event)}
      on.pointercancel={controls.lift_pointer(event)}
      // The style only stops the scrolling of a finger that comes down after she has jumped.
      on.touchmove={if playback.role == :steering { event.prevent_default() }}
    >
      <Sky camera={playback.camera}/>
      <FarSea camera={playback.camera}/>
      <g class="world" transform={playback.camera.transform()}><Venue ledge={playback.ledge}/></g>
      if playback.phase == :plunging { <Plunge/> }
      <NearSea camera={playback.camera}/>
      if playback.is_under_water { <Landing/> } else { <AboveWater landing={@landing}/> }
    </svg>
    if @landing is some(landing) { <Outlook name={name_of(landing)}/> }
    <Prompts/>
  </section>
}

fn press(event: PointerEvent) {
  controls.press_pointer(event)
  if asks_to_jump(event.button, controls.on_dial(event)) { game.jump(:dial) }
}

// Button 0 is a mouse's main one, and is also what a finger or a pen presses.
fn asks_to_jump(button: Int, place: Point) -> Bool { button == 0 and place.length() <= 1.0 }

view AboveWater(landing: Flight?) {
  live wanted = if playback.role == :watching {
    playback.shown.flight.shape
  } else {
    controls.wanted
  }

  <Ruler ledge={playback.ledge} camera={playback.camera}/>
  <Dial
    fall={playback.shown}
    wanted={@wanted}
    is_timed={mode.is_practice}
    fades_in={landing is none}
  />
  if landing is some(flight) {
    <Afterimages poses={playback.shown.poses} camera={playback.camera}/>
    <Needle forecast={flight}/>
  }
  if playback.role != :watching and controls.pointer is some(pointer) {
    <Tether pointer={pointer}/>
  }
  <Performer/>
}

view Performer() {
  live flight = playback.shown.flight
  live center = in_world(@flight.center())

  if playback.is_in_air {
    <Figure body={in_flight(@flight)} center={@center}/>
  } else {
    // On the ledge it's her toes that stay put, and not her center.
    body = on_ledge(@flight.launch.takeoff, playback.progress)
    toes = (body.legs[0].tip + body.legs[1].tip) / 2.0
    <Figure body={body} center={Point { x: -toes.x, y: @center.y + 98.0 - toes.y }}/>
  }
}

// The water stops her within a few meters.
view Plunge() {
  live flight = playback.fall.flight
  live depth = 330.0 * (1.0 - (1.0 - playback.progress).powi(3))

  <g opacity={min(1.0, 4.0 - 4.0 * playback.progress)}>
    <Figure body={in_flight(@flight)} center={in_world(@flight.center()) + Point { y: @depth }}/>
  </g>
}

view Landing() {
  live flight = playback.fall.flight
  live place = playback.camera.project(Point { x: in_world(@flight.center()).x })

  <g transform="translate({@place.pair()}) scale({playback.camera.figure_scale()})">
    <Spray splash={splash_of(@flight)} progress={playback.progress}/>
  </g>
  if playback.phase == :landed {
    <Poses poses={playback.fall.poses} camera={playback.camera}/>
  }
}

view Figure(body: Body, center: Point) {
  <g
    class="diver"
    transform="translate({playback.camera.project(center).pair()}) scale({playback.camera.scale})"
  >
    <Diver body={body}/>
  </g>
}
