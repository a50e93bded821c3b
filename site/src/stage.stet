// The picture of the fall, which is also where the player steers it.
import ./art/body { Body, in_flight, on_ledge }
import ./art/camera { Camera, in_world }
import ./art/diver { Diver, Pose }
import ./art/geometry { Point }
import ./art/seascape { FarSea, NearSea, Sky }
import ./art/splash { Spray, splash_of }
import ./art/venues { Venue }
import ./controls
import ./dial { Dial, Needle, Tether }
import ./game
import ./playback
import ./prompts { Outlook, Prompts }
import ./rules/flight { Flight }
import ./rules/naming { name_of }
import ./rules/steering { forecast }
import ./strip

pub view Stage() {
  live is_steering = playback.phase is :ready | :winding_up | :falling
  live is_players = playback.performer == :player
  live landing = if playback.phase == :falling {
    some(forecast(playback.fall.flight))
  } else {
    none
  }

  <section class="stage" class.steering={@is_steering and @is_players} aria-label="The fall">
    <svg
      class="picture"
      viewBox="-500 -500 1000 1000"
      role="img"
      aria-label="The diver at the {playback.ledge.title}"
      on.pointerdown={press(event)}
      on.pointermove={controls.move_pointer(event)}
      on.pointerup={controls.lift_pointer(event)}
      on.pointercancel={controls.lift_pointer(event)}
    >
      <Sky camera={playback.camera}/>
      <FarSea camera={playback.camera}/>
      <g transform={playback.camera.transform()}><Venue ledge={playback.ledge}/></g>
      if playback.phase == :plunging { <Plunge/> }
      <NearSea camera={playback.camera}/>
      if not @is_steering { <Landing/> }
      if playback.phase == :landed {
        <g class="poses"><Poses frames={playback.fall.frames} camera={playback.camera}/></g>
      }
      if @is_steering {
        flight = playback.fall.flight
        <Dial
          fall={playback.fall}
          wanted={if @is_players { controls.wanted } else { flight.shape }}
        />
        if @landing is some(landing) { <Needle forecast={landing}/> }
        if @is_players and controls.pointer is some(pointer) { <Tether pointer={pointer}/> }
        <Performer/>
      }
    </svg>
    if @landing is some(landing) { <Outlook name={name_of(landing)}/> }
    <Prompts/>
  </section>
}

fn press(event: PointerEvent) {
  controls.move_pointer(event)
  if event.button == 0 and controls.on_dial(event).length() <= 1.0 { game.jump() }
}

view Performer() {
  live flight = playback.fall.flight
  live center = in_world(@flight.center())

  if playback.phase == :falling {
    <Figure body={in_flight(@flight)} center={@center}/>
  } else {
    // On the ledge it's her toes that stay put, and not her center.
    body = on_ledge(@flight.launch.takeoff, playback.progress)
    toes = (body.legs[0].tip + body.legs[1].tip) / 2.0
    <Figure body={body} center={Point { x: -toes.x, y: @center.y + 98.0 - toes.y }}/>
  }
}

// The water stops her within a few meters.
view Plunge() {
  live flight = playback.fall.flight
  live depth = 330.0 * (1.0 - (1.0 - playback.progress).powi(3))

  <g opacity={min(1.0, 4.0 - 4.0 * playback.progress)}>
    <Figure body={in_flight(@flight)} center={in_world(@flight.center()) + Point { y: @depth }}/>
  </g>
}

view Landing() {
  live flight = playback.fall.flight
  live place = playback.camera.project(Point { x: in_world(@flight.center()).x })

  <g transform="translate({@place.pair()}) scale({playback.camera.figure_scale()})">
    <Spray splash={splash_of(@flight)} progress={playback.progress}/>
  </g>
}

view Figure(body: Body, center: Point) {
  <g
    class="diver"
    transform="translate({playback.camera.project(center).pair()}) scale({playback.camera.scale})"
  >
    <Diver body={body}/>
  </g>
}

view Poses(frames: [Flight], camera: Camera) {
  // A pose that's drawn larger than life is lifted, so that the first still stands on the ledge.
  live lift = Point { y: (camera.figure_scale() - camera.scale) * 100.0 }

  <path class="path" d={path_through(frames, camera, @lift)}/>
  for i, frame in frames key i {
    place = camera.project(in_world(frame.center())) - @lift
    <g
      class="pose"
      class.faded={strip.studied is some(studied) and studied != i}
      transform="translate({place.pair()}) scale({camera.figure_scale()})"
    >
      <Pose frame={frame}/>
    </g>
  }
}

// The path of her center.
fn path_through(frames: [Flight], camera: Camera, lift: Point) -> Text {
  last = frames.last() else return ""
  places = List.filled_by(41, i => in_world(last.launch.ledge.center_at(last.ms * i / 40)))
  "M" + places.map(place => (camera.project(place) - lift).pair()).join("L")
}
