// The dial round her, which shows where to pull and how she would land.
import ./art/geometry { Point, heading }
import ./controls { dial_radius }
import ./rules/fall { Fall, height_text, time_text }
import ./rules/flight { Flight, degree }
import ./rules/judging { entry_of }
import ./rules/shape { Shape, nearly_tucked, stretch }
import ./rules/steering { tuck_radius, twist_angle }

// The needle lights up when she would land within this many degrees of upright.
const upright_enough = 8

const inner = dial_radius * tuck_radius

pub view Dial(fall: Fall, wanted: Shape, is_timed: Bool, fades_in: Bool) {
  live is_tucked = wanted.fold >= nearly_tucked

  <g class="dial" class.fading-in={fades_in}>
    <circle class="face" r={dial_radius}/>
    <circle class="zone" class.active={@is_tucked} r={inner}/>
    <path class="zone" class.active={wanted.tilt > 0} d={wedge()}/>
    <path class="zone" class.active={wanted.tilt < 0} d={wedge()} transform="scale(-1 1)"/>
    <text class.active={@is_tucked} y={-inner - 14.0}>"tuck"</text>
    <text class.active={wanted.tilt > 0} x="212" y="8">"twist"</text>
    <text class.active={wanted.tilt < 0} x="-212" y="8">"twist"</text>
    for y in [-246, 262] {
      <text class.active={wanted == stretch} y={y}>"stretch"</text>
    }
    <circle
      class="time-left"
      r={dial_radius}
      pathLength={fall.duration}
      stroke-dasharray="{fall.duration - fall.flight.ms} {fall.duration}"
      transform="rotate(90) scale(1 -1)"
    />
    <path class="gate" d="{gate(0.0)}{gate(180.0)}"/>
    // It ends just short of the ruler's numbers, and grows away from them.
    <text class="height" x="365" y="-250">{height_text(fall.flight)}</text>
    if is_timed {
      <text class="time" x="-365" y="-250">{time_text(fall.flight)}</text>
    }
  </g>
}

// The needle points to where her head would be at the water, if she opened now.
pub view Needle(forecast: Flight) {
  live angle = F64(forecast.somersault * forecast.launch.takeoff.turning) / F64(degree)

  <g
    class="needle"
    class.upright={entry_of(forecast).lean.abs() <= upright_enough}
    transform="rotate({@angle.to_fixed(1)})"
  >
    <path d="M0 {-dial_radius}V{-inner - 20.0}M0 {dial_radius}V{inner + 20.0}"/>
    <circle cy={-dial_radius} r="17"/>
    <circle cy={dial_radius} r="7"/>
  </g>
}

// A line from her center to the pointer.
pub view Tether(pointer: Point) {
  live end = pointer * dial_radius

  <g class="tether">
    <path d="M0 0L{@end.pair()}"/>
    <circle cx={@end.x} cy={@end.y} r="9"/>
  </g>
}

fn wedge() -> Text {
  (from, to) = (90.0 - twist_angle, 90.0 + twist_angle)
  (near, far) = (inner + 22.0, dial_radius - 12.0)
  "M{heading(from, near).pair()}L{heading(from, far).pair()}{arc(far, 1, to)}"
    + "L{heading(to, near).pair()}{arc(near, 0, from)}Z"
}

// The stretch of the rim on which the needle means an upright entry.
fn gate(middle: F64) -> Text {
  half = F64(upright_enough)
  "M{heading(middle - half, dial_radius).pair()}{arc(dial_radius, 1, middle + half)}"
}

fn arc(radius: F64, sweep: Int, to_degrees: F64) -> Text {
  "A{radius} {radius} 0 0 {sweep} {heading(to_degrees, radius).pair()}"
}
