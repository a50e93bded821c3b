// The splash, which is drawn from how she met the water. Its origin is on the surface.
import ../rules/flight { Flight }
import ../rules/judging { entry_of }
import ../rules/shape { tightest }
import ./geometry { Point, disc, heading, rod, scatter }

pub data Splash {
  // This is 0 for a perfect entry, and 1 for one that earns nothing.
  mess: F64,
  height: F64,
  // These are half the width of its foot, and the angle of its outermost jets.
  foot: F64,
  fan: F64,
  // The whole splash leans the way that she does.
  slant: F64,
  seed: Int,
}

// A tuck throws the water high, and a flat body throws it wide.
pub fn splash_of(flight: Flight) -> Splash {
  entry = entry_of(flight)
  mess = 1.0 - F64(entry.award()) / 60.0
  fold = F64(entry.fold) / F64(tightest)
  lean = F64(entry.lean * flight.launch.takeoff.turning).to_radians()
  flatness = lean.sin().abs() * (1.0 - fold)
  force = 0.8 + F64(flight.launch.ledge.meters) / 100.0
  Splash {
    mess,
    height: (60.0 + 300.0 * mess + 70.0 * fold - 90.0 * flatness) * force,
    foot: 12.0 + 85.0 * flatness + 35.0 * fold,
    fan: 24.0 + 42.0 * flatness,
    slant: 14.0 * (2.0 * lean).sin() * (1.0 - fold),
    seed: flight.somersault % 997,
  }
}

pub data Layer { outline: Text, color: Literal }

pub view Spray(splash: Splash, progress: F64) {
  <g class="splash">
    for i, layer in splash.layers(progress) key i { <path d={layer.outline} fill={layer.color}/> }
  </g>
}

// It grows as `progress` goes from 0 to 1, and is frozen at its height.
pub fn Splash.layers(self, progress: F64) -> List<Layer> {
  growth = 1.0 - (1.0 - progress).powi(3)
  [
    Layer { outline: @bubbles(growth), color: "#ffffff70" },
    Layer { outline: @jets(growth, 1), color: "#bfeaf5" },
    Layer { outline: @jets(growth * 0.72, 2) + @foam(growth), color: "#ffffff" },
  ]
}

// The scale at which it fits one plate of the strip.
pub fn Splash.plate_scale(self) -> F64 {
  min(1.0, min(180.0 / @height, 100.0 / (@foot + @height * @fan / 70.0)))
}

// Each jet narrows, bends outward under its weight, and breaks into drops.
fn Splash.jets(self, growth: F64, layer: Int) -> Text {
  count = (5.0 + 12.0 * @mess).to_int_clamped(5, 17)
  var outline = ""
  for i in 0..count {
    across = 2.0 * F64(i) / F64(count - 1) - 1.0
    luck = scatter(@seed + i, layer)
    foot = Point { x: across * @foot }
    length = @height * (1.0 - 0.35 * across * across) * (0.62 + 0.38 * luck) * growth
    reach = heading(across * @fan + @slant + 8.0 * luck - 4.0, length)
    width = (3.5 + 8.0 * @mess) * growth
    (knee, tip) = (foot + thrown(reach, 0.4), foot + thrown(reach, 0.72))
    outline += rod(foot, width, knee, width * 0.5) + rod(knee, width * 0.5, tip, width * 0.22)
    outline += disc(foot + thrown(reach, 0.85), width * (0.3 + 0.3 * luck))
    outline += disc(foot + thrown(reach, 1.0), width * (0.5 - 0.3 * luck))
  }

  outline
}

fn thrown(reach: Point, part: F64) -> Point {
  reach * part + Point { x: reach.x * 0.25, y: reach.x.abs() * 0.25 } * (part * part)
}

fn Splash.foam(self, growth: F64) -> Text {
  half = Point { x: (@foot + 25.0 + 90.0 * @mess) * growth }
  rod(half * -1.0, 2.0, Point {}, 5.0 + 9.0 * @mess) + rod(Point {}, 5.0 + 9.0 * @mess, half, 2.0)
}

// A clean entry drags a thin, deep trail of air down with it.
fn Splash.bubbles(self, growth: F64) -> Text {
  var outline = ""
  for i in 0..34 {
    depth = scatter(@seed + i, 3)
    x = (2.0 * scatter(@seed + i, 4) - 1.0) * (@foot + 10.0) * (1.2 - depth * 0.7)
    y = 14.0 + depth * (210.0 - 90.0 * @mess) * growth
    outline += disc(Point { x, y }, 2.0 + (4.0 + 8.0 * @mess) * scatter(i, 5) * (1.0 - depth))
  }

  outline
}
