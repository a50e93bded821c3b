// Cliffs, in the world's units.
import ./geometry { Point, scatter }

// `corners` is the rough outline, and `grain` is about the size of a slab in it.
pub view Rock(corners: [(Int, Int)], grain: F64) {
  live outline = roughened(corners, grain)

  <clipPath id="rock"><path d={@outline}/></clipPath>
  <path class="rock" d={@outline}/>
  <g clip-path="url(#rock)">
    <path class="rock-shadows" d={slabs(grain, 0)}/>
    <path class="rock-lights" d={slabs(grain * 0.8, 10)}/>
    <path class="rock-rim" d={@outline} stroke-width={grain * 0.22}/>
  </g>
}

// Breaks each long edge into short ones that wander a little. The corners stay where they are.
fn roughened(corners: [(Int, Int)], grain: F64) -> Text {
  points = corners.map(((x, y)) => Point { x: F64(x), y: F64(y) })
  var outline = "M{points[0].pair()}"
  for i in 1..points.size {
    (from, to) = (points[i - 1], points[i])
    pieces = ((to - from).length() / grain * 1.6).to_int_clamped(1, 40)
    for piece in 1..pieces {
      wander = Point { x: scatter(i, piece) - 0.5, y: scatter(piece, i) - 0.5 } * (grain * 0.3)
      outline += "L{(from.toward(to, F64(piece) / F64(pieces)) + wander).pair()}"
    }

    outline += "L{to.pair()}"
  }

  outline + "Z"
}

// Slanting slabs, in rows that go up from the water and back from the ledge.
fn slabs(grain: F64, salt: Int) -> Text {
  var outline = ""
  for i in 0..400 {
    if scatter(i, salt) < 0.35 { continue }
    corner = Point {
      x: -(F64(i % 20) + scatter(i, salt + 1)) * 2.4,
      y: 2.0 - (F64(i / 20) + scatter(i, salt + 2)),
    }

    along = Point { x: 1.0, y: -0.22 } * (0.8 + 1.8 * scatter(i, salt + 3))
    down = Point { x: -0.35, y: 1.0 } * (0.15 + 0.5 * scatter(i, salt + 4))
    corners = [corner, corner + along, corner + along * 0.85 + down, corner + down * 0.5]
    outline += "M" + corners.map(point => (point * grain).pair()).join("L") + "Z"
  }

  outline
}
