// The sky and the sea, which are drawn in the picture's units. Each ledge has its own time of day,
// and the colors for those are in site/scene.css.
import ./camera { Camera }
import ./geometry { Point, disc, rod, scatter }

// The picture may be far wider or taller than its square, so the backdrop runs on this far.
const edge = 3000.0

const wave_rows = 9

pub view Sky(camera: Camera) {
  // Distant things slide by slowly as she falls.
  live drift = camera.waterline() * 0.05

  <linearGradient id="sky" gradientUnits="userSpaceOnUse" x2="0" y1="-620" y2={camera.horizon}>
    <stop class="sky-top" offset="0"/>
    <stop class="sky-middle" offset="0.6"/>
    <stop class="sky-low" offset="1"/>
  </linearGradient>
  <radialGradient id="glow">
    <stop class="glow" offset="0" stop-opacity="0.8"/>
    <stop class="glow" offset="0.35" stop-opacity="0.25"/>
    <stop class="glow" offset="1" stop-opacity="0"/>
  </radialGradient>
  <rect x={-edge} y={-edge} width={2.0 * edge} height={2.0 * edge} fill="url(#sky)"/>
  <g transform="translate(0 {camera.horizon})">
    <Stars/>
    <g class="sun">
      <circle r="420" fill="url(#glow)"/>
      <circle r="62"/>
    </g>
  </g>
  <g transform="translate(0 {@drift})"><Clouds/></g>
  <g transform="translate(0 {camera.horizon})">
    <path
      class="far-islands"
      d="M-1900 1l260-70 190 30 240-96 300 90 330-40 280 86zM520 1l120-34 70 10 110-52 90 30 150-18 240 64z"
    />
    <path
      class="islands"
      d="M690 1l60-26 46 6 52-34 70 26 60-4 90 32zM-700 1l150-44 120 16 190 28z"
    />
    <path class="sails" d="M150 -3v-30l17 30zM147 -3v-23l-11 23zM134 -1h36l-5 5h-27z"/>
  </g>
}

// These have views of their own so that they aren't worked out again when the camera moves.
view Stars() {
  <path class="stars" d={stars()}/>
}

view Clouds() {
  <path class="clouds" d={clouds()}/>
}

fn stars() -> Text {
  var outline = ""
  for i in 0..160 {
    place = Point { x: (scatter(i, 1) - 0.5) * 2600.0, y: -70.0 - scatter(i, 2) * 900.0 }
    outline += disc(place, 0.8 + scatter(i, 3) * 1.5)
  }

  outline
}

// Each cloud is a few long bars, one above another.
fn clouds() -> Text {
  var outline = ""
  for i in 0..11 {
    middle = Point {
      x: F64(i - 5) * 290.0 + scatter(i, 4) * 120.0,
      y: scatter(i, 5) * 620.0 - 560.0,
    }

    for bar in 0..3 {
      center = middle + Point { x: (scatter(i, bar + 6) - 0.5) * 130.0, y: F64(bar) * 17.0 }
      half = Point { x: 35.0 + scatter(i, bar + 9) * 75.0 }
      outline += rod(center - half, 10.0, center + half, 10.0)
    }
  }

  outline
}

// The sea behind her, in rows of waves that run from the horizon to the water that she lands in.
pub view FarSea(camera: Camera) {
  <rect class="far-sea" x={-edge} y={camera.horizon} width={2.0 * edge} height={edge}/>
  for row in 1..=wave_rows {
    nearness = (F64(row) / F64(wave_rows + 1)).powi(3)
    y = camera.horizon + (camera.waterline() - camera.horizon) * nearness
    x = F64(row * 37) - camera.target.x * camera.scale * nearness
    <g transform="translate({x.to_fixed(1)} {y.to_fixed(1)})">
      <WaveRow nearness={nearness}/>
    </g>
  }

  squeeze = min(1.0, (camera.waterline() - camera.horizon) / 330.0)

  <g transform="translate(0 {camera.horizon}) scale(1 {squeeze.to_fixed(3)})"><Glitter/></g>
}

view Glitter() {
  <path class="glitter" d={glitter()}/>
}

// The track of light on the water, which widens as it comes nearer.
fn glitter() -> Text {
  var outline = ""
  for i in 0..46 {
    nearness = (F64(i) / 46.0).powi(2)
    center = Point {
      x: (scatter(i, 12) - 0.5) * (90.0 + 200.0 * nearness),
      y: 5.0 + 320.0 * nearness,
    }

    (half, radius) = (Point { x: 8.0 + 26.0 * scatter(i, 13) }, 1.0 + 2.5 * nearness)
    outline += rod(center - half, radius, center + half, radius)
  }

  outline
}

view WaveRow(nearness: F64) {
  <path class="wave-row" d={waves(30.0 + 130.0 * nearness.sqrt(), 1.5 + 9.0 * nearness.sqrt())}/>
}

// The water that she lands in, seen in section. It's drawn over whatever is in it.
pub view NearSea(camera: Camera) {
  <linearGradient id="depths" gradientUnits="userSpaceOnUse" x2="0" y2="420">
    <stop class="shallows" offset="0" stop-opacity="0.62"/>
    <stop class="depths" offset="1"/>
  </linearGradient>
  <g transform="translate({(-camera.target.x * camera.scale).to_fixed(1)} {camera.waterline().to_fixed(1)})">
    <path class="near-sea" fill="url(#depths)" d={waves(120.0, 7.0)}/>
  </g>
}

fn waves(length: F64, height: F64) -> Text {
  count = (2.0 * edge / length).to_int_clamped(0, 400)
  "M{-edge} 0" + "q{length / 2.0} {height} {length} 0".repeat(count) + "V{edge}H{-edge}Z"
}
