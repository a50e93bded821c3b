// The five places that she dives from, in the world's units. Each one's tip is just past x = 0.
import ../rules/ledge { Ledge }
import ./geometry { Point, rod, scatter }
import ./rock { Rock }

pub view Venue(ledge: Ledge) {
  match ledge {
    :harbor => <Harbor/>
    :lighthouse => <Lighthouse/>
    :tooth => <Tooth/>
    :pine => <Pine/>
    :arch => <Arch/>
  }
}

view Harbor() {
  for i in 0..12 { <House number={i}/> }
  <path class="railing" d="M-620-1000v-95h430v95M-620-1048h430M-476-1000v-95M-333-1000v-95"/>
  <path class="railing" d="M-640-120v-880M-600-120v-880"/>
  <path class="rungs" d="M-620-130v-860"/>
  <path class="shaded-concrete" d="M-500-500h330v16q-200 14-330 110z"/>
  <path class="concrete" d="M-660-1000H18v20Q-400-950-420-700L-370-120H-570L-540-930l-120-40z"/>
  <path class="shaded-concrete" d="M-660-970l120 40-30 810h60l10-700q10-140 518-160l-678-4z"/>
  <path class="red-paint" d="M-660-1000H18v8H-660zM-425-500h255v8h-255z"/>
  <circle class="lifebuoy" cx="-450" cy="-290" r="27"/>
  <path class="rock" d="M-5000-120H-250V900H-5000z"/>
  <path class="masonry" d="M-256-70H-5000M-310-20H-5000M-256 30H-5000M-310 80H-5000"/>
  <path class="concrete" d="M-5000-132H-238v26H-5000z"/>
}

view House(number: Int) {
  live height = 330.0 + scatter(number, 1) * 230.0

  <g
    class="house house-{number % 4}"
    transform="translate({-960 - number * 262} {-130.0 - @height})"
  >
    <rect width="264" height={@height}/>
    <path class="roof" d="M-14 2l60-76h172l60 76z"/>
    for floor in 0..(@height / 125.0).to_int_clamped(0, 4) {
      <path class="windows" d="M44 {40 + floor * 115}h36v62h-36zm70 0h36v62h-36zm70 0h36v62h-36z"/>
    }
  </g>
}

const skerry = [
  (-7000, 1500), (-7000, -150), (-3000, -260), (-2200, -460), (-420, -440), (-280, -200),
  (-130, -40), (-60, 1500),
]

view Lighthouse() {
  <path class="concrete" d="M-1750-400v-380h620v380z"/>
  <path class="red-paint" d="M-1800-770l130-190h460l130 190z"/>
  <path class="iron" d="M-1650-690h80v110h-80zm330 0h80v110h-80zm-170 20h90v270h-90z"/>
  <path class="concrete" d="M-1040-400L-920-1980h380L-420-400z"/>
  <path class="red-paint" d="M-1017-700l24-320h526l24 320zM-969-1340l25-320h428l25 320z"/>
  <path class="shadow" d="M-1040-400L-920-1980h110L-860-400z"/>
  <path
    class="iron"
    d="M-715-810v-90a30 30 0 0 1 60 0v90zm0-320v-90a30 30 0 0 1 60 0v90zm0-640v-90a30 30 0 0 1 60 0v90z"
  />
  <path class="lamp" d="M-850-2080v-190h240v190z"/>
  <path
    class="railing"
    d="M-850-2080v-190m80 0v190m80 0v-190m80 0v190M-1000-2000v-95h540v95M-1000-2048h540M-900-2000v-95M-560-2000v-95"
  />
  <path
    class="red-paint"
    d="M-860-2000v-85h260v85zM-885-2265q20-110 140-130v-45h30v45q120 20 140 130z"
  />
  <path class="iron" d="M-1010-2000h560v30l-80 70h-400l-80-70zM-520-1740l360-240h-36l-326 214z"/>
  <path class="timber" d="M-470-2000H18v12L-470-1974z"/>
  <Rock corners={skerry} grain={130.0}/>
}

const fang = [
  (-6000, 1500), (-6000, -2300), (-2200, -2150), (-1250, -1990), (-800, -1960), (-620, -1950),
  (-330, -1790), (-50, -1702), (20, -1700), (-60, -1560), (-150, -1130), (-330, -1480),
  (-620, -1430), (-880, -1100), (-800, -600), (-560, -180), (-380, -30), (-300, 1500),
]

view Tooth() {
  <Rock corners={fang} grain={150.0}/>
  <g class="goat" transform="translate(-690 -1950) scale(1.05)">
    <path d="M-38 0l2-36q-10-26 8-30l-10-14 20 12h40l12-24 14-2 18 20-8 6-2 14-10-14-8 8q-2 20-10 26l2 34h-8l-4-32h-36l-10 12-2 20z"/>
    <path class="horns" d="M36-92q-6-24-28-16"/>
  </g>
}

const headland = [
  (-9000, 2000), (-9000, -2350), (-2600, -2200), (-1500, -2080), (-800, -2060), (-720, -1850),
  (-920, -1400), (-800, -800), (-560, -350), (-330, -30), (-200, 2000),
]

view Pine() {
  <path
    class="bark"
    d="M-1180-2040q130-60 190-170q-90-240-260-330l20-22q200 90 310 260q130-80 270-90q10-150-90-270l22-12q120 130 110 276H24v12q-620 0-800 130q-90 80-70 230z"
  />
  <path
    class="bark"
    d="M-1040-2300q-200-140-440-130v-20q270-20 430 110zM-720-2620q-140-20-260-140l16-14q100 100 230 124z"
  />
  <path
    class="needles"
    d={needles([(-1330, -2570), (-1020, -2760), (-690, -2700), (-1560, -2440)])}
  />
  <Rock corners={headland} grain={190.0}/>
}

// A flat pad of needles round each center.
fn needles(centers: [(Int, Int)]) -> Text {
  var outline = ""
  for i, (x, y) in centers {
    for layer in 0..4 {
      middle = Point { x: F64(x) + (scatter(i, layer) - 0.5) * 120.0, y: F64(y - layer * 36) }
      half = Point { x: 230.0 - F64(layer) * 55.0 }
      outline += rod(middle - half, 24.0, middle + half, 24.0)
    }
  }

  outline
}

const span = [
  (-16000, 3000), (-16000, -4300), (-7000, -5000), (-3400, -5150), (-1500, -4950), (-500, -4810),
  (-200, -4802), (24, -4800), (-260, -4560), (-620, -4100), (-700, -2600), (-520, -900),
  (-250, -50), (-200, 3000), (-1500, 3000), (-1300, -100), (-1150, -1700), (-1220, -3100),
  (-1650, -3950), (-2350, -4150), (-3000, -3700), (-3350, -2400), (-3250, -100), (-3000, 3000),
]

view Arch() {
  <Rock corners={span} grain={360.0}/>
}
