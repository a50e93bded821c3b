// Height marks that slide past as she falls. Like the dial, they count the meters left to fall.
import ../rules/ledge { Ledge, Place, center_height }
import ./camera { Camera, in_world }

pub view Ruler(ledge: Ledge, camera: Camera) {
  <g class="ruler" transform="translate(400 0)">
    for meters in 0..=ledge.meters + 3 {
      y = camera.project(in_world(Place { out: 0, up: meters * 1000 + center_height })).y
      if y.abs() < 700.0 {
        <path d="M{if meters % 5 == 0 { 20 } else { 40 }} {y.to_fixed(1)}H56"/>
        if meters % 5 == 0 { <text x="12" y={y + 8.0}>"{meters}"</text> }
      }
    }
  </g>
}
