// The frozen poses on the stage, each in the place where she made it.
import ./art/camera { Camera, in_world }
import ./art/diver { Pose }
import ./art/geometry { Point }
import ./rules/flight { Flight }
import ./strip

// Poses that are closer than this, in centimeters at the size that they're drawn, are a tangle.
const elbow_room = 85.0

pub view Poses(poses: [Flight], camera: Camera) {
  live places = poses.map(pose => place_of(pose, pose.ms, camera))
  live crowded = find_crowded(@places, elbow_room * camera.figure_scale())

  <g class="poses">
    <path class="path" d={path_of_center(poses, camera)}/>
    for i, pose in poses key i {
      is_faded = if strip.studied is some(studied) { studied != i } else { @crowded[i] }
      <g
        class="pose"
        class.faded={is_faded}
        transform="translate({@places[i].pair()}) scale({camera.figure_scale()})"
      >
        <Pose flight={pose}/>
      </g>
    }
  </g>
}

// The poses that she has left behind so far, which show how fast she's falling.
pub view Afterimages(poses: [Flight], camera: Camera) {
  <g class="afterimages">
    for i, pose in poses key i {
      <g transform="translate({camera.project(in_world(pose.center())).pair()}) scale({camera.scale})">
        <Pose flight={pose}/>
      </g>
    }
  </g>
}

// A pose that's drawn larger than life is lifted, so that the first still stands on the ledge.
fn place_of(flight: Flight, ms: Int, camera: Camera) -> Point {
  lift = Point { y: (camera.figure_scale() - camera.scale) * 100.0 }
  camera.project(in_world(flight.launch.ledge.center_at(ms))) - lift
}

// A place is crowded if it's too near the last one that wasn't.
fn find_crowded(places: [Point], room: F64) -> List<Bool> {
  var crowded = List<Bool>(), last_clear: Point? = none
  for place in places {
    is_crowded = last_clear is some(clear) and (place - clear).length() < room
    if not is_crowded { last_clear = place }
    crowded.push(is_crowded)
  }

  crowded
}

fn path_of_center(poses: [Flight], camera: Camera) -> Text {
  last = poses.last() else return ""
  "M" + List.filled_by(41, i => place_of(last, last.ms * i / 40, camera).pair()).join("L")
}
