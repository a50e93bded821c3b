// The picture of the fall.
import ./art/body { in_flight }
import ./art/camera { Camera, in_world, taking_in }
import ./art/diver { Diver }
import ./art/seascape { FarSea, NearSea, Sky }
import ./art/venues { Venue }
import ./rules/fall { Fall }

pub view Stage(fall: Fall) {
  live ledge = fall.flight.launch.ledge
  live camera = taking_in(@ledge)

  <div class="stage at-{@ledge.name}">
    <svg viewBox="-500 -500 1000 1000" role="img" aria-label="The dive">
      <Sky camera={@camera}/>
      <FarSea camera={@camera}/>
      <g transform={@camera.transform()}><Venue ledge={@ledge}/></g>
      <Poses fall={fall} camera={@camera}/>
      <NearSea camera={@camera}/>
    </svg>
  </div>
}

view Poses(fall: Fall, camera: Camera) {
  for i, frame in fall.frames key i {
    place = camera.project(in_world(frame.center()))
    <g class="pose" transform="translate({place.pair()}) scale({camera.figure_scale()})">
      <Diver body={in_flight(frame)}/>
    </g>
  }
}
