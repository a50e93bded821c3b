// The takeoff and the spin for the next dive, and its pace in practice.
import ./controls
import ./game
import ./playback { Pace }
import ./practice
import ./rules/flight { Flight }
import ./rules/ledge { Launch, Takeoff }
import ./rules/naming { halves_of, in_halves, name_of }
import ./rules/shape { Shape, stretch, tuck }
import ./rules/steering { landing_in }

pub view Plan() {
  <fieldset class="plan" disabled={game.is_diving}>
    <legend>"Takeoff"</legend>
    <div class="segmented">
      for takeoff in Takeoff.all {
        <button aria-pressed={takeoff == game.takeoff} on.click={game.plan(takeoff, game.spin)}>
          {takeoff.title}
        </button>
      }
    </div>
    <div class="spin">
      <label for="spin">"Spin"</label>
      <input
        id="spin"
        type="range"
        min="0"
        max="10"
        value={game.spin}
        on.input={game.plan(game.takeoff, value)}
        on.keydown={controls.keep_slider_still(event)}
      />
      <span class="spin-number">"{game.spin}"</span>
    </div>
    <small class="spin-hint">{spin_hint(game.launch)}</small>
  </fieldset>
}

pub view PaceChoice() {
  <fieldset class="plan" disabled={game.is_diving}>
    <legend>"Pace"</legend>
    <div class="segmented">
      for pace in Pace.all {
        <button aria-pressed={pace == practice.pace} on.click={practice.set_pace(pace)}>
          {pace.title}
        </button>
      }
    </div>
  </fieldset>
}

fn spin_hint(launch: Launch) -> Text {
  if launch.spin == 0 {
    return "With no spin, nothing that she does in the air can turn her."
  }

  least = in_halves(half_somersaults_in(launch, stretch))
  most = halves_of(half_somersaults_in(launch, tuck), "somersault")
  "At spin {launch.spin} she can turn between {least} and {most}, by how long she tucks."
}

fn half_somersaults_in(launch: Launch, shape: Shape) -> Int {
  name_of(landing_in(Flight(launch), shape)).half_somersaults
}
