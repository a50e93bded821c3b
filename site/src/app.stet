import ./announcement { Announcement }
import ./controls
import ./game
import ./playback
import ./rules/ledge { Ledge }
import ./stage { Stage }
import ./strip { Strip }

view Page() {
  <main
    class="app at-{playback.ledge.name}"
    on.keydown={steer_by_key(event)}
    on.keyup={controls.release_key(event.key)}
  >
    <Stage/>
    <Announcement/>
    <Strip/>
    <aside>
      <h1>"Opening Above the Water"</h1>
      <fieldset disabled={game.jump.running}>
        for choice in Ledge.all {
          <button on.click={game.choose_ledge(choice)}>{choice.title}</button>
        }
        <button on.click={game.step_up()}>"Step up"</button>
        <button on.click={game.watch_coach()}>"Watch the coach"</button>
      </fieldset>
    </aside>
  </main>
}

// Until she jumps, the arrow keys keep their usual jobs too.
fn steer_by_key(event: KeyEvent) {
  if event.ctrl or event.meta or event.alt { return }
  if controls.hold_key(event.key) and game.jump.running { event.prevent_default() }
}
