// The bar under the picture in practice, where a fall is looked back through.
import ./playback
import ./rules/fall { time_text }

pub view Review() {
  <section class="review" aria-label="Looking back">
    if playback.phase == :landed {
      <Slider/>
    } else {
      <p class="waiting">"Once she has landed, you can look back through her fall here."</p>
    }
  </section>
}

view Slider() {
  live flight = playback.shown.flight

  <div class="moment">
    <label for="moment">"Moment"</label>
    <input
      id="moment"
      type="range"
      min="0"
      max={playback.fall.duration}
      value={@flight.ms}
      aria-valuetext={time_text(@flight)}
      on.input={go_to(value)}
    />
    <span class="time">{time_text(@flight)}</span>
  </div>
}

// The result or the strip may have scrolled the top of the picture away.
pub fn go_to(ms: Int) {
  playback.look_at(ms)
  Window.scroll_into_view("stage")
}
