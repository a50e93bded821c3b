// The bar under the picture in practice, where a fall is looked back through and dived on from.
import icons { Icon }
import ./controls
import ./playback
import ./practice
import ./rules/fall { time_text }
import ./scrolling { PictureButton, show_picture }

pub view Review() {
  <section class="review" aria-label="Looking back">
    if playback.phase == :landed {
      <Slider/>
      <PictureButton
        class="small dive-on"
        disabled={not playback.is_looking_back}
        on.press={practice.dive_on()}
      >
        "Dive on from here"
      </PictureButton>
      <p class="advice" role="status">{coachs_words()}</p>
      if practice.advice is not none {
        <PictureButton class="small show-me" on.press={practice.show_me()}>
          <Icon name={icons.play}/>"Show me"
        </PictureButton>
      }
    } else if playback.performer == :coach {
      <p class="waiting" role="status">"The coach is showing you."</p>
    } else if playback.phase == :hanging {
      <p class="waiting" role="status">"Take hold of her."</p>
    } else {
      <p class="waiting">"Once she has landed, you can look back through her fall here."</p>
    }
  </section>
}

fn coachs_words() -> Text {
  if playback.performer == :coach { return "This is the coach's dive." }
  if not practice.has_answer { return "The coach is thinking…" }
  practice.advice.map(advice => advice.words()) else "I can't better that."
}

view Slider() {
  live flight = playback.shown.flight

  <div class="moment">
    <label for="moment">"Moment"</label>
    <div class="track">
      <input
        id="moment"
        type="range"
        min="0"
        max={playback.fall.duration}
        value={@flight.ms}
        list="stops"
        aria-valuetext={time_text(@flight)}
        on.input={go_to(value)}
        on.keydown={controls.keep_slider_still(event)}
      />
      if practice.advice is some(advice) {
        <Mark ms={advice.letting_go.ms} duration={playback.fall.duration}/>
      }
    </div>
    <span class="time">{time_text(@flight)}</span>
  </div>
}

// A pixel is several milliseconds, so a drag catches on the coach's moment, and on both ends in
// case that's close to one.
view Mark(ms: Int, duration: Int) {
  <span class="mark" style.--share="{F64(ms) / F64(duration)}"></span>
  <datalist id="stops">
    for i, stop in [0, ms, duration] key i { <option value="{stop}"></option> }
  </datalist>
}

pub fn go_to(ms: Int) {
  playback.look_at(ms)
  show_picture()
}
