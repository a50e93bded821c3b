// Brings the picture into sight. In a small window the result, the strip or the list of ledges may
// have scrolled it away, and the buttons on it and under it can be pressed all the same.
//
// "Start a contest" doesn't scroll. Nor does a press on the dial, which would slide the dial out
// from under the pointer.

pub fn show_picture() { Window.scroll_into_view("stage") }

// Coming to the result from the picture keeps her entry in sight, even if the page was scrolled
// past them both.
pub fn show_result() {
  show_picture()
  Window.scroll_into_view("result")
}

// A button that shows the picture, and then does its own job.
pub view PictureButton(children: view(), on.press, ...button) {
  <button
    on.click={
      show_picture()
      on.press()
    }
    ...
  >
    children()
  </button>
}
