// Two taps on one spot never accept the question that the first one opened, however slow they are.
//
// A question is centered, so each half of it is in one half of the window. This file notes which
// half was pressed, and two_taps.css keeps the question's *last* button in the other. So ask with
// `dialog.confirm` or `Answers`, which both put the accepting button last.

// This goes around the whole page, to hear every press and to hold every question.
pub view TwoTapGuard(children: view(), ...div) {
  var was_pressed_on_right = false

  // The buttons hold still while a question is open.
  fn note_press(x: F64) {
    is_asking = not Window.find("dialog", "").is_empty()
    if not is_asking { @was_pressed_on_right = 2.0 * x > F64(Window.size().0) }
  }

  <div
    class.pressed-on-right={@was_pressed_on_right}
    on.pointerdown={note_press(event.client_x)}
    ...
  >
    children()
  </div>
}

// The buttons of a question that's too much for `dialog.confirm`.
pub view Answers(accept: Str, on.accept, on.cancel) {
  <footer>
    <button autofocus on.click={on.cancel()}>"Cancel"</button>
    <button class="danger" on.click={on.accept()}>{accept}</button>
  </footer>
}
