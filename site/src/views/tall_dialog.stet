// A dialog that needs an answer, and that may be taller than the screen.
import widgets/dialog

pub view TallDialog(id: HtmlName, on.close, children: view(), ...dialog) {
  // The focus starts at a button at the end, which a short screen would scroll down to.
  task start_at_top { Window.scroll(id, 0, 0) }

  <dialog.AlertDialog id={id} on.close={on.close()} ...>children()</dialog.AlertDialog>
}
