// A patch of one color. Whoever draws it gives `.chip` its size.
import ../rules/light { Light }

pub view Chip(color: Light) {
  // A style can't hold text that a function made, so this can't use `Light.css`.
  <span class="chip" style.background-color="rgb({color.red} {color.green} {color.blue})"></span>
}
