// A button that downloads a picture of a damselfly.
import browser
import icons { Icon }
import widgets/toasts
import ../paint/postcard { paint_postcard }
import ../rules/damselfly { Damselfly }

pub view SaveButton(fly: Damselfly) {
  <button
    class="ghost icon small"
    aria-label="Save a picture of {fly.name}"
    data-tip="Save a picture"
    on.click={await download(fly)}
  >
    <Icon name={icons.download}/>
  </button>
}

fn download(fly: Damselfly) {
  canvas = document.create_element("canvas")
  paint_postcard(canvas, fly)
  match await canvas.blob("image/png") {
    some(png) => Files.download(File([png], "{fly.name}.png", type: "image/png"))
    none => toasts.show("This browser couldn't make the picture.", kind: :error)
  }
}
