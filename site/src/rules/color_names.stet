// The words that collectors use for colors.
import ./light { Light }

// What they usually call glass that has no stain. `is_bare` says whether it really has none.
pub const ivory = "ivory"

// Flecks never take this much light, and any stain takes more. A name can't tell them apart where
// wings rest at different angles: doubled flecks may be yellow there, and the palest green, ivory.
pub fn is_bare(color: Light) -> Bool {
  color.red >= 195 and color.green >= 190 and color.blue >= 135
}

pub fn name_of(color: Light) -> Str {
  brightest = max(color.red, max(color.green, color.blue))
  dimmest = min(color.red, min(color.green, color.blue))
  if brightest - dimmest < 45 { return name_of_gray(brightest) }
  name_of_hue(hue(color, brightest, dimmest), brightest < 135, dimmest > 85)
}

table name_of_gray(brightness: Int) -> Str {
  0..=84   => "black"
  85..=199 => "gray"
  else     => ivory
}

table name_of_hue(degrees: Int, is_dark: Bool, is_pale: Bool) -> Str {
  0..=52    | true | _    => "brown"
  0..=14    | _    | true => "coral"
  0..=14    | _    | _    => "red"
  15..=35   | _    | _    => "orange"
  36..=46   | _    | _    => "amber"
  47..=66   | true | _    => "olive"
  47..=66   | _    | _    => "yellow"
  67..=160  | _    | _    => "green"
  161..=183 | _    | _    => "teal"
  184..=224 | _    | _    => "blue"
  225..=295 | true | _    => "indigo"
  225..=295 | _    | _    => "violet"
  _         | true | _    => "wine"
  _         | _    | true => "pink"
  296..=333 | _    | _    => "pink"
  334..=350 | _    | _    => "crimson"
  _         | _    | _    => "red"
}

// The color's angle on the color wheel, where red is 0, green is 120 and blue is 240.
fn hue(color: Light, brightest: Int, dimmest: Int) -> Int {
  (start, pull) = if brightest == color.red {
    (0, color.green - color.blue)
  } else if brightest == color.green {
    (120, color.blue - color.red)
  } else {
    (240, color.red - color.green)
  }

  (start + 60 * pull / (brightest - dimmest)).floor_mod(360)
}

fn rgb(red: u8, green: u8, blue: u8) -> Light { Light { red, green, blue } }

expect name_of(rgb(230, 165, 10)) == "amber" and name_of(rgb(35, 120, 10)) == "green"
expect name_of(rgb(230, 227, 203)) == "ivory" and name_of(rgb(20, 20, 120)) == "indigo"
expect name_of(rgb(220, 15, 70)) == "crimson" and name_of(rgb(25, 150, 200)) == "blue"
