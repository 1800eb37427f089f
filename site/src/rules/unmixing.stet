// How an expert eye tells which pigments make one color differ from another.
import ./light { Light, lamp }
import ./pigment { Pigment }

// A difference of fewer doses than this isn't worth mentioning beside a larger one.
const noticeable_doses = 3.0

pub data Advice { more: List<Pigment>, less: List<Pigment> }

// What to change to turn `seen` into `wanted`. It always names the pigment that's furthest off.
pub fn advise(seen: Light, wanted: Light) -> Advice {
  doses = doses_between(seen, wanted)
  threshold = min(noticeable_doses, max(doses[0].abs(), max(doses[1].abs(), doses[2].abs())))
  Advice {
    more: Pigment.all.filter(it => doses[Int(it)] >= threshold),
    less: Pigment.all.filter(it => doses[Int(it)] <= -threshold),
  }
}

pub fn Advice.in_words(self) -> Text {
  more = "more {@more.map(it => it.name).join(" and ")}"
  less = "less {@less.map(it => it.name).join(" and ")}"
  if @less.is_empty() { more } else if @more.is_empty() { less } else { "{more}, and {less}" }
}

// Each pigment mostly darkens one primary color, but it darkens the others a little. So each
// estimate is corrected for the other two, and a few rounds of that settle them all.
fn doses_between(seen: Light, wanted: Light) -> [F64; 3] {
  var doses = [0.0; 3]
  for _ in 0..3 {
    for pigment in Pigment.all {
      var unexplained = darkening(seen, wanted, pigment)
      for other in Pigment.all {
        unexplained -= doses[Int(other)] * darkening(lamp, other.glass(1), pigment)
      }

      doses[Int(pigment)] += unexplained / darkening(lamp, pigment.glass(1), pigment)
    }
  }

  doses
}

// How much darker `to` is in the primary that this pigment takes. Glass takes a share of the light
// and not an amount, so it's the logarithms that add up.
fn darkening(from: Light, to: Light, pigment: Pigment) -> F64 {
  (F64(primary(from, pigment) + 1) / F64(primary(to, pigment) + 1)).ln()
}

fn primary(light: Light, pigment: Pigment) -> Int {
  match pigment {
    :azure => light.red
    :rose => light.green
    :gold => light.blue
  }
}
