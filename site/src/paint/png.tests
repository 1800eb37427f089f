// Reads the pixels of a PNG of the kind that a canvas makes, with four bytes to a pixel.
import ../rules/light { Light }
import ./inflate { inflate }

// Each row has a byte that names its filter, and then its pixels.
pub type Png { pub readonly width: Int, pub readonly height: Int, rows: List<u8> }

pub fn read_png(file: [u8]) -> Png {
  expect file[1..].starts_with("PNG") and file[24..29] == [8, 6, 0, 0, 0]
  var packed = List<u8>(), at = 8
  while at < file.size {
    size = number_at(file, at)
    if file[at + 4..].starts_with("IDAT") { packed.extend(file[at + 8..at + 8 + size]) }
    at += size + 12
  }

  (width, height) = (number_at(file, 16), number_at(file, 20))
  var rows = inflate(packed[2..])
  unfilter(edit rows, 1 + 4 * width)
  Png { width, height, rows }
}

fn number_at(file: [u8], at: Int) -> Int { Int(file.be32(at) else panic("the file is cut short")) }

// Each byte is stored as its difference from a guess, which is made from its neighbors.
fn unfilter(edit rows: List<u8>, stride: Int) {
  for start in 0..rows.size by stride {
    for at in start + 1..start + stride {
      (has_left, has_up) = (at > start + 4, start > 0)
      left = if has_left { Int(rows[at - 4]) } else { 0 }
      up = if has_up { Int(rows[at - stride]) } else { 0 }
      corner = if has_left and has_up { Int(rows[at - stride - 4]) } else { 0 }
      guess = match rows[start] {
        0 => 0
        1 => left
        2 => up
        3 => (left + up) / 2
        else => [left, up, corner].min_by(it => (left + up - corner - it).abs()) else left
      }

      rows[at] +%= u8(guess)
    }
  }
}

pub fn Png.color_at(self, x: F64, y: F64) -> Light {
  (column, row) = (x.to_int_clamped(0, @width - 1), y.to_int_clamped(0, @height - 1))
  at = row * (1 + 4 * @width) + 1 + 4 * column
  Light { red: @rows[at], green: @rows[at + 1], blue: @rows[at + 2] }
}
