// Undoes DEFLATE (RFC 1951), so that a test can read a downloaded PNG. It panics at bad input.

type Bits { bytes: [u8], at: Int = 0 }

// The next `count` bits, of which the first is the lowest.
fn Bits.next(edit self, count: Int) -> Int {
  var value = 0
  for bit in 0..count {
    value += ((Int(@bytes[@at / 8]) >> (@at % 8)) & 1) << bit
    @at += 1
  }

  value
}

// A Huffman code: how many symbols have each length, and the symbols in the order of their codes.
data Code { counts: List<Int>, symbols: List<Int> }

fn code_of(lengths: [Int]) -> Code {
  Code {
    counts: List.filled_by(16, length => lengths.count(it => it == length)),
    symbols: List
      .filled_by(lengths.size, i => Int(i))
      .filter(i => lengths[i] > 0)
      .sorted_by(i => lengths[i]),
  }
}

fn Bits.symbol(edit self, code: Code) -> Int {
  var rank = 0, shorter = 0
  for length in 1..16 {
    rank = 2 * rank + @next(1)
    if rank < code.counts[length] { return code.symbols[shorter + rank] }
    rank -= code.counts[length]
    shorter += code.counts[length]
  }

  panic("no symbol has that code")
}

// Reads the two codes that a block begins with, for its bytes and lengths and for its distances.
fn Bits.codes(edit self) -> (Code, Code) {
  literals = 257 + @next(5)
  distances = 1 + @next(5)
  listed = 4 + @next(4)
  var header = [0; 19]
  for i in [16, 17, 18, 0, 8, 7, 9, 6, 10, 5, 11, 4, 12, 3, 13, 2, 14, 1, 15][..listed] {
    header[i] = @next(3)
  }

  code = code_of(header)
  var lengths = List<Int>()
  while lengths.size < literals + distances {
    (times, length) = match @symbol(code) {
      16 => (3 + @next(2), lengths[lengths.size - 1])
      17 => (3 + @next(3), 0)
      18 => (11 + @next(7), 0)
      plain => (1, plain)
    }

    lengths.grow_by(times, length)
  }

  (code_of(lengths[..literals]), code_of(lengths[literals..]))
}

fn fixed_codes() -> (Code, Code) {
  lengths = List.filled(144, 8) + List.filled(112, 9) + List.filled(24, 7) + List.filled(8, 8)
  (code_of(lengths), code_of(List.filled(30, 5)))
}

// Lengths and distances come in groups, each of which takes one more extra bit than the last.
fn Bits.amount(edit self, symbol: Int, group: Int) -> Int {
  if symbol < 2 * group { return symbol }
  extra = symbol / group - 1
  ((group + symbol % group) << extra) + @next(extra)
}

pub fn inflate(bytes: [u8]) -> List<u8> {
  var bits = Bits { bytes }, out = List<u8>()
  loop {
    is_last = bits.next(1) == 1
    kind = bits.next(2)
    if kind == 0 {
      bits.at = 8 * bits.at.ceil_div(8)
      for _ in 0..bits.next(32) % 65_536 { out.push(u8(bits.next(8))) }
    } else {
      (literals, distances) = if kind == 1 { fixed_codes() } else { bits.codes() }
      read_block(edit bits, literals, distances, edit out)
    }

    if is_last { return out }
  }
}

fn read_block(edit bits: Bits, literals: Code, distances: Code, edit out: List<u8>) {
  loop {
    symbol = bits.symbol(literals)
    if symbol == 256 { return }
    if symbol < 256 {
      out.push(u8(symbol))
      continue
    }

    length = if symbol == 285 { 258 } else { 3 + bits.amount(symbol - 257, 4) }
    far = bits.symbol(distances)
    distance = 1 + bits.amount(far, 2)
    for _ in 0..length { out.push(out[out.size - distance]) }
  }
}

test "a stored block and a fixed one that repeats itself are read" {
  expect inflate([1, 2, 0, 253, 255, 104, 105]) == "hi".bytes
  expect inflate([75, 76, 74, 78, 132, 33, 0]) == "abcabcabcabc".bytes
}
