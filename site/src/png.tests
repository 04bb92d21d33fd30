// Reads the PNGs that a browser writes, so that a test can look at a saved picture. They have 8
// bits to a channel and aren't interlaced.
import test_tabs { TestColor }

pub data Png { width: Int, height: Int, channels: Int, levels: List<u8> }

pub fn Png.of(file: [u8]) -> Png {
  expect file[1..4] == "PNG".bytes and file[24] == 8 and file[28] == 0
  var packed = List<u8>(), at = 8
  while at < file.size {
    size = number_at(file, at)
    if file[at + 4..at + 8] == "IDAT".bytes { packed.extend(file[at + 8..at + 8 + size]) }
    at += size + 12
  }

  (width, channels) = (number_at(file, 16), if file[25] == 6 { 4 } else { 3 })
  levels = unfiltered(inflated(packed), width * channels, channels)
  Png { width, height: number_at(file, 20), channels, levels }
}

pub fn Png.color_at(self, column: Int, row: Int) -> TestColor {
  at = (row * @width + column) * @channels
  TestColor { r: @levels[at], g: @levels[at + 1], b: @levels[at + 2] }
}

fn number_at(file: [u8], at: Int) -> Int { file.be32(at) else panic("the file is cut short") }

fn unfiltered(rows: [u8], stride: Int, channels: Int) -> List<u8> {
  var out = List<u8>()
  for row in rows.chunks(stride + 1) {
    for k in 0..stride {
      (has_left, has_above) = (k >= channels, out.size >= stride)
      left: Int = if has_left { out[out.size - channels] } else { 0 }
      above: Int = if has_above { out[out.size - stride] } else { 0 }
      corner: Int = if has_left and has_above { out[out.size - stride - channels] } else { 0 }
      guess = match row[0] {
        0 => 0
        1 => left
        2 => above
        3 => (left + above) / 2
        else => [left, above, corner].min_by(near => (left + above - corner - near).abs()) else 0
      }

      out.push(u8.wrap(guess + row[k + 1]))
    }
  }

  out
}

// The rest is RFC 1951. `at` counts bits, and starts after zlib's header.
type Bits { packed: [u8], at: Int = 16 }

fn Bits.number(edit self, size: Int) -> Int {
  var number = 0
  for place in 0..size {
    number += ((Int(@packed[@at / 8]) >> (@at % 8)) & 1) << place
    @at += 1
  }

  number
}

// A Huffman code: how many symbols have each length, and the symbols from the shortest on.
data Code { counts: List<Int>, symbols: List<Int> }

fn Code.of(lengths: [Int]) -> Code {
  used = List.filled_by(lengths.size, symbol => Int(symbol)).filter(symbol => lengths[symbol] > 0)
  counts = List.filled_by(16, length => Int(lengths.count(other => other == length)))
  Code { counts, symbols: used.sorted_by(symbol => lengths[symbol]) }
}

fn Bits.symbol(edit self, code: Code) -> Int {
  var offset = 0, passed = 0
  for count in code.counts[1..] {
    offset = offset * 2 + @number(1)
    if offset < count { return code.symbols[passed + offset] }
    (offset, passed) = (offset - count, passed + count)
  }

  panic("no symbol has that code")
}

// The codes of one block, for its literals and lengths, and for its distances.
fn Bits.codes(edit self) -> (Code, Code) {
  literals = @number(5) + 257
  total = literals + @number(5) + 1
  order = [16, 17, 18, 0, 8, 7, 9, 6, 10, 5, 11, 4, 12, 3, 13, 2, 14, 1, 15]
  var first = List.filled(19, 0), lengths = List<Int>()
  for symbol in order[..@number(4) + 4] { first[symbol] = @number(3) }
  code = Code.of(first)
  while lengths.size < total {
    (length, count) = match @symbol(code) {
      16 => (lengths[lengths.size - 1], 3 + @number(2))
      17 => (0, 3 + @number(3))
      18 => (0, 11 + @number(7))
      plain => (plain, 1)
    }

    lengths.grow_by(count, length)
  }

  (Code.of(lengths[..literals]), Code.of(lengths[literals..]))
}

fn fixed_codes() -> (Code, Code) {
  var lengths = List<Int>()
  for (count, length) in [(144, 8), (112, 9), (24, 7), (8, 8)] { lengths.grow_by(count, length) }
  (Code.of(lengths), Code.of(List.filled(30, 5)))
}

// A length or a distance, less the least that it can be. Each `group` of symbols takes another bit.
fn Bits.span(edit self, symbol: Int, group: Int) -> Int {
  extra = symbol / group - 1
  if extra <= 0 { symbol } else { ((group + symbol % group) << extra) + @number(extra) }
}

fn inflated(packed: [u8]) -> List<u8> {
  var bits = Bits { packed }, out = List<u8>(), is_last = false
  while not is_last {
    is_last = bits.number(1) == 1
    kind = bits.number(2)
    if kind == 0 {
      bits.at = bits.at.ceil_div(8) * 8
      size = bits.number(32) % 65_536
      for _ in 0..size { out.push(u8(bits.number(8))) }
      continue
    }

    (literals, distances) = if kind == 1 { fixed_codes() } else { bits.codes() }
    loop {
      symbol = bits.symbol(literals)
      if symbol == 256 { break }
      if symbol < 256 {
        out.push(u8(symbol))
        continue
      }

      length = if symbol == 285 { 258 } else { 3 + bits.span(symbol - 257, 4) }
      far = bits.symbol(distances)
      distance = 1 + bits.span(far, 2)
      for _ in 0..length { out.push(out[out.size - distance]) }
    }
  }

  out
}
