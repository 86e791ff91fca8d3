// Just enough of PNG to give the page a picture, and to look at those that it exports, which are
// 8-bit RGBA.
import crc
import test_tabs { TestColor }

pub data Picture { width: Int, height: Int, rgba: List<u8> }

pub fn Picture.pixel(self, x: Int, y: Int) -> TestColor {
  start = (y * @width + x) * 4
  TestColor { r: @rgba[start], g: @rgba[start + 1], b: @rgba[start + 2], a: @rgba[start + 3] }
}

// An opaque picture, in which `gray` gives each pixel's level from its x and y.
pub fn gray_png(width: Int, height: Int, gray: fn(Int, Int) -> u8) -> List<u8> {
  var header = List<u8>(), rows = List<u8>()
  header.put_be32(u32(width))
  header.put_be32(u32(height))
  header.extend([8, 0, 0, 0, 0])
  for y in 0..height {
    rows.push(0)
    for x in 0..width { rows.push(gray(x, y)) }
  }

  var file: List<u8> = [0x89, 'P', 'N', 'G', '\r', '\n', 0x1a, '\n']
  add_chunk(edit file, "IHDR", header)
  add_chunk(edit file, "IDAT", uncompressed_zlib(rows))
  add_chunk(edit file, "IEND", [])
  file
}

fn add_chunk(edit file: List<u8>, name: Str, contents: [u8]) {
  file.put_be32(u32(contents.size))
  file.extend(name)
  file.extend(contents)
  file.put_be32(crc.crc32(crc.crc32(0, name), contents))
}

fn uncompressed_zlib(bytes: [u8]) -> List<u8> {
  var out: List<u8> = [0x78, 0x01], sum = 1, sum_of_sums = 0
  for start in 0..bytes.size by 0xffff {
    block = bytes[start..min(start + 0xffff, bytes.size)]
    out.push(if start + block.size == bytes.size { 1 } else { 0 })
    out.put_le16(u16(block.size))
    out.put_le16(~u16(block.size))
    out.extend(block)
  }

  for byte in bytes {
    sum = (sum + byte) % 65_521
    sum_of_sums = (sum_of_sums + sum) % 65_521
  }

  out.put_be32(u32((sum_of_sums << 16) | sum))
  out
}

pub fn read_png(file: [u8]) -> Picture {
  (width, height) = (number_at(file, 16), number_at(file, 20))
  expect file[1..4] == "PNG".bytes and file[24] == 8 and file[25] == 6

  var packed = List<u8>(), at = 8
  while at < file.size {
    length = number_at(file, at)
    if file[at + 4..at + 8] == "IDAT".bytes { packed.extend(file[at + 8..at + 8 + length]) }
    at += length + 12
  }

  Picture { width, height, rgba: unfiltered(inflated(packed[2..]), width * 4, height) }
}

fn number_at(file: [u8], at: Int) -> Int { Int(file.be32(at) else panic("the PNG is cut short")) }

fn unfiltered(rows: [u8], stride: Int, height: Int) -> List<u8> {
  var out = List<u8>()
  for y in 0..height {
    for x in 0..stride {
      left = if x >= 4 { Int(out[out.size - 4]) } else { 0 }
      up = if y > 0 { Int(out[out.size - stride]) } else { 0 }
      corner = if x >= 4 and y > 0 { Int(out[out.size - stride - 4]) } else { 0 }
      guess = match rows[y * (stride + 1)] {
        0 => 0
        1 => left
        2 => up
        3 => (left + up) / 2
        else => [left, up, corner].min_by(it => (left + up - corner - it).abs()) else 0
      }

      out.push(u8.wrap(guess + rows[y * (stride + 1) + 1 + x]))
    }
  }

  out
}

// The rest follows RFC 1951.

type Bits { bytes: [u8], at: Int = 0 }

fn Bits.next(edit self, count: Int) -> Int {
  var value = 0
  for i in 0..count {
    value |= ((Int(@bytes[@at / 8]) >> (@at % 8)) & 1) << i
    @at += 1
  }

  value
}

// The symbol for each length and code.
type Codes = Map<(Int, Int), Int>

fn codes_of(lengths: [Int]) -> Codes {
  var codes: Codes = Map(), code = 0
  for length in 1..=15 {
    for symbol, own_length in lengths {
      if own_length != length { continue }
      codes[(length, code)] = symbol
      code += 1
    }

    code *= 2
  }

  codes
}

fn Bits.symbol(edit self, codes: Codes) -> Int {
  var code = 0
  for length in 1..=15 {
    code = code * 2 + @next(1)
    if codes.get((length, code)) is some(symbol) { return symbol }
  }

  panic("no symbol has this code")
}

fn Bits.own_tables(edit self) -> (Codes, Codes) {
  literals = @next(5) + 257
  distances = @next(5) + 1
  order = [16, 17, 18, 0, 8, 7, 9, 6, 10, 5, 11, 4, 12, 3, 13, 2, 14, 1, 15]
  var first_lengths = List.filled(19, 0)
  for i in 0..@next(4) + 4 { first_lengths[order[i]] = @next(3) }

  codes = codes_of(first_lengths)
  var lengths = List<Int>()
  while lengths.size < literals + distances {
    (count, length) = match @symbol(codes) {
      16 => (@next(2) + 3, lengths[lengths.size - 1])
      17 => (@next(3) + 3, 0)
      18 => (@next(7) + 11, 0)
      other => (1, other)
    }

    lengths.grow_by(count, length)
  }

  (codes_of(lengths[..literals]), codes_of(lengths[literals..]))
}

// Lengths and distances come in groups, each with one more extra bit than the last.
fn Bits.amount(edit self, symbol: Int, group: Int) -> Int {
  if symbol < 2 * group { return symbol }
  extra = symbol / group - 1
  ((group + symbol % group) << extra) + @next(extra)
}

fn Bits.unpack(edit self, edit out: List<u8>, tables: (Codes, Codes)) {
  loop {
    symbol = @symbol(tables.0)
    if symbol == 256 { return }
    if symbol < 256 {
      out.push(u8(symbol))
      continue
    }

    length = if symbol == 285 { 258 } else { @amount(symbol - 257, 4) + 3 }
    distance = @amount(@symbol(tables.1), 2) + 1
    for _ in 0..length { out.push(out[out.size - distance]) }
  }
}

fn Bits.copy_stored(edit self, edit out: List<u8>) {
  @at = @at.ceil_div(8) * 8
  length = @next(16)
  @at += 16
  for _ in 0..length { out.push(u8(@next(8))) }
}

fn inflated(bytes: [u8]) -> List<u8> {
  fixed_tables = (codes_of([8; 144] + [9; 112] + [7; 24] + [8; 8]), codes_of([5; 30]))
  var bits = Bits { bytes }, out = List<u8>()
  loop {
    is_last = bits.next(1) == 1
    match bits.next(2) {
      0 => bits.copy_stored(edit out)
      1 => bits.unpack(edit out, fixed_tables)
      else => {
        tables = bits.own_tables()
        bits.unpack(edit out, tables)
      }
    }

    if is_last { return out }
  }
}
