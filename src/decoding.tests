// Slow readers of zlib streams and PNG files, written from their specifications. They know only the
// kinds of block and filter that this program writes. test/run.py uses Python's zlib as well.
import crc
import cursor/low_bits { Reader }
import ./png { Image }

const run_bases = [
  3, 4, 5, 6, 7, 8, 9, 10, 11, 13, 15, 17, 19, 23, 27, 31, 35, 43, 51, 59, 67, 83, 99, 115, 131,
  163, 195, 227, 258,
]

const length_order = [16, 17, 18, 0, 8, 7, 9, 6, 10, 5, 11, 4, 12, 3, 13, 2, 14, 1, 15]

// Finds a symbol by its code's length and value.
type Codes = Map<(Int, Int), Int>

fn codes_of(lengths: [Int]) -> Codes {
  var codes = Codes(), code = 0
  for bits in 1..16 {
    for symbol, length in lengths {
      if length == bits {
        codes[(bits, code)] = symbol
        code += 1
      }
    }

    code *= 2
  }

  codes
}

fn read_symbol(edit reader: Reader, codes: Codes) -> Int {
  var code = 0
  for bits in 1..16 {
    code = 2 * code + reader.unsigned(1)
    if codes.get((bits, code)) is some(symbol) { return symbol }
  }

  panic("no symbol has this code")
}

fn read_dynamic_block(edit reader: Reader, edit out: List<u8>) {
  (symbols, distances, given) =
    (reader.unsigned(5) + 257, reader.unsigned(5) + 1, reader.unsigned(4) + 4)
  var length_lengths = List.filled(19, 0), lengths = List<Int>()
  for i in 0..given { length_lengths[length_order[i]] = reader.unsigned(3) }
  length_codes = codes_of(length_lengths)
  for _ in 0..symbols + distances { lengths.push(read_symbol(edit reader, length_codes)) }

  (symbol_codes, distance_codes) = (codes_of(lengths[..symbols]), codes_of(lengths[symbols..]))
  loop {
    symbol = read_symbol(edit reader, symbol_codes)
    if symbol == 256 { return }
    if symbol < 256 {
      out.push(u8(symbol))
      continue
    }

    extra_bits = if symbol < 265 or symbol == 285 { 0 } else { (symbol - 261) / 4 }
    length = run_bases[symbol - 257] + reader.unsigned(extra_bits)
    expect read_symbol(edit reader, distance_codes) == 0
    out.grow_by(length, out[out.size - 1])
  }
}

pub fn inflate(stream: [u8]) -> List<u8> {
  expect stream[0] == 0x78 and (256 * Int(stream[0]) + stream[1]) % 31 == 0
  var reader = low_bits.reader(stream[2..stream.size - 4]), out = List<u8>(), is_last = false
  while not is_last {
    is_last = reader.unsigned(1) == 1
    kind = reader.unsigned(2)
    if kind == 2 {
      read_dynamic_block(edit reader, edit out)
      continue
    }

    _ = reader.align()
    expect kind == 0 and reader.unsigned(16) == 0 and reader.unsigned(16) == 0xffff
  }

  expect reader.remaining() == 0
  var a = 1, b = 0
  for byte in out {
    a = (a + byte) % 65521
    b = (b + a) % 65521
  }

  expect stream.be32(stream.size - 4) == u32(65536 * b + a)
  out
}

pub fn read_png(file: [u8]) -> Image {
  expect file[..8] == [137, 80, 78, 71, 13, 10, 26, 10]
  expect file[12..16] == "IHDR".bytes and file[24..29] == [8, 6, 0, 0, 0]
  expect file[file.size - 8..file.size - 4] == "IEND".bytes
  var stream = List<u8>(), at = 8
  while at < file.size {
    end = at + 8 + file.load_be32(at)
    expect file.be32(end) == crc.crc32(0, file[at + 4..end])
    if file[at + 4..at + 8] == "IDAT".bytes { stream.extend(file[at + 8..end]) }
    at = end + 4
  }

  width = Int(file.load_be32(16))
  Image { width, height: file.load_be32(20), bytes: unfiltered(inflate(stream), 4 * width) }
}

fn unfiltered(lines: [u8], row_size: Int) -> List<u8> {
  var out = List<u8>()
  for line in lines.chunks(row_size + 1) {
    expect line[0] == 4
    for i, byte in line[1..] {
      left = if i < 4 { 0 } else { Int(out[out.size - 4]) }
      above = Int(out.get(out.size - row_size) else 0)
      corner = if i < 4 { 0 } else { Int(out.get(out.size - row_size - 4) else 0) }
      nearest = [left, above, corner].min_by(near => (left + above - corner - near).abs()) else 0
      out.push(byte +% u8(nearest))
    }
  }

  out
}
