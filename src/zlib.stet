// Compresses bytes as a zlib stream (RFC 1950 and 1951). A smooth picture is mostly runs and small
// differences once it's filtered, so this only looks for runs, and leaves the rest to Huffman
// codes.
import parallel
import cursor/low_bits { Writer }

// Blocks are compressed side by side. Their size is fixed, so the thread count can't change a byte.
const block_size = 1 << 18

const end_of_block = 256
const symbol_count = 286
const max_code_bits = 15
const min_run = 4
const max_run = 258

pub fn compress(bytes: [u8]) -> List<u8> {
  var out: List<u8> = [0x78, 0x01]
  for block in parallel.map(bytes.chunks(block_size).list(), piece => compress_block(piece)) {
    out.extend(block)
  }

  // The last block is an empty stored one.
  out.extend([0x01, 0x00, 0x00, 0xff, 0xff])
  out.put_be32(adler32(bytes))
  out
}

fn compress_block(bytes: [u8]) -> List<u8> {
  var counts = List.filled(symbol_count, 0)
  each_token(bytes, token => { counts[token.symbol] += 1 })
  counts[end_of_block] = 1

  lengths = code_lengths(counts)
  codes = canonical_codes(lengths)
  var writer = Writer.new()
  write_header(edit writer, lengths)
  each_token(bytes, token => {
    length = lengths[token.symbol]
    writer.put(codes[token.symbol] | (token.extra << length), length + token.extra_bits)
  })

  writer.put(codes[end_of_block], lengths[end_of_block])

  // An empty stored block ends on a byte, so that the next block can be joined on.
  writer.put(0, 3)
  writer.align()
  writer.put(0xffff_0000, 32)
  writer.finish()
}

// A byte, or a run that repeats the byte before it. `extra` is written after the symbol's code.
type Token { symbol: Int, extra: Int = 0, extra_bits: Int = 0 }

inline fn each_token(bytes: [u8], visit: fn(Token)) {
  var at = 0
  while at < bytes.size {
    byte = bytes[at]
    visit(Token { symbol: byte })
    at += 1
    var length = 0
    while length < max_run and at + length < bytes.size and bytes[at + length] == byte {
      length += 1
    }

    if length >= min_run {
      visit(run_token(length))
      at += length
    }
  }
}

// A run has one more bit than its length needs. That's a 0, which is the code for a distance of 1.
fn run_token(length: Int) -> Token {
  if length == max_run { return Token { symbol: 285, extra_bits: 1 } }
  excess = length - 3
  bits = max(excess.bit_width() - 3, 0)
  Token {
    symbol: 257 + 4 * bits + (excess >> bits),
    extra: excess % (1 << bits),
    extra_bits: bits + 1,
  }
}

// Begins a block that has its own codes. Their lengths are written plainly, in four bits each.
fn write_header(edit writer: Writer, lengths: [Int]) {
  writer.put(0b100, 3)
  writer.put(symbol_count - 257, 5)
  writer.put(0, 5)  // There's one distance code.
  writer.put(19 - 4, 4)

  // The three codes that repeat a length come first, and aren't used.
  for i in 0..19 {
    writer.put(if i < 3 { 0 } else { 4 }, 3)
  }

  for length in lengths { writer.put(reversed(length, 4), 4) }
  writer.put(reversed(1, 4), 4)
}

// Evens out the counts until the longest code is short enough.
fn code_lengths(counts: [Int]) -> List<Int> {
  var weights = copy counts
  loop {
    lengths = huffman_depths(weights)
    if lengths.all(length => length <= max_code_bits) { return lengths }
    for edit weight in weights { weight = weight.ceil_div(2) }
  }
}

// A symbol with no weight has depth 0.
fn huffman_depths(weights: [Int]) -> List<Int> {
  var roots = Heap<(Int, Int)>(), parents = List<Int?>.filled(weights.size, none)
  for symbol, weight in weights {
    if weight > 0 { roots.push((weight, symbol), (a, b) => a < b) }
  }

  while roots.pop((a, b) => a < b) is some(first) and roots.pop((a, b) => a < b) is some(second) {
    parents[first.1] = parents.size
    parents[second.1] = parents.size
    roots.push((first.0 + second.0, parents.size), (a, b) => a < b)
    parents.push(none)
  }

  var depths = List.filled(parents.size, 0)
  for node, parent in reverse parents {
    if parent is some(above) { depths[node] = depths[above] + 1 }
  }

  depths.truncate(weights.size)
  depths
}

// Returns each symbol's code, with its bits in the order that they're written.
fn canonical_codes(lengths: [Int]) -> List<Int> {
  var codes = List.filled(lengths.size, 0), next = 0
  for bits in 1..=max_code_bits {
    for symbol, length in lengths {
      if length != bits { continue }
      codes[symbol] = reversed(next, bits)
      next += 1
    }

    next *= 2
  }

  codes
}

fn reversed(code: Int, bits: Int) -> Int {
  var out = 0
  for bit in 0..bits { out = 2 * out + ((code >> bit) & 1) }
  out
}

fn adler32(bytes: [u8]) -> u32 {
  var sum = 1, sum_of_sums = 0
  for piece in bytes.chunks(1 << 16) {
    for byte in piece {
      sum += byte
      sum_of_sums += sum
    }

    sum %= 65521
    sum_of_sums %= 65521
  }

  u32((sum_of_sums << 16) | sum)
}
