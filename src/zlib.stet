// Compresses bytes as a zlib stream (RFC 1950 and 1951). A smooth picture is mostly runs and small
// differences once it's filtered, so this only looks for runs, and leaves the rest to Huffman
// codes.
import masks
import parallel

// Blocks are compressed side by side. Their size is fixed, so the thread count can't change a byte.
const block_size = 1 << 18

const end_of_block = 256
const symbol_count = 286
const max_code_bits = 15
const min_run = 4
const max_run = 258

const adler_modulus = 65521

// Compresses `size` bytes. `fill(start, edit block)` has to supply those from `start` on.
pub fn compress(size: Size, fill: pure fn(Int, edit [u8])) -> List<u8> {
  blocks = parallel.filled_by(size.ceil_div(block_size), number => {
    start = number * block_size
    var bytes = List.filled(min(block_size, size - start), u8(0))
    fill(start, edit bytes)
    (compress_block(bytes), checksum_of(bytes, size - start))
  })

  var out: List<u8> = [0x78, 0x01], sum = 1, sum_of_sums = size % adler_modulus
  out.reserve(blocks.sum(block => block.0.size) + 9)
  for (compressed, checksum) in blocks {
    out.extend(compressed)
    sum = (sum + checksum.0) % adler_modulus
    sum_of_sums = (sum_of_sums + checksum.1) % adler_modulus
  }

  // The last block is an empty stored one.
  out.extend([0x01, 0x00, 0x00, 0xff, 0xff])
  out.put_be32(u32((sum_of_sums << 16) | sum))
  out
}

// What a block adds to each of Adler's two sums. A byte counts in the second once for itself, and
// once for each byte after it. `left` is the number of bytes from the block's start to the stream's
// end.
simd fn checksum_of(bytes: [u8], left: Int) -> (Int, Int) {
  var sum = 0, by_place = 0
  for start in 0..bytes.size by 2048 {
    piece = bytes[start..].first_items(2048)
    var piece_sum: i32 = 0, piece_by_place: i32 = 0
    for i, byte in piece {
      piece_sum += i32(byte)
      piece_by_place += i32(i) * i32(byte)
    }

    sum += piece_sum
    by_place += start * piece_sum + piece_by_place
  }

  (sum, (left % adler_modulus * sum - by_place).floor_mod(adler_modulus))
}

// A byte, or 256 plus the length of a run that repeats the byte before it.
type Token = u16 where it < token_count

const token_count = 256 + max_run + 1

fn compress_block(bytes: [u8]) -> List<u8> {
  tokens = tokens_of(bytes)
  token_counts = counted(tokens)
  var counts = List.filled(symbol_count, 0)
  for token, count in token_counts {
    if count > 0 { counts[spelling(token).symbol] += count }
  }

  counts[end_of_block] = 1
  lengths = code_lengths(counts)
  codes = canonical_codes(lengths)
  var token_codes = [Code { bits: 0, length: 0 }; token_count], total_bits = 0
  for token, count in token_counts {
    if count == 0 { continue }
    spelt = spelling(token)
    length = lengths[spelt.symbol]
    token_codes[token] = Code {
      bits: CodeBits(codes[spelt.symbol] | (spelt.extra << length)),
      length: CodeLength(length + spelt.extra_bits),
    }

    total_bits += count * (length + spelt.extra_bits)
  }

  var writer = Writer { bytes: List.filled(total_bits / 8 + spare_bytes, u8(0)) }
  write_header(edit writer, lengths)
  writer.put_tokens(tokens, token_codes)
  writer.put(codes[end_of_block], lengths[end_of_block])

  // An empty stored block ends on a byte, so that the next block can be joined on.
  writer.put(0, 3)
  var out = writer.finish()
  out.extend([0x00, 0x00, 0xff, 0xff])
  out
}

// Each byte is followed by as long a run as there is, if that's at least min_run.
simd fn tokens_of(bytes: [u8]) -> List<Token> {
  var tokens = List<Token>.filled(bytes.size, 0), count = 0, at = 0
  while at < bytes.size {
    repeats = if at + 64 < bytes.size { repeats_at(bytes, at) } else { ~u64(0) }
    if repeats == ~u64(0) {
      length = run_after(bytes, at)
      tokens[count] = Token(bytes[at])
      (count, at) = (count + 1, at + 1)
      if length >= min_run {
        tokens[count] = Token(256 + length)
        (count, at) = (count + 1, at + length)
      }

      continue
    }

    // Take the bytes up to the last that differs from the next, so that each run here is whole.
    unseen = (~repeats).leading_zeros()
    seen = ~u64(0) >> unseen
    fours = repeats & (repeats >> 1) & (repeats >> 2) & (repeats >> 3) & seen
    in_runs = (fours <<% 1) | (fours <<% 2) | (fours <<% 3) | (fours <<% 4)
    var run_starts = in_runs & ~(in_runs <<% 1)
    starts = (~in_runs & seen) | run_starts
    window = bytes[at..][..64]
    edit found = tokens[count..][..64]
    var left = starts
    for k in 0..starts.count_ones() {
      found[k] = Token(window[masks.first_set_bit(left)])
      left = masks.clear_first_set_bit(left)
    }

    while run_starts != 0 {
      place = masks.first_set_bit(run_starts)
      length = (~(in_runs >> place)).trailing_zeros()
      found[starts.count_ones() - (starts >> place).count_ones()] = Token(256 + length)
      run_starts = masks.clear_first_set_bit(run_starts)
    }

    (count, at) = (count + starts.count_ones(), at + 64 - unseen)
  }

  tokens.truncate(count)
  tokens
}

// Has a bit for each of 64 bytes, which is set if the next byte is the same.
inline fn repeats_at(bytes: [u8], at: Int) -> u64 {
  window = bytes[at..][..65]
  masks.bitmask_x64(k => window[k] == window[k + 1])
}

inline fn run_after(bytes: [u8], at: Int) -> Int {
  var length = 0
  while length + 64 <= max_run and at + length + 64 < bytes.size {
    same = (~repeats_at(bytes, at + length)).trailing_zeros()
    length += same
    if same < 64 { return length }
  }

  while length < max_run and at + length + 1 < bytes.size and bytes[at + length + 1] == bytes[at] {
    length += 1
  }

  length
}

// A few tokens are very common, so each count is kept in four parts that don't wait for each other.
fn counted(tokens: [Token]) -> List<Int> {
  var parts = [[0; token_count]; 4]
  whole = tokens.size - tokens.size % 4
  for at in 0..whole by 4 {
    for k, token in tokens[at..][..4] { parts[k][token] += 1 }
  }

  for token in tokens[whole..] { parts[0][token] += 1 }
  List.filled_by(token_count, token => parts.sum(part => part[token]))
}

// How a token is written: `extra` comes after the symbol's code.
type Spelling { symbol: Int, extra: Int = 0, extra_bits: Int = 0 }

// A run has one more bit than its length needs. That's a 0, which is the code for a distance of 1.
fn spelling(token: Int) -> Spelling {
  if token < 256 { return Spelling { symbol: token } }
  length = token - 256
  if length == max_run { return Spelling { symbol: 285, extra_bits: 1 } }
  excess = length - 3
  bits = max(excess.bit_width() - 3, 0)
  Spelling {
    symbol: 257 + 4 * bits + (excess >> bits),
    extra: excess % (1 << bits),
    extra_bits: bits + 1,
  }
}

// A token's code, with its extra bits.
type Code { bits: CodeBits, length: CodeLength }
type CodeBits = u32 where it < 1 << 21
type CodeLength = u8 where it <= 21

// Writes bits from the lowest up. It stores eight bytes at a time, so `bytes` needs room to spare.
type Writer { bytes: List<u8>, at: Size = 0, held: u64 = 0, held_bits: HeldBits = 0 }
type HeldBits = Int where 0 <= it < 8

// This is enough for a block's header and its ending, too.
const spare_bytes = 256

inline fn Writer.put(edit self, bits: Int, length: Int) {
  require 0 <= bits < 1 << 42, 0 <= length <= 42

  (all, total) = (@held | (u64(bits) << @held_bits), @held_bits + length)
  @bytes.store_le64(@at, all)
  (@at, @held, @held_bits) = (@at + total / 8, all >> (total & 56), total % 8)
}

simd fn Writer.put_tokens(edit self, tokens: [Token], codes: [Code; token_count]) {
  // The compiler keeps a local writer's fields in registers.
  var writer = replace(edit self, Writer { bytes: [] })
  for pair in 0..tokens.size / 2 {
    (first, second) = (codes[tokens[2 * pair]], codes[tokens[2 * pair + 1]])
    writer.put(
      Int(first.bits) | (Int(second.bits) << first.length),
      Int(first.length) + second.length,
    )
  }

  if tokens.size % 2 == 1 {
    last = codes[tokens[tokens.size - 1]]
    writer.put(last.bits, last.length)
  }

  self = writer
}

// Pads the last byte with zeros.
fn Writer.finish(take self) -> List<u8> {
  size = @at + Int(@held_bits > 0)
  var bytes = take @bytes
  bytes.truncate(size)
  bytes
}

// Begins a block that has its own codes. Their lengths are written plainly, in four bits each.
fn write_header(edit writer: Writer, lengths: [Int]) {
  writer.put(0b100, 3)
  writer.put(symbol_count - 257, 5)
  writer.put(0, 5)  // There's one distance code.
  writer.put(19 - 4, 4)

  // The three codes that repeat a length come first, and aren't used.
  for i in 0..19 {
    writer.put(if i < 3 { 0 } else { 4 }, 3)
  }

  for length in lengths { writer.put(reversed(length, 4), 4) }
  writer.put(reversed(1, 4), 4)
}

// Evens out the counts until the longest code is short enough.
fn code_lengths(counts: [Int]) -> List<Int> {
  var weights = copy counts
  loop {
    lengths = huffman_depths(weights)
    if lengths.all(length => length <= max_code_bits) { return lengths }
    for edit weight in weights { weight = weight.ceil_div(2) }
  }
}

// A symbol with no weight has depth 0.
fn huffman_depths(weights: [Int]) -> List<Int> {
  var roots = Heap<(Int, Int)>(), parents = List<Int?>.filled(weights.size, none)
  for symbol, weight in weights {
    if weight > 0 { roots.push((weight, symbol), (a, b) => a < b) }
  }

  while roots.pop((a, b) => a < b) is some(first) and roots.pop((a, b) => a < b) is some(second) {
    parents[first.1] = parents.size
    parents[second.1] = parents.size
    roots.push((first.0 + second.0, parents.size), (a, b) => a < b)
    parents.push(none)
  }

  var depths = List.filled(parents.size, 0)
  for node, parent in reverse parents {
    if parent is some(above) { depths[node] = depths[above] + 1 }
  }

  depths.truncate(weights.size)
  depths
}

// Returns each symbol's code, with its bits in the order that they're written.
fn canonical_codes(lengths: [Int]) -> List<Int> {
  var codes = List.filled(lengths.size, 0), next = 0
  for bits in 1..=max_code_bits {
    for symbol, length in lengths {
      if length != bits { continue }
      codes[symbol] = reversed(next, bits)
      next += 1
    }

    next *= 2
  }

  codes
}

fn reversed(code: Int, bits: Int) -> Int {
  var out = 0
  for bit in 0..bits { out = 2 * out + ((code >> bit) & 1) }
  out
}
