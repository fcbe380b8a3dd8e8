import random
import ./decoding

fn compressed(bytes: [u8]) -> List<u8> {
  compress(bytes.size, (start, edit block) => block.copy_from(bytes[start..][..block.size]))
}

fn plain_tokens(bytes: [u8]) -> List<Int> {
  var tokens = List<Int>(), at = 0
  while at < bytes.size {
    byte = bytes[at]
    tokens.push(byte)
    at += 1
    var length = 0
    while length < 258 and at + length < bytes.size and bytes[at + length] == byte { length += 1 }
    if length >= 4 {
      tokens.push(256 + length)
      at += length
    }
  }

  tokens
}

test "runs are found just where a plain search finds them" (seed: u16) {
  var rng = random.new(seed), bytes = List<u8>()
  for _ in 0..rng.below(200) {
    bytes.grow_by(1 + rng.below([2, 8, 8, 8, 70, 600][rng.below(6)]), u8(rng.below(3)))
  }

  expect tokens_of(bytes).map(token => Int(token)) == plain_tokens(bytes)
}

test "runs of any length come back as they were" (runs: List<(u8, u8, Bool)>) {
  var bytes = List<u8>()
  for (byte, length, is_long) in runs {
    bytes.grow_by(Int(length) + if is_long { 200 } else { 0 }, byte)
  }

  expect decoding.inflate(compressed(bytes)) == bytes
}

test "input that takes several blocks comes back as it was" {
  bytes = List.filled_by(2 * block_size + 1, i => u8.wrap(i / 1000))
  expect decoding.inflate(compressed(bytes)) == bytes
  expect compressed(bytes).size < bytes.size / 50
}

test "the most lopsided counts still give a complete code that's short enough" {
  counts = List.filled_by(40, i => 1 << i)
  lengths = code_lengths(counts)
  expect lengths.all(length => 1 <= length <= 15)
  expect lengths.sum(length => 1 << (15 - length)) == 1 << 15
}
