import ./decoding

test "runs of any length come back as they were" (runs: List<(u8, u8, Bool)>) {
  var bytes = List<u8>()
  for (byte, length, is_long) in runs {
    bytes.grow_by(Int(length) + if is_long { 200 } else { 0 }, byte)
  }

  expect decoding.inflate(compress(bytes)) == bytes
}

test "so does input that takes several blocks" {
  bytes = List.filled_by(2 * block_size + 1, i => u8.wrap(i / 1000))
  expect decoding.inflate(compress(bytes)) == bytes
  expect compress(bytes).size < bytes.size / 50
}

test "the most lopsided counts still give a complete code that's short enough" {
  counts = List.filled_by(40, i => 1 << i)
  lengths = code_lengths(counts)
  expect lengths.all(length => 1 <= length <= 15)
  expect lengths.sum(length => 1 << (15 - length)) == 1 << 15
}
