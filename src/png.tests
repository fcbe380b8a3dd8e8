import random
import ./decoding

type SmallSide = Int where 1 <= it <= 20

// With few levels, the predictor often has ties to break.
test "an image reads back as it was" (width: SmallSide, height: SmallSide, levels: u8, seed: u8) {
  var rng = random.new(seed)
  bytes = List.filled_by(4 * width * height, _ => u8(rng.between(0, levels)))
  image = Image { width, height, bytes }
  expect decoding.read_png(encode(image)) == image
}

test "the filtered image is the same wherever it's cut" {
  image = Image { width: 3, height: 3, bytes: List.filled_by(36, i => u8(i * i % 251)) }
  var whole = List.filled(39, u8(0)), pieces = List.filled(39, u8(0))
  fill_filtered(image, 0, edit whole)
  size = each(1..15)
  for start in 0..39 by size {
    fill_filtered(image, start, edit pieces[start..].first_items(size))
  }

  expect pieces == whole
}
