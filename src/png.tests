import random
import ./decoding

type SmallSide = Int where 1 <= it <= 20

// With few levels, the predictor often has ties to break.
test "an image reads back as it was" (width: SmallSide, height: SmallSide, levels: u8, seed: u8) {
  var rng = random.new(seed)
  bytes = List.filled_by(4 * width * height, _ => u8(rng.between(0, levels)))
  image = Image { width, height, bytes }
  expect decoding.read_png(encode(image)) == image
}
