import ./plain

test "relaxing a field holds its fixed pixels, and settles where plain relaxation does" {
  (width, height) = (each(1, 2, 7), each(2, 5))
  var field = Field.new(width, height, blank), fixed = List<F64?>.filled(width * height, none)
  field.fix(0, 0, [0; lanes])
  fixed[0] = 0.0
  field.fix(width / 2, height - 1, [255 << 12; lanes])
  fixed[(height - 1) * width + width / 2] = 255.0
  for _ in 0..1000 { field.relax() }

  for at, expected in plain.settle(fixed, width, 0.0) {
    for value in field.values.at(at % width, at / width) {
      expect (F64(value) / 4096.0).is_near(expected, if fixed[at] is none { 0.02 } else { 0.0 })
    }
  }
}
