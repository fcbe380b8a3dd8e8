test "a side that isn't given follows the canvas" {
  canvas = Canvas { width: 300 * unit, height: 100 * unit + unit / 2 }
  expect dimensions(canvas, none, none) == Dimensions { width: 300, height: 101 }
  expect dimensions(canvas, 600, none) == Dimensions { width: 600, height: 201 }
  expect dimensions(canvas, none, 402) == Dimensions { width: 1200, height: 402 }
  expect dimensions(canvas, 7, 9) == Dimensions { width: 7, height: 9 }
  expect dimensions(canvas, 1, none) == Dimensions { width: 1, height: 1 }
  expect dimensions(canvas, none, 65536) fails TooLarge { width: 195630, height: 65536 }
}

test "a picture can have 250 million pixels, and no more" {
  canvas = Canvas { width: 16 * unit, height: 10 * unit }
  expect fitted(canvas, 20000) == Dimensions { width: 20000, height: 12500 }
  expect fitted(canvas, 20001) fails TooLarge { width: 20001, height: 12501 }
}
