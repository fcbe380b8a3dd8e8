import ./parser

test "a stripe that's thinner than a pixel tints it" {
  stripe =
    parser.parse("canvas 40 10 curve M 11 -1 L 13 -1 L 13 11 L 11 11 Z inside #f00 outside #000")
  expect thumbnail(stripe, 4).bytes.chunks(4).map(pixel => Int(pixel[0])) == [0, 51, 0, 0]
}

test "the tank's edge fades without darkening" {
  half = parser.parse("canvas 10 40 tank M 0 0 L 10 0 L 10 15 L 0 15 Z")
  expect thumbnail(half, 4) == Image {
    width: 1,
    height: 4,
    bytes: [128, 128, 128, 255, 128, 128, 128, 128, 0, 0, 0, 0, 0, 0, 0, 0],
  }
}

test "where a lone coat shrinks to no opacity, it has no colour either" {
  set_time_limit(120s)
  speck = parser.parse("""
    canvas 800 8
    tank M 0 0 L 1 0 L 1 1 L 0 1 Z
    layer red curve M 4 0 L 4 8 left #f00 right #f00
    """)
  expect thumbnail(speck, 2, :layer(speck.layers[0])).bytes == List.filled(8, u8(0))
  expect thumbnail(speck, 2, :base).bytes == List.filled(8, u8(0))
  expect thumbnail(Drawing { ..speck, layers: [] }, 2).bytes == [128, 128, 128, 0, 0, 0, 0, 0]
}

test "a terminal gets two pixels to a character, and its colours back after each line" {
  (a, b, clear) = ([u8(1), 2, 3, 255], [u8(4), 5, 6, 128], [u8(9), 9, 9, 127])
  image = Image { width: 2, height: 3, bytes: [a, clear, b, b, a, clear].flat_map(pixel => pixel) }
  expect for_terminal(image).replace("\u{1b}", "^")
    == "^[38;2;1;2;3;48;2;4;5;6m▀^[0;38;2;4;5;6m▄^[0m\n^[0;38;2;1;2;3m▀^[0m ^[0m\n"
}
