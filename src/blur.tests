import random
import ./drawing { unit }
import ./plain/blur as plain
import ./plain/picture as plain_picture

type SmallSide = Int where 1 <= it <= 40

const square = Canvas { width: 100 * unit, height: 100 * unit }

fn cells_of(picture: Picture) -> List<Cell> {
  List.filled_by(picture.height, y => picture.row(y)).flatten()
}

fn softened(picture: Picture) -> List<Cell> {
  var cells = List.filled(picture.width * picture.height, blank)
  shown = List.filled(picture.height, Span { start: 0, end: picture.width })
  soften(picture, square, shown, edit cells, (_, row, edit out) => out.copy_from(row))
  cells
}

test "a picture with no softness is left exactly as it was" (width: SmallSide, height: SmallSide) {
  before = Picture.of(width, height, (x, y) => [
    Value(999 * x),
    Value(777 * y),
    Value(full * ((x + y) % 2)),
    0,
  ])
  expect softened(before) == cells_of(before)
}

test "a flat colour stays flat, whatever its softness" (
  width: SmallSide,
  height: SmallSide,
  soft: u8,
) {
  picture = Picture.of(width, height, (x, y) => [
    0,
    77 << 12,
    255 << 12,
    Value(full * ((x * y + soft) % 9) / 8),
  ])
  for cell in softened(picture) {
    expect (paint.level(cell[0]), paint.level(cell[1]), paint.level(cell[2])) == (0, 77, 255)
  }
}

// The picture is stretched, so the two directions have different numbers of pixels to a unit.
// Three boxes are up to 2.7 levels from a Gaussian, and a width of only a few pixels adds one more.
test "a soft edge fades as a Gaussian's does, to within 4 levels" {
  (width, height) = each((100, 300), (171, 60))
  picture = Picture.of(width, height, (x, y) => {
    [
      if x < width / 2 { 0 } else { 255 << 12 },
      if y < height / 2 { 0 } else { 255 << 12 },
      0,
      full / 20,
    ]
  })

  for at, cell in softened(picture) {
    for k, (pixel, size) in [(at % width, width), (at / width, height)] {
      deviations = (F64(pixel - size / 2) + 0.5) / (F64(size) / 20.0)
      expect (F64(cell[k]) / 4096.0).is_near(127.5 * (1.0 + (deviations / 2.0.sqrt()).erf()), 4.0)
    }
  }
}

test "what's shown has the plain blur's values, to the last bit" (
  width: SmallSide,
  height: SmallSide,
  seed: u16,
) {
  var rng = random.new(seed)
  softest = full >> rng.below(8)
  cells: List<Cell> = List.filled_by(width * height, _ => [
    Value(rng.between(0, full)),
    Value(rng.between(-max_value, max_value)),
    Value(full * rng.below(2)),
    Value(rng.between(-9, softest)),
  ])
  shown = List.filled_by(height, _ => {
    end = rng.between(0, width)
    Span { start: rng.between(0, end), end }
  })

  var expected = plain_picture.Picture { width, height, cells }
  var found = List.filled(width * height, blank)
  plain.soften(edit expected, square)
  picture = Picture.of(width, height, (x, y) => cells[y * width + x])
  soften(
    picture,
    square,
    shown,
    edit found,
    (x, row, edit out) => out[x..][..row.size].copy_from(row),
  )
  for y, span in shown {
    expect found.chunk(y, width)[span.start..span.end]
      == expected.cells.chunk(y, width)[span.start..span.end]
  }
}
