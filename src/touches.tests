import ./helpers/painting { painted }
import ./polyline

expect F64(margin) > polyline.tolerance + 4.0
expect F64(margin) + 2.0 * (polyline.tolerance + 1.0) < F64(subpixels) / 4.0

// Its top is at 200,30.
const arch = "canvas 400 200 curve M 40,180 C 40,-20 360,-20 360,180 Z inside #000 outside #00f"

// At this size a pixel is 10 units.
test "a curve that runs a quarter of a pixel beyond a cubic paints that side" {
  (y, pixel) = each((27.5, (20, 2)), (32.5, (20, 3)))
  stroke =
    "curve M 160,{y + 5.0} C 187,{y - 1.67} 213,{y - 1.67} 240,{y + 5.0} left #f00 right #f00"
  expect painted("{arch} {stroke}", 40, 20).pixel(pixel.0, pixel.1)[..3] == [255, 0, 0]
}

// The only row that the stroke crosses up there is a thirtieth of a pixel above the box.
test "a stroke paints beyond a box if it pokes out a quarter of a pixel, but not within the margin" {
  box = "canvas 8 8 curve M 1,3.53 L 7,3.53 L 7,7 L 1,7 Z inside #000 outside #00f"
  for (tip, colour) in [(3.28, [u8(255), 0, 0]), (3.45, [u8(0), 0, 255])] {
    image = painted("{box} curve M 3.51,6 L 3.51,{tip} left #f00 right #f00", 8, 8)
    expect image.pixel(3, 3)[..3] == colour and image.pixel(3, 4)[..3] == [255, 0, 0]
  }
}

test "a stroke that loses a tie leaves the edge antialiased as it was" {
  width = each(40, 77, 150)
  stroke = "curve M 200,30 C 160,30 120,42.5 90,67.5 left #f00 right #0f0"
  expect painted("{arch} {stroke}", width, 60, :blurred) == painted(arch, width, 60, :blurred)
}

test "of two backgrounds that share a stretch of a cubic beyond the canvas, the inner one wins" {
  drawing = """
    canvas 40 20
    curve M -140,90 C -140,-110 180,-110 180,90 Z inside #00f outside #000
    curve M 130,-22.5 C 70,-72.5 -30,-72.5 -90,-22.5 L 20,80 Z inside #f00 outside #00f
    """
  width = each(7, 40, 99)
  expect painted(drawing, width, 20).bytes.chunks(4).all(pixel => pixel == [255, 0, 0, 255])
}

// The green box pokes into the red one by less than the margin. The stroke is within the margin of
// the green box, but not of the red one.
test "a stroke doesn't bring colour in from a curve that touches from beyond" {
  drawing = """
    canvas 8 1
    curve M 4,-1 L 9,-1 L 9,2 L 4,2 Z inside #f00 outside #000
    curve M 4.05,-1 L -9,-1 L -9,2 L 4.05,2 Z inside #0f0 outside #00f
    curve M 4.12,-1 L 4.12,2 left #f00 right #f00
    """
  expect painted(drawing, 8, 1).bytes.chunks(4).map(pixel => Int(pixel[0]))
    == [0, 0, 0, 0, 255, 255, 255, 255]
}

test "a highlight along a cubic starts at just the pixel where the larger curve does" {
  highlight = "curve M 200,30 C 160,30 120,42.5 90,67.5 L 200,150 Z inside #f00 outside #000"
  width = each(60..70)
  (alone, both) = (painted(arch, width, 200), painted("{arch} {highlight}", width, 200))
  for y in 33..66 {
    starts = [alone, both].map(image => {
      List.filled_by(width, x => image.pixel(x, y)[2]).find(0) else panic("the row meets the arch")
    })

    expect starts[1] == starts[0] and both.pixel(starts[0], y)[0] == 255
  }
}

// In these, the centre of pixel (3, 3) is within the margin of a curve above it, and of a smaller
// red one that starts at y = 3.55.
fn colour_between(above: Str, below: Str) -> List<u8> {
  curves = "curve {above} Z inside #0f0 outside #00f curve {below} Z inside #f00 outside #00f"
  copy painted("canvas 7 7 {curves}", 7, 7).pixel(3, 3)[..3]
}

const wide_red = "M 0,3.55 C 2,3.55 5,3.55 7,3.55 L 7,5 L 0,5"

test "a pixel in a sliver beside a cubic joins the smaller curve, but not if all is straight" {
  above = "M 0,0 L 7,0 L 7,3.47 L 0,3.47"
  expect colour_between(above, wide_red) == [255, 0, 0]
  expect colour_between(above, "M 0,3.55 L 7,3.55 L 7,5 L 0,5") == [0, 0, 255]
}

test "a pixel in a sliver doesn't join the smaller curve if that would take it out of the larger" {
  thin_edged = "M 0,3.48 L 9,3.48 L 9,-9 L 19,-9 L 19,3.54 L 0,3.54"
  expect colour_between(thin_edged, wide_red) == [0, 255, 0]
}

test "a pixel between two points doesn't join the smaller curve, since its colour would spread" {
  point = "M 3.45,3.55 C 3.48,3.55 3.52,3.55 3.55,3.55 L 4,5 L 3,5"
  expect colour_between("M 3,0 L 4,0 L 3.55,3.47 L 3.45,3.47", point) == [0, 0, 255]
}
