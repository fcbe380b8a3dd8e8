import ./area
import ./helpers/framed { Framed }
import ./pins
import ./stencil { full }

// Each row's pins on the picture's edge, without those of the pixels that are beside a curve.
fn edge_pins(framed: Framed) -> List<List<Pin>> {
  (curves, frame) = (framed.curves, framed.frame)
  outlines = Outlines.of(curves, area.ranks(curves, frame), frame)
  beside = pins.pin_curves(curves, frame)
  List.filled_by(beside.size, y => pins_for(beside[y], y, outlines, frame))
}

fn sketch(width: Int, height: Int, curves: Str) -> Text {
  framed = Framed(width, height, curves)
  framed.sketch(edge_pins(framed))
}

fn box(left: Int, top: Int, right: Int, bottom: Int, inside: Str) -> Text {
  path = "M {left},{top} L {right},{top} L {right},{bottom} L {left},{bottom} Z"
  "curve {path} inside {inside} outside #f00"
}

// The box's top is red 1, its right 2, its bottom 3 and its left 4.
test "a pixel on the edge looks straight outward, and at a corner the nearer way" {
  sides = "#100@25 #200@25 #200@50 #300@50 #300@75 #400@75"
  expect sketch(4, 4, box(-2, -3, 8, 7, sides)) == "4111 4..2 4..2 4333"
  expect sketch(4, 1, box(-2, -6, 8, 4, sides)) == "4333"
}

test "a pixel on the edge that a curve passes beside is left to that curve" {
  stroke = "curve M 2,0 L 2,1 left #200 right #200"
  expect sketch(4, 3, "{box(-2, -2, 6, 5, "#100")} {stroke}") == "1..1 1..1 1111"
  expect sketch(5, 3, box(-2, -2, 3, 5, "#100")) == "11... 1.... 11..."
}

// As on the canvas, a centre counts as a hair to the right and below, so the bottom left is no tie.
test "the nearest curve beyond the edge wins a pixel, and in a tie the smaller" {
  (wide, tall) = (box(-9, -2, 9, 3, "#100"), box(-1, -2, 4, 7, "#200"))
  expect sketch(3, 2, each("{wide} {tall}", "{tall} {wide}")) == "222 112"
}

test "curves beyond the edge colour no pixel that isn't inside them" {
  others = "{box(-3, -9, -1, 9, "#200")} curve M -9,-1 L 9,-1 left #300 right #300"
  expect sketch(2, 2, others) == ".. .."
  expect sketch(2, 2, "{others} {box(-5, -5, 7, 7, "#100")}") == "11 11"

  // By the even-odd rule, what a curve winds around twice is outside it.
  turn = "L 9,-9 L 9,9 L -9,9 L -9,-9"
  expect sketch(2, 2, "curve M -9,-9 {turn} {turn} Z inside #100 outside #200") == ".. .."
}

test "a pixel on the edge is held at the softness of the curve around it" {
  framed = Framed(4, 1, "{box(-2, -2, 6, 3, "#100")} soft 1")
  expect framed.held(edge_pins(framed)).map(cell => cell.map(lanes => Int(lanes[3])))
    == List<Int?>.filled(4, full / 4)
}
