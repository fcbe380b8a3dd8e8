import ./helpers/framed { Framed }
import ./junctions

// Sketches the pins before the tips are settled, and after.
fn sketches(width: Int, height: Int, curves: Str) -> List<Text> {
  framed = Framed(width, height, curves)
  before = pins.pin_curves(junctions.joined(framed.curves, framed.frame), framed.frame)
  [framed.sketch(before), framed.sketch(framed.final_pins())]
}

test "a pixel beside a tip takes the outside colour of the arm on its own side" {
  arms = ["curve M 2,9 L 2,0 left #100 right #200", "curve M 2,0 L 2.000001,9 left #300 right #400"]
  expect sketches(4, 1, "{arms[0]} {arms[1]}") == [".43.", ".13."]
  expect sketches(4, 1, "{arms[1]} {arms[0]}") == [".12.", ".13."]
}

test "a blunt corner that's right on a row of centres is a tip" {
  expect sketches(4, 2, "curve M 9,1 L 2,0.5 L 1.9,9 left #100 right #200")
    == [".122 .211", ".222 .211"]
}

test "the place where a curve ends at its own start is a tip" {
  expect sketches(4, 1, "curve M 2,0.5 C 5,9 -1,9 2,0.5 left #100 right #200") == [".22.", ".11."]
}

test "ties stand where open curves cross or run together as written, or three ends meet" {
  paths = each(
    "M 2,9 L 2,0 L 2,9",
    "M 2,0 L 2,9; M 2,0 L 2,5 L 3,9",
    "M 2,0 C 2,1 2,5 3,9; M 3,9 C 2,5 2,1 2,0",
    "M 1,0 L 3,1 L 3,0 L 1,1",
    "M 2.1,9 L 1.99,1 L 2,0.5 L 2.01,1 L 1.9,9",
    "M 1.9,9 L 2.01,1 L 2,0.5 L 1.99,1 L 2.1,9",
    "M 2,0.5 L 1,9; M 2,0.5 L 2,9; M 2,0.5 L 3,9",
  )
  curves = paths.split(';').map(path => "curve {path} left #100 right #200")
  found = sketches(4, 3, curves.join(" "))
  expect found[1] == found[0]
}
