// Polygons whose corners are whole numbers of steps, with an even number of steps to a pixel. So
// corners and sides often land right on pixel centres, and on each other.

pub type Corner = (Int, Int)

pub fn point_text(corner: Corner, steps: Int) -> Text {
  "{F64(corner.0) / F64(steps)},{F64(corner.1) / F64(steps)}"
}

pub fn path_through(corners: [Corner], steps: Int) -> Text {
  "M " + corners.map(corner => point_text(corner, steps)).join(" L ")
}

// The even-odd rule, for a point that's a hair to the right of the pixel's centre and just below.
pub fn is_in_polygon(corners: [Corner], steps: Int, pixel_x: Int, pixel_y: Int) -> Bool {
  (x, y) = (steps * pixel_x + steps / 2, steps * pixel_y + steps / 2)
  var is_in = false
  for i, from in corners {
    to = corners[(i + 1) % corners.size]
    (top, bottom) = if from.1 < to.1 { (from, to) } else { (to, from) }
    if top.1 <= y < bottom.1
        and (bottom.0 - top.0) * (y - top.1) <= (x - top.0) * (bottom.1 - top.1) {
      is_in = not is_in
    }
  }

  is_in
}
