// Paints a drawing from its text.
import ../filling { Finish }
import ../parser
import ../png { Image }
import ../render
import ../sizing { Dimensions }

pub fn painted(drawing: Str, width: Int, height: Int, finish: Finish = :unblurred) -> Image {
  render.render(parser.parse(drawing), Dimensions { width, height }, finish)
}

// The same for what follows a canvas that has one pixel for each of its units.
pub fn painted_on(width: Int, height: Int, curves: Str, finish: Finish = :unblurred) -> Image {
  painted("canvas {width} {height} {curves}", width, height, finish)
}
