// Paints a drawing from its text.
import ../filling { Finish }
import ../parser
import ../png { Image }
import ../render
import ../sizing { Dimensions }

// A background's path, for a canvas of 400 by 200.
pub const all_around = "M -20,-20 L 420,-20 L 420,220 L -20,220 Z"

pub fn painted(drawing: Str, width: Int, height: Int, finish: Finish = :unblurred) -> Image {
  render.render(parser.parse(drawing), Dimensions { width, height }, finish)
}

// The same for what follows a canvas that has one pixel for each of its units.
pub fn painted_on(width: Int, height: Int, curves: Str, finish: Finish = :unblurred) -> Image {
  painted("canvas {width} {height} {curves}", width, height, finish)
}
