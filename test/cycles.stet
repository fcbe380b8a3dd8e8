// Checks that the solver's cycles are enough, on every small layout of the kinds that settle
// slowest.
//
// Pins pull a picture into shape, so the slow layouts are those with few. Each has to settle to
// half of the tolerance, which leaves the other half for the layouts that aren't tried.
import parallel
import random
import /src/field { Field }
import /src/grid { Side }
import /src/multigrid
import /src/paint { level_bits, primer }

const max_error = (1 << level_bits) / 8
const white = 255 << level_bits

data Layout { width: Side, height: Side, pins: List<(Int, Int)> }

// In the first two lanes every pin is black, or white, and so the answer is too. In the third they
// alternate, and what counts is how far the picture moves when it's solved a second time.
fn error_of(layout: Layout) -> Int {
  var field = Field.new(layout.width, layout.height, primer)
  for i, (x, y) in layout.pins {
    field.fix(x, y, [0, white, if i % 2 == 0 { 0 } else { white }, 0])
  }

  multigrid.solve(edit field)
  var again = copy field, worst = 0
  if layout.pins.size > 1 { multigrid.solve(edit again) }
  for y in 0..layout.height {
    for x in 0..layout.width {
      cell = field.values.at(x, y)
      for error in [Int(cell[0]), cell[1] - white, cell[2] - again.values.at(x, y)[2]] {
        worst = max(worst, error.abs())
      }
    }
  }

  worst
}

// Every set of pins on a picture of up to 4 by 4.
fn tiny_layouts() -> List<Layout> {
  var all = List<Layout>()
  for width in 1..=4 {
    for height in 1..=4 {
      pixels = List.filled_by(width * height, at => (at % width, at / width))
      for bits in 1..1 << pixels.size {
        pins = pixels.filter(((x, y)) => (bits >> (y * width + x)) & 1 == 1)
        all.push(Layout { width, height, pins })
      }
    }
  }

  all
}

// Every pin, and every pair that one crossing makes, on a picture of up to 16 by 16.
fn specks() -> List<Layout> {
  var all = List<Layout>()
  for width in 1..=16 {
    for height in 1..=16 {
      for at in 0..width * height {
        (x, y) = (at % width, at / width)
        all.push(Layout { width, height, pins: [(x, y)] })
        if x > 0 {
          all.push(Layout { width, height, pins: [(x - 1, y), (x, y)] })
        }

        if y > 0 {
          all.push(Layout { width, height, pins: [(x, y - 1), (x, y)] })
        }
      }
    }
  }

  all
}

// A few pins on a larger picture, mostly where they take a cell from several coarse grids.
fn scattered_layouts() -> List<Layout> {
  var rng = random.new(1)
  List.filled_by(1000, _ => {
    (width, height) = (rng.between(1, 16 << rng.below(4)), rng.between(1, 16 << rng.below(4)))
    pins = List.filled_by(rng.between(1, 3), _ => {
      step = 1 << rng.below(6)
      (rng.below(width) / step * step, rng.below(height) / step * step)
    })

    Layout { width, height, pins }
  })
}

// The slowest of each shape that hill climbing found, in about a million layouts.
fn slow_layouts() -> List<Layout> {
  [
    Layout { width: 24, height: 16, pins: [(20, 12)] },
    Layout { width: 92, height: 12, pins: [(88, 8)] },
    Layout { width: 4, height: 64, pins: [(0, 56)] },
    Layout { width: 4, height: 273, pins: [(0, 212), (0, 256)] },
  ]
}

fn main() -> u8 {
  layouts = tiny_layouts() + specks() + scattered_layouts() + slow_layouts()
  errors = parallel.map(layouts, layout => error_of(layout))
  worst = errors.find_max_by(error => error) else panic("there are layouts")
  Console.print(
    "of {layouts.size} layouts, the worst is off by {errors[worst]}/4096: {layouts[worst]}"
  )
  if errors[worst] <= max_error { 0 } else { 1 }
}
