// Plain relaxation in floating point, which the solver is compared with. It shares no code with it.

// Replaces each free pixel with the mean of its neighbours, until nothing moves. `fixed` has one
// channel of each pixel, by rows, with none for a free one.
pub fn settle(fixed: [F64?], width: Int, start: F64) -> List<F64> {
  var values = fixed.map(value => value else start)
  relax(edit values, fixed, width, 1.0)
  values
}

// The same for a larger picture. Overshooting each mean first brings it most of the way.
pub fn settle_sooner(fixed: [F64?], width: Int, start: F64) -> List<F64> {
  var values = fixed.map(value => value else start)
  relax(edit values, fixed, width, 1.96)
  relax(edit values, fixed, width, 1.0)
  values
}

fn relax(edit values: [F64], fixed: [F64?], width: Int, overshoot: F64) {
  height = fixed.size / width
  loop {
    var largest_change = 0.0
    for at in 0..fixed.size {
      if fixed[at] is not none { continue }
      var sum = 0.0, count = 0.0
      for (dx, dy) in [(-1, 0), (1, 0), (0, -1), (0, 1)] {
        (x, y) = (at % width + dx, at / width + dy)
        if 0 <= x < width and 0 <= y < height {
          sum += values[y * width + x]
          count += 1.0
        }
      }

      if count == 0.0 { continue }
      largest_change = max(largest_change, (sum / count - values[at]).abs())
      values[at] += overshoot * (sum / count - values[at])
    }

    if largest_change < 0.000001 { return }
  }
}
