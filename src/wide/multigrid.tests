import ../multigrid as plain
import ../stencil { full, max_value }
import ./scenes

type Width = Int where 1 <= it <= 70
type Height = Int where 1 <= it <= 12

fn expect_same_solution(scene: scenes.Scene) {
  var expected = scene.plain_field()
  plain.solve(edit expected)
  for max_deep_cells in [1, 40, deep_cells] {
    var found = scene.wide_field()
    solve(edit found, max_deep_cells)
    scenes.expect_same(found, expected)
  }
}

// Values at the ends of their range make guesses and residuals saturate.
test "the solution is the plain solver's, to the last bit" (
  width: Width,
  height: Height,
  is_extreme: Bool,
  seed: u8,
) {
  expect_same_solution(
    scenes.scene(width, height, seed % 12, if is_extreme { max_value } else { full }, seed)
  )
}

test "the solution is the plain solver's with textbook blocks, and several bands or strips" {
  set_time_limit(120s)
  (width, height) = each((330, 36), (128, 70), (1100, 9))
  expect_same_solution(scenes.scene(width, height, each(1, 5), each(full, max_value), width))
}
