import ../level as plain
import ./scenes

type Width = Int where 1 <= it <= 90
type Height = Int where 1 <= it <= 24

fn expect_same_equations(found: Level, expected: plain.Level) {
  for y in 0..expected.height() {
    for x, stencil in expected.stencils(y)[2..][..expected.width()] {
      half = found.system.stencils(y, x / 16 + 1, Parity.all[x % 2])
      expect (x, y, half.map(row => row.map(cells => cells[x % 16 / 2])))
        == (x, y, stencil.map(row => row.list()))
    }
  }
}

// Returns how many blocks have the textbook equation, on each grid.
fn expect_same_grids(scene: scenes.Scene) -> List<Int> {
  field = scene.wide_field()
  var found = Level.over(field.laplace, field.values, 0)
  var expected = plain.Level.over(scene.plain_field()), counts = List<Int>()
  for depth in 1..6 {
    expect_same_equations(found, expected)
    counts.push(found.system.rows.sum(row => row.slots.count(slot => slot.kind is :textbook)))
    found = Level.over(found.system, found.corrections, depth)
    expected = plain.Level.over(expected)
  }

  counts
}

test "every coarse grid has the plain one's equations" (width: Width, height: Height, seed: u8) {
  _ = expect_same_grids(scenes.scene(width, height, seed % 16, 9, seed))
}

test "a coarse grid has the plain one's equations where there's room for the textbook one" {
  counts = expect_same_grids(scenes.scene(400, 40, 3, 9, each(0..4)))
  expect counts[0] > 0 and counts[1] > 0
}

// No generated scene has one, but nothing rules it out.
test "one large middle coefficient makes a block stiff" {
  (middle, kind) = each((1 << 23, Kind.general), ((1 << 23) + 1, Kind.stiff))
  var stencils = no_stencils
  stencils[1][1][5] = Coefficient(middle)
  expect kind_of(Halves { even: Equations(no_stencils), odd: Equations(stencils) }) == kind
}

test "a step is the quotient that integers give" (middle: Coefficient) {
  // The second of these has a quotient that's just under a whole number.
  divisor = each(
    Int(middle),
    min((1 << step_bits) / max(Int(middle).abs(), 1) + 1, stencil.max_coefficient),
  )
  var stencils = no_stencils
  stencils[1][1][0] = Coefficient(divisor)
  expect Equations(stencils).steps[0]
    == if divisor > 0 { min((1 << step_bits) / divisor, max_step) } else { 0 }
}
