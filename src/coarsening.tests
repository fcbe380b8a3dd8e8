const one = 1 << 20
const laplacian: Stencil = [[0, -one, 0], [-one, 4 * one, -one], [0, -one, 0]]
const open_ground: Stencils = [[laplacian; 3]; 3]

const bilinear: Basis = [
  [whole / 4, whole / 2, whole / 4],
  [whole / 2, whole, whole / 2],
  [whole / 4, whole / 2, whole / 4],
]

test "away from the curves, a coarse cell is interpolated bilinearly" {
  expect basis(open_ground) == bilinear
}

test "away from the curves, the first coarse equation is the textbook one" {
  expect equation(open_ground, [[bilinear; 3]; 3]) == [
    [-one / 4, -one / 2, -one / 4],
    [-one / 2, 3 * one, -one / 2],
    [-one / 4, -one / 2, -one / 4],
  ]
}

test "a coarse cell on a fixed pixel has no basis and no equation" {
  var fine = open_ground, bases = [[bilinear; 3]; 3]
  fine[1][1] = no_equation
  bases[1][1] = basis(fine)
  expect bases[1][1] == no_basis
  expect equation(fine, bases) == no_equation
}

test "a coarse cell gives nothing across a wall that has become thinner than a cell" {
  var fine = open_ground
  for y in 0..3 {
    fine[y][1][1][2] = 0
    fine[y][2][1][0] = 0
  }

  weights = basis(fine)

  // The wall also draws down the cells beside it, from 0.25 and 0.5 to 0.225 and 0.4.
  beside_wall: [Weight; 3] = [3687, 6554, 0]
  expect weights == [beside_wall, [whole / 2, whole, 0], beside_wall]
}
