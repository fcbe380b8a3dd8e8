import ./scenes

type Width = Int where 1 <= it <= 70
type Height = Int where 1 <= it <= 8

test "a sweep gives the plain field's values" (width: Width, height: Height, seed: u8) {
  scene = scenes.scene(width, height, seed % 5, stencil.max_value, seed)
  var plain = scene.plain_field(), wide = scene.wide_field()
  var results = List.filled(height.ceil_div(2) + 2, 0)
  plain.relax()
  wavefront.pass(
    edit wide.values,
    1,
    edit results,
    (band, edit rows, edit own) => band.run(
      edit rows,
      edit own,
      (_, edit _, edit _) => {},
      (part, ahead, above, edit row, below) => wide.laplace.relax(
        part,
        ahead,
        above,
        edit row,
        below,
      ),
      (_, _, edit _) => {},
    ),
  )

  scenes.expect_same(wide, plain)
}

test "a pixel that's listed twice stays fixed, as it does in the plain field" {
  var field =
    Field.new(3, 1, [0; 4], _ => [Fixed { x: 1, value: [5; 4] }, Fixed { x: 1, value: [9000; 4] }])
  multigrid.solve(edit field)
  expect field.values.at(1, 0) == [9000; 4]
}
