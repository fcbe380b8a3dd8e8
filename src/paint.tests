import ./drawing { Stop, even_ramp, unit }

const canvas = Canvas { width: 10 * unit, height: 40 * unit }

test "colour and softness blend between their own stops, and hold beyond them" {
  colours: Ramp<Colour> = [
    Stop { position: 20 * unit, value: [0, 100, 200, 255] },
    Stop { position: 60 * unit, value: [40, 0, 200, 255] },
    Stop { position: 60 * unit, value: [1, 2, 3, 255] },
  ]

  for (along, levels, softness) in [
    (0.0, [0, 100, 200], 0),
    (0.25, [5, 88, 200], full / 8),
    (0.5, [30, 25, 200], full / 4),
    (0.6, [1, 2, 3], full * 3 / 10),
    (1.0, [1, 2, 3], full / 2),
  ] {
    cell = along_curve(colours, even_ramp([0, 20 * unit]), along, canvas)
    for k in 0..3 { expect level(cell[k]) == levels[k] }
    expect cell[softness_lane] == softness
  }
}

test "along a curve, colours count by their opacity" {
  colours: Ramp<Colour> = even_ramp<Colour>([[200, 0, 0, 255], [0, 100, 255, 51]])
  for (along, levels) in [(0.0, [200, 0, 0]), (0.75, [50, 15, 38]), (1.0, [0, 20, 51])] {
    cell = along_curve(colours, even_ramp([0]), along, canvas)
    for k in 0..3 { expect level(cell[k]) == levels[k] }
  }
}
