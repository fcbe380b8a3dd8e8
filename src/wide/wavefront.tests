import ../stencil { Value }

// One number stands for each half of a block. Mixing them shows any change in the order of work.
fn mixed(numbers: [Value]) -> Value {
  var hash = 1
  for number in numbers { hash = (hash * 31 + number) % 1_000_003 }
  Value(hash)
}

fn prepare(y: Int, b: Int, edit row: [Block]) {
  row[b].even[0] = mixed([Value(y), Value(b), row[b].even[0]])
  row[b].odd[0] = mixed([row[b].even[0], row[b].odd[0]])
}

fn relax_even(b: Int, above: [Block], edit row: [Block], below: [Block]) {
  row[b].even[0] = mixed([
    above[b - 1].odd[0],
    above[b].even[0],
    above[b].odd[0],
    row[b - 1].odd[0],
    row[b].even[0],
    row[b].odd[0],
    below[b - 1].odd[0],
    below[b].even[0],
    below[b].odd[0],
  ])
}

fn relax_odd(b: Int, above: [Block], edit row: [Block], below: [Block]) {
  row[b].odd[0] = mixed([
    above[b].even[0],
    above[b].odd[0],
    above[b + 1].even[0],
    row[b].even[0],
    row[b].odd[0],
    row[b + 1].even[0],
    below[b].even[0],
    below[b].odd[0],
    below[b + 1].even[0],
  ])
}

// Mixes all that a block's residuals, and those above and below it, depend on.
fn summary(rows: [Block], b: Int) -> Value {
  mixed(rows.chunks(rows.size / 5).map(row => {
    mixed([row[b - 1].odd[0], row[b].even[0], row[b].odd[0], row[b + 1].even[0]])
  }))
}

fn expect_plain_order(across: Int, height: Int, sweeps: Int) {
  var plain = Sheet.blank(16 * across, height), waved = copy plain
  for y in 0..height {
    for b in 1..=across { prepare(y, b, edit plain.row(y)) }
  }

  for first in [0, 1].repeat(sweeps) {
    for y in first..height by 2 {
      (above, below) = (copy plain.row(y - 1), copy plain.row(y + 1))
      for b in 1..=across { relax_even(b, above, edit plain.row(y), below) }
      for b in 1..=across { relax_odd(b, above, edit plain.row(y), below) }
    }
  }

  var results = List.filled(height.ceil_div(2) + 2, List<Value>())
  pass(
    edit waved,
    sweeps,
    edit results,
    (band, edit band_rows, edit own) => band.run(
      edit band_rows,
      edit own,
      (part, edit even_row, edit odd_row) => {
        for b in part.start..part.end {
          prepare(part.y, b, edit even_row)
          if part.y + 1 < height { prepare(part.y + 1, b, edit odd_row) }
        }
      },
      (part, _, above, edit row, below) => {
        for b in part.start..part.end {
          if b < across { relax_even(b + 1, above, edit row, below) }
          if b > 0 { relax_odd(b, above, edit row, below) }
        }
      },
      (part, rows, edit result) => {
        for b in part.start..part.end { result.push(summary(rows, b)) }
      },
    ),
  )

  expect waved == plain
  for y in 0..height by 2 {
    rows = plain.blocks[y * plain.stride()..][..5 * plain.stride()]
    expect results[y / 2 + 1] == List.filled_by(across, i => summary(rows, i + 1))
  }
}

test "a pass does just what plain sweeps do, however its bands fall" {
  expect_plain_order(2, each(1..60), each(2, 4))
}

test "a pass does just what plain sweeps do, however its strips fall" {
  expect_plain_order(each(1..2 * strip_blocks + 4), 5, each(1, 2, 4))
}
