// Generates curves that cross each other, and the edges of a canvas of 60 by 20.
import random { Rng }

// `hazy` curves are opaque, and can be very soft. The others are fewer, and their points are more
// often right on pixel centres.
pub table Recipe | steps_per_unit: Int | max_curves: Int | soft_one_in: Int {
  hazy           | 4                   | 6               | 2
  opaque         | 2                   | 3               | 3
  see_through    | 2                   | 3               | 3
}

pub fn any_path(edit rng: Rng, recipe: Recipe) -> Text {
  steps = recipe.steps_per_unit
  points = List.filled_by(5, _ => {
    (x, y) = (rng.between(-10 * steps, 70 * steps), rng.between(-5 * steps, 25 * steps))
    "{F64(x) / F64(steps)} {F64(y) / F64(steps)}"
  })

  "M {points[0]} C {points[1]} {points[2]} {points[3]} L {points[4]}"
}

pub fn any_curves(edit rng: Rng, recipe: Recipe) -> Text {
  var text = ""
  for _ in 0..rng.below(recipe.max_curves + 1) {
    sides = List.filled_by(2, _ => any_side(edit rng, recipe))
    (first, second) = if rng.below(2) == 0 { ("Z inside", "outside") } else { ("left", "right") }
    text.add(" curve {any_path(edit rng, recipe)} {first} {sides[0]} {second} {sides[1]}")
    if rng.below(recipe.soft_one_in) == 0 {
      text.add(" soft {rng.below(3)} {any_softness(edit rng, recipe)}")
    }
  }

  text
}

fn any_side(edit rng: Rng, recipe: Recipe) -> Text {
  if recipe is :hazy {
    return "#{rng.below(1 << 24).hex(6)} #{rng.below(1 << 12).hex(3)}"
  }

  stops = List.filled_by(rng.between(1, 2), _ => {
    opacity = if recipe is :opaque { 255 } else { [0, 0, 255, rng.below(256)][rng.below(4)] }
    "#{rng.below(1 << 24).hex(6)}{opacity.hex(2)}"
  })

  stops.join(" ")
}

fn any_softness(edit rng: Rng, recipe: Recipe) -> Int {
  if recipe is :hazy { rng.below(8).pow(2) } else { rng.below(5) }
}
