// Invents artwork. A style and a seed always give the same drawing.
import random
import ./drawing { Drawing }
import ./flames
import ./tank

pub fn invent(seed: Int) -> Drawing {
  var rng = random.new(seed)
  tank.drawing_of(flames.invent(edit rng))
}
