// Invents artwork. A style and a seed always give the same drawing.
import random
import ./chrome
import ./drawing { Drawing }
import ./flames
import ./tank

pub type Style = flames | chrome

pub fn invent(style: Style, seed: Int) -> Drawing {
  var rng = random.new(seed)
  tank.drawing_of(match style {
    :flames => flames.invent(edit rng)
    :chrome => chrome.invent(edit rng)
  })
}
