// The renderer with no tuning. The real one has to give the same pixels.
import ../drawing { Curve, Drawing, Layer, Ramp, Colour, Stop }
import ../filling { Finish }
import ../leaning
import ../mirror
import ../multigrid
import ../paint
import ../png { Image }
import ../polyline { Frame }
import ../sizing { Dimensions }
import ./blur
import ./picture { Picture }
import ./pins
import ./trim

pub fn render(drawing: Drawing, size: Dimensions, finish: Finish) -> Image {
  var image = render_base(Drawing { ..drawing, layers: [] }, size, finish)
  for layer in drawing.layers {
    coat = kept_pixels(drawing, layer, size, finish)
    for at, below in copy image.bytes {
      opacity_at = at - at % 4 + 3
      if at == opacity_at or image.bytes[opacity_at] == 0 { continue }
      a = F64(coat.bytes[opacity_at]) / 255.0 * F64(layer.opacity) / 1e8
      colour = F64(coat.bytes[at]) * if layer.is_candy { F64(below) / 255.0 } else { 1.0 }
      image.bytes[at] = nearest(F64(below) * (1.0 - a) + colour * a)
    }
  }

  image
}

pub fn render_only(drawing: Drawing, layer: Layer, size: Dimensions, finish: Finish) -> Image {
  tank = render_base(Drawing { ..drawing, layers: [] }, size, finish)
  var coat = kept_pixels(drawing, layer, size, finish)
  for at in 3..coat.bytes.size by 4 {
    a = F64(coat.bytes[at]) / 255.0 * F64(layer.opacity) / 1e8
    coat.bytes[at] = nearest(a * F64(tank.bytes[at]))
    if coat.bytes[at] == 0 { coat.bytes[at - 3..at].fill(0) }
  }

  coat
}

// A layer's finished pixels, before the tank or any tape has trimmed them.
pub fn own_pixels(drawing: Drawing, layer: Layer, size: Dimensions, finish: Finish) -> Image {
  render_layer(Drawing { ..drawing, curves: layer.curves, layers: [] }, size, finish)
}

fn kept_pixels(drawing: Drawing, layer: Layer, size: Dimensions, finish: Finish) -> Image {
  var coat = own_pixels(drawing, layer, size, finish)
  other = layer.within else return coat
  tape = own_pixels(drawing, drawing.layers[other], size, finish)
  for at in 3..coat.bytes.size by 4 {
    coat.bytes[at] = nearest(F64(coat.bytes[at]) * F64(tape.bytes[at]) / 255.0)
  }

  coat
}

// A half rounds up, even if floats leave it a hair short.
fn nearest(level: F64) -> u8 { u8((level + 1e-10).round().to_int_clamped(0, 255)) }

pub fn flipped(image: Image) -> Image {
  var bytes = List<u8>()
  for y in 0..image.height {
    for x in reverse 0..image.width { bytes.extend(image.pixel(x, y)) }
  }

  Image { width: image.width, height: image.height, bytes }
}

fn leans_right(drawing: Drawing) -> Bool { leaning.lean(drawing.base()) > 0 }

fn render_base(drawing: Drawing, size: Dimensions, finish: Finish) -> Image {
  image = if leans_right(drawing) {
    flipped(softened(mirror.mirrored(drawing), size, finish).to_image())
  } else {
    softened(drawing, size, finish).to_image()
  }

  trimmed(image, Drawing { ..drawing, curves: [] })
}

// `bare` has no curves, so it leans by its tank.
fn trimmed(take whole: Image, bare: Drawing) -> Image {
  if leans_right(bare) {
    return flipped(trimmed(flipped(whole), mirror.mirrored(bare)))
  }

  var image = whole
  if bare.tank is some(outline) { trim.trim(edit image, outline, bare.canvas) }
  image
}

fn render_layer(drawing: Drawing, size: Dimensions, finish: Finish) -> Image {
  if leans_right(drawing) {
    return flipped(render_layer(mirror.mirrored(drawing), size, finish))
  }

  (width, height) = (size.width, size.height)
  pinned = pins.pin_curves(drawing.curves, Frame { canvas: drawing.canvas, width, height })
  is_bare = every y in 0..height { pinned.pins.row(y).all(pin => pin is none) }
  in_greys = drawing.curves.map(curve => Curve {
    ..curve,
    sides: (greys(curve.sides.0), greys(curve.sides.1)),
  })

  opacities = softened(Drawing { ..drawing, curves: in_greys }, size, finish).cells
  var bytes = List<u8>()
  for at, cell in softened(drawing, size, finish).cells {
    opacity = if is_bare { 0 } else { paint.level(opacities[at][0]) }
    for value in cell[..3] {
      bytes.push(match opacity {
        0 => 0
        255 => paint.level(value)
        else => nearest(255.0 * F64(value) / F64(opacities[at][0]))
      })
    }

    bytes.push(opacity)
  }

  Image { width, height, bytes }
}

fn greys(colours: Ramp<Colour>) -> Ramp<Colour> {
  colours.map(stop => Stop<Colour> {
    ..stop,
    value: [stop.value[3], stop.value[3], stop.value[3], 255],
  })
}

fn softened(drawing: Drawing, size: Dimensions, finish: Finish) -> Picture {
  frame = Frame { canvas: drawing.canvas, width: size.width, height: size.height }
  var pinned = pins.pin_curves(drawing.curves, frame)
  multigrid.solve(edit pinned.field)
  var painted = Picture.of(pinned.field.values)
  if finish is :blurred {
    painted.smooth_edges(pinned.field.values, pinned.pins)
    if drawing.curves.any(curve => curve.is_soft()) { blur.soften(edit painted, drawing.canvas) }
  }

  painted
}
