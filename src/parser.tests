const every_feature = """
  // A comment.
  canvas 200 100.5
  tank M 0 0 L 200 0 L 100 100 Z
  curve M 10,20 L -30 40.25  // Another.
        C 1 2 3 4 5 6
    right #123456 #fff
    left #f00@10 #00FF00@10 #00f@99.5
  curve M 1 1 L 2 2 L 3 1 Z soft 0 1.5 3 inside #000 outside #fff
  layer Flame-2 candy opacity 37.50
  curve M 1 1 L 2 2 left #f808@0 clear@40 right #12345678
  layer spare within Flame-2
  """

fn point(x: F64, y: F64) -> Point {
  Point { x: (x * 1e6).to_int_clamped(), y: (y * 1e6).to_int_clamped() }
}

test "every part of the format is read" {
  read = parse(every_feature)
  expect read.canvas == Canvas { width: 200_000_000, height: 100_500_000 }
  expect read.tank == Shape {
    start: point(0.0, 0.0),
    pieces: [:line(point(200.0, 0.0)), :line(point(100.0, 100.0))],
    is_closed: true,
  }

  expect read.curves.size == 2

  (open, closed) = (read.curves[0], read.curves[1])
  expect open.shape == Shape {
    start: point(10.0, 20.0),
    pieces: [:line(point(-30.0, 40.25)), :cubic(point(1.0, 2.0), point(3.0, 4.0), point(5.0, 6.0))],
    is_closed: false,
  }

  expect open.sides.0.map(stop => stop.position) == [10_000_000, 10_000_000, 99_500_000]
  expect open.sides.0.map(stop => stop.value)
    == [[255, 0, 0, 255], [0, 255, 0, 255], [0, 0, 255, 255]]
  expect open.sides.1.map(stop => stop.position) == [0, 100_000_000]
  expect open.sides.1.map(stop => stop.value) == [[0x12, 0x34, 0x56, 255], [255, 255, 255, 255]]
  expect open.softness.map(stop => stop.value) == [0]

  expect closed.shape.is_closed
  expect closed.sides.0[0].value == [0, 0, 0, 255]
    and closed.sides.1[0].value == [255, 255, 255, 255]
  expect closed.softness.map(stop => (stop.position, stop.value))
    == [(0, 0), (50_000_000, 1_500_000), (100_000_000, 3_000_000)]
}

test "a layer has the curves up to the next one, wherever the tank stands" {
  stroke = "curve M 0 0 L 1 1 left #000 right #000"
  read = parse("""
    canvas 9 9 {stroke}
    layer a-1 opacity 0 candy {stroke} tank M 0 0 L 1 1 Z {stroke}
    layer A-1
    layer soft candy
      opacity 37.5 {stroke}
    """)
  expect read.curves.size == 1 and read.tank is not none
  expect read.layers.map(layer => (layer.name, layer.opacity, layer.is_candy, layer.curves.size))
    == [("a-1", 0, true, 2), ("A-1", 100_000_000, false, 0), ("soft", 37_500_000, true, 1)]
}

test "`within` names any earlier layer, in any order with `opacity` and `candy`" {
  heading = each(
    "within b opacity 5 candy",
    "within b candy opacity 5",
    "opacity 5 within b candy",
    "candy within\nb opacity 5",
    "opacity 5 candy within b",
    "candy opacity 5 within b",
  )
  read = parse("canvas 9 9 layer a layer b layer c within a layer d {heading} layer e within b")
  expect read.layers.map(layer => layer.within) == [none, none, 0, 1, 1]
  expect read.layers[3].opacity == 5_000_000 and read.layers[3].is_candy
}

test "a layer can be called `within`" {
  expect parse("canvas 9 9 layer a layer within layer b within within").layers[2].within == 1
  expect parse("canvas 9 9 layer a layer within within a").layers[1].within == 0
}

test "a colour can have an opacity, and one with none is clear" {
  read = parse(
    "canvas 9 9 layer a curve M 0 0 L 1 1 left clear #f808 #12345678 #fff0 #12345600 clear right #000"
  )
  expect read.layers[0].curves[0].sides.0.map(stop => stop.value)
    == [clear, [255, 0x88, 0, 0x88], [0x12, 0x34, 0x56, 0x78], clear, clear, clear]
}

fn complaint(text: Str) -> Text {
  _ = parse(text) catch e { return "{e.line}: {e.message}" }
  "none"
}

// What's wrong with a drawing that has these lines after its canvas.
fn complaint_after_canvas(text: Str) -> Text { complaint("canvas 10 10\n{text}") }

// The same after the path of an open curve.
fn complaint_after_path(text: Str) -> Text { complaint_after_canvas("curve M 0 0 L 1 1\n{text}") }

test "a mistake in the canvas is reported with its line" {
  expect complaint("")
    == "1: expected `canvas WIDTH HEIGHT` to begin the drawing, but found the end of the file"
  size = each("0.5", "-1", "1000001", "nan", "inf", "wide")
  expect complaint("\ncanvas 1 {size}")
    == "2: expected a size from 1 to 1000000, but found `{size}`"
}

test "a mistake in a path is reported with its line" {
  for (text, message) in [
    ("blob", "2: expected `layer`, `curve` or `tank`, but found `blob`"),
    ("curve L 1 1", "2: expected `M X Y` to begin the path, but found `L`"),
    ("curve M 1 1 Z", "2: expected `L` or `C`, but found `Z`"),
    ("curve M 1 1\nC 1 2 3", "3: expected a coordinate, but found the end of the file"),
    ("curve M 1e300 1", "2: expected a coordinate, but found `1e300`"),
    ("curve M 110.1 1", "2: a point is more than 10 canvases outside the canvas"),
    ("tank M -100 110 L 1 1", "2: the tank outline has to end with Z"),
    ("tank M 0 0 L 1 1 Z\ntank", "3: there's already a tank outline"),
    (
      "curve M 0 0 L 1 1 Z\nleft #000",
      "3: expected `inside` and `outside` colours for a closed curve, but found `left`",
    ),
  ] {
    expect complaint_after_canvas(text) == message
  }
}

test "a mistake in a curve's colours or softness is reported with its line" {
  for (text, message) in [
    ("left #000\ncurve", "2: expected `left` and `right` colours for an open curve"),
    ("left #000\nlayer a", "2: expected `left` and `right` colours for an open curve"),
    (
      "left #000 left #111",
      "3: expected `left` and `right` colours for an open curve, but found `left`",
    ),
    ("left red", "3: expected a colour such as #ff8800, but found `red`"),
    ("left #000 #12345", "3: expected a colour such as #ff8800, but found `#12345`"),
    ("left #1234567", "3: expected a colour such as #ff8800, but found `#1234567`"),
    ("left #123456789", "3: expected a colour such as #ff8800, but found `#123456789`"),
    ("left #000@101", "3: expected a position from 0 to 100 after the @, but found `#000@101`"),
    ("left #000@9 #111@8", "3: expected positions in rising order, but found `#111@8`"),
    ("left #000@9 #111", "3: expected a position on every stop or on none, but found `#111`"),
    ("left #000 #111@9", "3: expected a position on every stop or on none, but found `#111@9`"),
    ("soft 1 -1", "3: expected a softness from 0 to the canvas's longer side, but found `-1`"),
    ("soft 10.1", "3: expected a softness from 0 to the canvas's longer side, but found `10.1`"),
  ] {
    expect complaint_after_path(text) == message
  }
}

test "a colour in the base that isn't opaque is reported with its line" {
  stop = each("clear", "#fff0", "#000e", "#000000fe")
  expect complaint_after_path("left #123f #123456ff\n{stop}\n#000 right #000")
    == "4: expected an opaque colour in the base, but found `{stop}`"
}

test "a mistake in a layer's heading is reported with its line" {
  for (text, message) in [
    ("layer a\nlayer b\nlayer a", "4: expected a name that no other layer has, but found `a`"),
    ("layer a\nopacity 100.1", "3: expected an opacity from 0 to 100, but found `100.1`"),
    ("layer a opacity -1", "2: expected an opacity from 0 to 100, but found `-1`"),
    ("layer a opacity candy", "2: expected an opacity from 0 to 100, but found `candy`"),
    ("layer a candy\ncandy", "3: expected `layer`, `curve` or `tank`, but found `candy`"),
    (
      "layer a opacity 9 candy opacity 9",
      "2: expected `layer`, `curve` or `tank`, but found `opacity`",
    ),
    ("tank M 0 0 L 1 1 Z\nlayer a\ntank", "4: there's already a tank outline"),
  ] {
    expect complaint_after_canvas(text) == message
  }
}

test "`within` takes nothing but the name of an earlier layer" {
  word = each("base", "tips", "later", "Flame", "flames", "candy", "opacity", "within", "tank", "0")
  expect complaint_after_canvas("layer flame\nlayer tips within {word}\nlayer later")
    == "3: expected the name of an earlier layer after `within`, but found `{word}`"
}

test "`within` comes once, in a layer's heading, and names no layer that's itself within one" {
  unnamed = "expected the name of an earlier layer after `within`, but found"
  stray = "expected `layer`, `curve` or `tank`, but found `within`"
  for (text, message) in [
    ("layer b within", "3: {unnamed} the end of the file"),
    ("layer b within\nlayer c", "4: {unnamed} `layer`"),
    ("layer b within a candy within a", "3: {stray}"),
    ("layer b curve M 0 0 L 1 1 left #000 right #000\nwithin a", "4: {stray}"),
    (
      "layer b within a\nlayer c within b",
      "4: expected a layer that isn't itself within one, but found `b`",
    ),
  ] {
    expect complaint_after_canvas("layer a\n{text}") == message
  }
}

test "a layer's name is a letter and then letters, digits and hyphens" {
  name = each("", "2nd", "-a", "a_b", "a.b", "é", "aé", "#fff")
  expect complaint_after_canvas("layer {name}")
    .starts_with("2: expected a name for the layer, of a letter and then")
}

test "a layer's name can't be a keyword" {
  name = each("base", "candy", "curve", "layer", "opacity", "tank")
  expect complaint_after_canvas("layer {name}")
    == "2: expected a name for the layer that isn't a keyword, but found `{name}`"
}

test "a damaged drawing is read, or refused with one of its lines" (position: u16, new_byte: u8?) {
  var bytes = copy every_feature.bytes
  index = Int(position) % bytes.size
  if new_byte is some(byte) { bytes[index] = byte } else { bytes.truncate(index) }
  _ = parse(bytes) catch e {
    breaks = bytes.replace("\r\n", "\n").count(byte => byte is '\n' | '\r')
    expect 1 <= e.line <= 1 + breaks
    return
  }
}

test "a comment ends at a carriage return" {
  expect parse("canvas 8 2\r// The edge.\rcurve M 4 0 L 4 2 left #f00 right #00f\r").curves.size
    == 1
}

test "line endings change neither a drawing nor the line of its mistake" (position: u16) {
  cut_short = every_feature.first_bytes(Int(position) % every_feature.size)
  for ending in ["\r\n", "\r"] {
    expect parse(every_feature.replace("\n", ending)) == parse(every_feature)
    expect complaint(cut_short.replace("\n", ending)) == complaint(cut_short)
  }
}
