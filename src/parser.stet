// Reads a drawing's text, which README.md describes.
import ./drawing {
  Canvas, Colour, Curve, Drawing, Extent, Layer, Opacity, Piece, Point, Position, Ramp, Shape, Stop,
  clear, even_ramp, full_opacity, hard_edge, opaque, unit,
}

pub data Mistake { line: Int, message: Text }

type Word { text: Str, line: Int }

// Line breaks only separate words, so a long path can take several lines.
type Parser { words: List<Word>, next: Size = 0 }

const separators = ascii_set(" \t,")
const number_starts = ascii_set("0123456789+-.")
const reserved_names: List<Text> = ["base", "candy", "curve", "layer", "opacity", "tank"]

pub fn parse(bytes: [u8]) -> Drawing {
  text = text_of(bytes)
  var parser = Parser { words: words_of(text) }
  parser.drawing()
}

// There's none in text that has only comments and blank lines.
pub fn first_word(bytes: [u8]) -> Text? {
  text = text_of(bytes)
  (try words_of(text).first()).text
}

// Comments can be in any encoding, and other stray bytes are reported where they stand. A line can
// end in LF, CR LF or CR.
fn text_of(bytes: [u8]) -> Text { bytes.utf8_lossy().replace("\r\n", "\n").replace("\r", "\n") }

fn words_of(text: Str) -> List<Word> {
  var words = List<Word>()
  for index, line in text.lines() {
    for word in line.cut_text("//").0.split_in(separators) {
      if not word.is_empty() { words.push(Word { text: word, line: index + 1 }) }
    }
  }

  words
}

fn Parser.drawing(edit self) -> Drawing {
  if not @eat("canvas") { fail @expected("`canvas WIDTH HEIGHT` to begin the drawing") }
  canvas = Canvas { width: @extent(), height: @extent() }
  var drawing = Drawing { canvas, tank: none, curves: [] }, indexes = Map<Text, Size>()
  while @next < @words.size {
    line = @line()
    if @eat("curve") {
      curve = @curve(canvas, line, in_base: drawing.layers.is_empty())
      if edit drawing.layers.last() is some(layer) {
        layer.curves.push(curve)
      } else {
        drawing.curves.push(curve)
      }
    } else if @eat("layer") {
      layer = @layer(drawing.layers, indexes)
      indexes[layer.name] = drawing.layers.size
      drawing.layers.push(layer)
    } else if @eat("tank") {
      if drawing.tank is not none {
        fail Mistake { line, message: "there's already a tank outline" }
      }

      outline = @shape(canvas)
      if not outline.is_closed {
        fail Mistake { line, message: "the tank outline has to end with Z" }
      }

      drawing.tank = outline
    } else {
      fail @expected("`layer`, `curve` or `tank`")
    }
  }

  drawing
}

// Reads a layer's heading. `indexes` finds each of the `earlier` layers by its name.
fn Parser.layer(edit self, earlier: [Layer], indexes: Map<Text, Size>) -> Layer {
  name = @name(indexes)
  var opacity: Opacity? = none, is_candy = false, within: Size? = none
  loop {
    if opacity is none and @eat("opacity") {
      opacity = @opacity()
    } else if not is_candy and @eat("candy") {
      is_candy = true
    } else if within is none and @eat("within") {
      within = @tape(earlier, indexes)
    } else {
      return Layer { name, opacity: opacity else full_opacity, is_candy, within, curves: [] }
    }
  }
}

fn Parser.name(edit self, indexes: Map<Text, Size>) -> Text {
  name: Text = @peek()
  if not is_name(name) {
    fail @expected("a name for the layer, of a letter and then any letters, digits and hyphens")
  }

  if reserved_names.has(name) { fail @expected("a name for the layer that isn't a keyword") }
  if indexes.has(name) { fail @expected("a name that no other layer has") }
  @next += 1
  name
}

fn is_name(word: [u8]) -> Bool {
  word.first() is some(initial)
    and initial.is_letter()
    and word.all(byte => byte.is_letter() or byte.is_digit() or byte == '-')
}

fn Parser.tape(edit self, earlier: [Layer], indexes: Map<Text, Size>) -> Size {
  index = indexes.get(@peek()) else fail @expected("the name of an earlier layer after `within`")
  if earlier[index].within is not none { fail @expected("a layer that isn't itself within one") }
  @next += 1
  index
}

fn Parser.opacity(edit self) -> Opacity {
  value = opacity(@peek()) else fail @expected("an opacity from 0 to 100")
  @next += 1
  value
}

fn Parser.curve(edit self, canvas: Canvas, line: Int, in_base: Bool) -> Curve {
  shape = @shape(canvas)
  (first_name, second_name) = shape.side_names()
  var first: Ramp<Colour>? = none, second: Ramp<Colour>? = none, softness: Ramp<Int>? = none
  loop {
    if first is none and @eat(first_name) {
      first = @colours(in_base)
    } else if second is none and @eat(second_name) {
      second = @colours(in_base)
    } else if softness is none and @eat("soft") {
      softness = @softness(canvas)
    } else {
      break
    }
  }

  if first is some(one) and second is some(other) {
    return Curve { shape, sides: (one, other), softness: softness else hard_edge() }
  }

  kind = if shape.is_closed { "a closed" } else { "an open" }
  needs = "`{first_name}` and `{second_name}` colours for {kind} curve"
  if @peek() is "" | "curve" | "layer" | "tank" {
    fail Mistake { line, message: "expected {needs}" }
  }

  fail @expected(needs)
}

fn Parser.shape(edit self, canvas: Canvas) -> Shape {
  if not @eat("M") { fail @expected("`M X Y` to begin the path") }
  start = @point(canvas)
  var pieces = List<Piece>()
  loop {
    if @eat("L") {
      pieces.push(:line(@point(canvas)))
    } else if @eat("C") {
      pieces.push(:cubic(@point(canvas), @point(canvas), @point(canvas)))
    } else if pieces.is_empty() {
      fail @expected("`L` or `C`")
    } else {
      return Shape { start, pieces, is_closed: @eat("Z") }
    }
  }
}

fn Parser.point(edit self, canvas: Canvas) -> Point {
  line = @line()
  point = Point { x: @coordinate(), y: @coordinate() }
  if not canvas.reaches(point) {
    fail Mistake {
      line,
      message: "a point is more than {drawing.overhang} canvases outside the canvas",
    }
  }

  point
}

fn Parser.coordinate(edit self) -> Int {
  value = number(@peek()) else fail @expected("a coordinate")
  @next += 1
  value
}

fn Parser.extent(edit self) -> Extent {
  value = extent(@peek()) else fail @expected("a size from 1 to 1000000")
  @next += 1
  value
}

fn Parser.colours(edit self, in_base: Bool) -> Ramp<Colour> {
  start = @next
  colours = @ramp(
    "a colour such as #ff8800",
    text => text.starts_with("#") or text == "clear",
    text => colour(text),
  )
  if in_base and colours.find_where(stop => stop.value[3] != opaque) is some(index) {
    // `expected` quotes the next word and gives its line, so go back to the stop that's at fault.
    // Each stop is one word.
    @next = start + index
    fail @expected("an opaque colour in the base")
  }

  colours
}

fn Parser.softness(edit self, canvas: Canvas) -> Ramp<Int> {
  @ramp(
    "a softness from 0 to the canvas's longer side",
    text => starts_as_a_number(text),
    text => {
      length = try number(text)
      if 0 <= length <= canvas.longer_side() { length } else { none }
    },
  )
}

// Reads VALUE or VALUE@PERCENT for as long as the words look like values.
fn Parser.ramp<T: Plain>(
  edit self,
  wanted: Str,
  looks_like_value: fn(Str) -> Bool,
  value_of: fn(Str) -> T?,
) -> Ramp<T> {
  var values = List<T>(), positions = List<Position>()
  while values.is_empty() or looks_like_value(@peek().cut('@').0) {
    (text, percent) = @peek().cut('@')
    values.push(value_of(text) else fail @expected(wanted))
    if percent is some(digits) {
      position = percentage(digits) else fail @expected("a position from 0 to 100 after the @")
      if position < (positions.last() else 0) { fail @expected("positions in rising order") }
      positions.push(position)
    }

    if 0 < positions.size < values.size { fail @expected("a position on every stop or on none") }
    @next += 1
  }

  if positions.is_empty() { return even_ramp(values) }
  List.filled_by(values.size, i => Stop { position: positions[i], value: values[i] })
}

fn starts_as_a_number(text: Str) -> Bool {
  text.get(0) is some(initial) and number_starts.has(initial)
}

// Rounds to the nearest millionth.
fn number(text: Str) -> Int? { ((try text.to_float()) * F64(unit)).round().to_int() }

fn extent(text: Str) -> Extent? { Extent.of(try number(text)) }

fn percentage(text: Str) -> Position? { Position.of(try number(text)) }

fn opacity(text: Str) -> Opacity? { Opacity.of(try number(text)) }

fn colour(text: Str) -> Colour? {
  if text == "clear" { return clear }
  digits = try text.strip_prefix("#")
  value = try digits.parse_digits(16)
  channels: Colour = match digits.size {
    3 => doubled_digits((value << 4) | 0xf)
    4 => doubled_digits(value)
    6 => u32((value << 8) | 0xff).be_bytes()
    8 => u32(value).be_bytes()
    else => return none
  }

  if channels[3] == 0 { clear } else { channels }
}

fn doubled_digits(rgba: Int) -> Colour {
  var channels = clear
  for k in 0..4 { channels[k] = u8(17 * ((rgba >> (12 - 4 * k)) & 15)) }
  channels
}

// The next word, which is empty at the end of the file.
fn Parser.peek(self) -> Str { @words.get(@next)?.text else "" }

// The line of the next word, or at the end of the file, of the last.
fn Parser.line(self) -> Int { (@words.get(@next) else @words.last())?.line else 1 }

fn Parser.eat(edit self, keyword: Str) -> Bool {
  if @peek() != keyword { return false }
  @next += 1
  true
}

fn Parser.expected(self, wanted: Str) -> Mistake {
  found = if @next < @words.size { "`{@peek().first_bytes(40)}`" } else { "the end of the file" }
  Mistake { line: @line(), message: "expected {wanted}, but found {found}" }
}
