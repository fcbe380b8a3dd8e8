// The command line, and all that the program reads and writes.
import cli
import cores
import io
import system
import ./drawing { Drawing }
import ./filling { Finish }
import ./grid { Side, max_side }
import ./mirror
import ./parser
import ./png
import ./preview
import ./printer
import ./render { Selection }
import ./sample
import ./sizing

// Paints tank artwork by diffusing colour outward from two-sided curves.
data Options { command: Command }

type Command =
  | render(drawing: cli.FileOrDash, Render)  // paint a drawing as a PNG
  // show a drawing in the terminal, or save a thumbnail
  | preview(drawing: cli.FileOrDash, Preview)
  | mirror(drawing: cli.FileOrDash, Mirror)  // turn a drawing to face the other way
  | sample(Sample)                           // invent a drawing

data Render {
  out: cli.FileOrDash,  // where to write the PNG
  width: Side?,         // in pixels
  height: Side?,        // in pixels. Give one side to keep the canvas's proportions
  no_blur: Bool,        // leave the curves hard. The tank's edge is still antialiased
  only: Text?,          // paint just this layer, or `base`, over nothing
}

data Preview {
  out: cli.File?,  // where to write a PNG, in place of showing the picture
  size: Side?,     // the longer side, in pixels: 80 in a terminal, and 400 in a PNG
  only: Text?,     // paint just this layer, or `base`, over nothing
}

data Mirror {
  out: cli.File?,  // where to write the drawing, in place of standard output
}

data Sample {
  out: cli.File?,  // where to write the drawing, in place of standard output
  style: sample.Style = :flames,
  seed: Int = 1,  // each number gives a different design
}

Options is cli.Cli { command as "COMMAND" }
Render is cli.Cli { out as "-o --out FILE", only as "--only NAME" }
Preview is cli.Cli { out as "-o --out FILE", only as "--only NAME" }
Mirror is cli.Cli { out as "-o --out FILE" }
Sample is cli.Cli { out as "-o --out FILE", style as "--style" }

table Trouble | exit_code: u8 {
  bad_drawing | 1
  bad_request | 2
  output_lost | 3
}

type Failure { trouble: Trouble, message: Text }

fn run(command: Command) {
  match command {
    :render(source, options) => render_file(source, options)
    :preview(source, options) => preview_file(source, options)
    :mirror(source, options) => {
      drawing = load(source, options.out?.path(), :drawing)
      save(options.out?.path(), printer.text_of(mirror.mirrored(drawing)))
    }
    :sample(options) =>
      save(options.out?.path(), printer.text_of(sample.invent(options.style, options.seed)))
  }
}

// Huge pages spare a large render most of its page faults, but would only cost a small one memory.
const min_huge_pixels = 4_000_000

fn render_file(source: cli.FileOrDash, options: Render) {
  drawing = load(source, options.out.path(), :picture)
  selection = selected(drawing, options.only)
  size = sizing.dimensions(drawing.canvas, options.width, options.height) catch e {
    fail too_large(e, "--width or --height")
  }

  if size.width * size.height >= min_huge_pixels { cores.use_huge_pages() }
  finish: Finish = if options.no_blur { :unblurred } else { :blurred }
  save(options.out.path(), png.encode(render.render(drawing, size, finish, selection)))
}

fn preview_file(source: cli.FileOrDash, options: Preview) {
  drawing = load(source, options.out?.path(), :picture)
  selection = selected(drawing, options.only)
  longer_side = options.size else if options.out is none { 80 } else { 400 }
  image = preview.thumbnail(drawing, longer_side, selection) catch e { fail too_large(e, "--size") }
  if options.out is some(file) {
    save(file.path(), png.encode(image))
  } else {
    save(none, preview.for_terminal(image))
  }
}

// The coat that `--only` names, or all of them if it isn't given.
fn selected(drawing: Drawing, only: Text?) -> Selection {
  name = only else return :all
  if name == "base" { return :base }
  layer = drawing.layers.first_where(each => each.name == name)
    else fail Failure { trouble: :bad_request, message: "the drawing has no layer called `{name}`" }
  :layer(layer)
}

fn too_large(size: sizing.TooLarge, options: Str) -> Failure {
  var reasons = List<Text>()
  if max(size.width, size.height) > max_side {
    reasons.push("a side would be over {max_side} pixels")
  }

  if size.width * size.height > sizing.max_pixels {
    limit = "{sizing.max_pixels / 1_000_000} million"
    reasons.push("a picture of {size.width} by {size.height} would be over {limit} pixels")
  }

  Failure {
    trouble: :bad_request,
    message: "{reasons.join(", and ")}, so give a smaller {options}",
  }
}

// What a command writes.
type Product = picture | drawing

fn load(source: cli.FileOrDash, out: Path?, product: Product) -> Drawing {
  bytes = read_unless_output(source.path(), out, product) catch io.Error(e) {
    fail Failure { trouble: :bad_request, message: "{e}" }
  }

  parser.parse(bytes) catch e {
    fail Failure { trouble: :bad_drawing, message: "{source.text()}:{e.line}: {e.message}" }
  }
}

// Refuses a drawing that the output would overwrite, even one that comes by `< FILE` or a pipe.
fn read_unless_output(source: Path?, out: Path?, product: Product) -> List<u8> {
  to = out else return io.reader_or_stdin(source).read_all()
  overwrite = Failure { trouble: :bad_request, message: "the output would overwrite the drawing" }
  if source is some(from) {
    if io.is_same_file(from, to) { fail overwrite }
    if is_file(from) { return io.reader(from).read_all() }
  } else if io.open_stdin() is some(file) {
    if io.stat(to) is some(stat) and stat.is_same_file(file.stat()) { fail overwrite }
    return file.read_all()
  }

  piped = io.reader_or_stdin(source).read_all()
  if may_have_supplied(to, piped, product) {
    fail Failure {
      trouble: :bad_request,
      message: "the output would overwrite a drawing, which may be the one that was piped in",
    }
  }

  piped
}

// A pipe doesn't say where its bytes came from, and they may have been changed on the way. So a
// picture replaces no drawing at all, and a drawing replaces any but the one that was piped in.
fn may_have_supplied(path: Path, piped: [u8], product: Product) -> Bool {
  if not is_file(path) { return false }
  file = io.open(path) catch io.Error { reason: :denied, .. } { return false }
  match product {
    :picture => begins_as_a_drawing(file.reader())
    :drawing => file.size() == piped.size and file.read_all() == piped
  }
}

// Whether a file is meant as a drawing, even if it has a mistake. Its comments can be of any
// length.
fn begins_as_a_drawing(take reader: io.Reader) -> Bool {
  while reader.read_line() is some(line) {
    if parser.first_word(line) is some(word) { return word == "canvas" }
  }

  false
}

fn is_file(path: Path) -> Bool { io.stat(path) is some(stat) and stat.kind is :file }

// A file is written whole or not at all. With no path, this writes to standard output.
fn save(out: Path?, bytes: [u8]) {
  io.save_or_print(out, add => add(bytes)) catch e {
    fail Failure { trouble: :output_lost, message: "{e}" }
  }
}

fn main() -> u8 {
  options = cli.read<Options>("airbrush") catch e { return cli.report(e) }
  run(options.command) catch failure {
    return io.report(failure.trouble.exit_code, "airbrush: {system.unquoted_line(failure.message)}")
  }

  0
}
