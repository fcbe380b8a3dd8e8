// Reads back what `preview` shows in a terminal.
import server/scenarios { run_command, write_file }

// What `preview` shows of a drawing on a canvas of 400 by 200, with ^ for each escape.
pub fn previewed(curves: Str, size: Int, options: Str = "") -> Text {
  write_file("art", "canvas 400 200\n{curves}")
  shown = run_command("preview art --size {size} {options}")
  expect (shown.exit_code, shown.stderr) == (0, "")
  shown.stdout.replace("\u{1b}", "^")
}

// A line of a preview, from each character's upper and lower colours.
pub fn shown_as(pairs: [(Str, Str)]) -> Text {
  pairs.map(((upper, lower)) => "^[38;2;{upper};48;2;{lower}m▀").join("") + "^[0m\n"
}

pub fn shown_as_stripes(colours: [Str]) -> Text {
  shown_as(colours.map(colour => (colour, colour)))
}
