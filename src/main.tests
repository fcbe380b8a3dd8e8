// The command line, tried by running the real main on a simulated machine. The tests in command/
// run it in the same way, for the safety of files and for what each kind of drawing looks like.
import server/scenarios { CommandResult, read_file, read_file_bytes, run_command, write_file }
import ./decoding
import ./png { Image }

// A fade from black at the left edge to a red of 70 at the right.
pub const fade = """
  canvas 8 2
  curve M 0 0 L 0 2 left #000 right #fff
  curve M 8 0 L 8 2 left #fff right #460000
  """

pub fn with_tool(scene: fn()) {
  scenarios.run(main, autostart: false, files: [("fade", fade)], scene)
}

pub fn image_at(path: Str) -> Image {
  decoding.read_png(read_file_bytes(path) else panic("no image"))
}

pub fn refusal(exit_code: u8, message: Str) -> CommandResult {
  CommandResult { exit_code, stderr: "airbrush: {message}\n" }
}

test "render fills in between the curves" with scenarios {
  with_tool(() => {
    expect run_command("render fade -o out.png") == CommandResult {}
    row = List.filled_by(8, x => u8(10 * x)).flat_map(red => [red, 0, 0, 255])
    expect image_at("out.png") == Image { width: 8, height: 2, bytes: row + row }
  })
}

test "render takes a size, and a drawing from standard input" with scenarios {
  with_tool(() => {
    expect run_command("render - -o out.png --width 71", input: fade) == CommandResult {}
    image = image_at("out.png")
    expect (image.width, image.height) == (71, 18)
    for at, pixel in image.bytes.chunks(4).list() { expect pixel == [u8(at % 71), 0, 0, 255] }
  })
}

test "edges are antialiased and softened, unless --no-blur is given" with scenarios {
  with_tool(() => {
    for (soft, options, expected) in [
      (0, "", [0, 0, 0, 50, 200, 200, 200, 200]),
      (1, "", [1, 8, 34, 84, 143, 183, 198, 200]),
      (1, "--no-blur", [0, 0, 0, 0, 200, 200, 200, 200]),
    ] {
      edge = "canvas 8 1 curve M 3.75 0 L 3.75 1 left #c80000 right #000 soft {soft}"
      expect run_command("render - -o out.png {options}", input: edge) == CommandResult {}
      expect image_at("out.png").bytes.chunks(4).map(pixel => Int(pixel[0])) == expected
    }
  })
}

test "the picture is trimmed to the tank" with scenarios {
  with_tool(() => {
    expect run_command("render - -o out.png", input: "{fade} tank M 2 0 L 8 0 L 8 1 L 2 1 Z")
      == CommandResult {}
    kept = List.filled_by(6, x => u8(20 + 10 * x)).flat_map(red => [red, 0, 0, 255])
    expect image_at("out.png").bytes == List.filled(8, u8(0)) + kept + List.filled(32, u8(0))
  })
}

test "--no-blur leaves the tank's edge antialiased, and its help says so" with scenarios {
  with_tool(() => {
    tank = "canvas 3 1 tank M 0 0 L 1.5 0 L 1.5 1 L 0 1 Z"
    expect run_command("render - -o out.png --no-blur", input: tank) == CommandResult {}
    expect image_at("out.png").bytes.chunks(4).map(pixel => Int(pixel[3])) == [255, 128, 0]
    help = run_command("render --help").stdout
    expect help.contains("The tank's edge is still antialiased") and not help.contains("every edge")
  })
}

test "a canvas with no curves is grey" with scenarios {
  with_tool(() => {
    expect run_command("render - -o out.png", input: "canvas 1 1") == CommandResult {}
    expect image_at("out.png").bytes == [128, 128, 128, 255]
  })
}

test "preview saves a thumbnail, or shows a smaller one" with scenarios {
  with_tool(() => {
    expect run_command("preview fade -o out.png") == CommandResult {}
    image = image_at("out.png")
    expect (image.width, image.height, image.pixel(200, 50)[0]) == (400, 100, 35)

    lines = run_command("preview fade").stdout.lines().map(line => line.count("▀"))
    expect lines == List.filled(10, 80)
    expect run_command("preview fade --size 1").stdout == "\u{1b}[0;38;2;35;0;0m▀\u{1b}[0m\n"
  })
}

test "a tall preview has its size as its height, and shows where the tank isn't" with scenarios {
  with_tool(() => {
    tank = "tank M 0,0 L 200,0 L 200,400 L 100,400 L 100,100 L 300,100 L 300,500 L 0,500 Z"
    grey = "128;128;128"
    (both, upper, lower) = ("^[38;2;{grey};48;2;{grey}m▀", "^[0;38;2;{grey}m▀", "^[0;38;2;{grey}m▄")
    shown = run_command("preview - --size 5", input: "canvas 300 500 {tank}")
    expect (shown.exit_code, shown.stderr) == (0, "")
    expect shown.stdout.replace("\u{1b}", "^")
      == "{both}{upper}{lower}^[0m\n{both}^[0m {both}^[0m\n{upper.repeat(3)}^[0m\n"
  })
}

test "mirror prints the other flank, or saves it" with scenarios {
  with_tool(() => {
    write_file("near", "canvas 9 9 curve M 1 2 L 3.5 4 left #111 right #222")
    far = "canvas 9 9\n\ncurve M 8,2 L 5.5,4\n  left #222222\n  right #111111\n"
    expect run_command("mirror near") == CommandResult { stdout: far }
    expect run_command("mirror near -o far") == CommandResult {}
    expect read_file("far") == far
  })
}

test "a layer can't be within a later one, or one that's within another" with scenarios {
  with_tool(() => {
    start = "canvas 400 200\nlayer flame\nlayer tips within flame\n"
    write_file("art", "{start}layer shade within logo\nlayer logo\n")
    expect run_command("preview art --size 4")
      == refusal(1, "art:4: expected the name of an earlier layer after `within`, but found `logo`")

    write_file("art", "{start}\nlayer sparks within tips\n")
    expect run_command("mirror art")
      == refusal(1, "art:5: expected a layer that isn't itself within one, but found `tips`")
  })
}

test "the base can't be see-through" with scenarios {
  with_tool(() => {
    write_file(
      "art",
      """
        canvas 400 200
        curve M 100,50 L 200,50 L 200,150 L 100,150 Z
          inside #f00
          outside clear
        layer flame
        """,
    )
    expect run_command("preview art")
      == refusal(1, "art:4: expected an opaque colour in the base, but found `clear`")
  })
}

test "a sample can be rendered" with scenarios {
  with_tool(() => {
    options = "--style {each("flames", "chrome")} --seed 7"
    expect run_command("sample {options} -o art") == CommandResult {}
    expect run_command("sample {options}").stdout == read_file("art")
    expect run_command("render art -o out.png --width 60") == CommandResult {}
    pixels = image_at("out.png").bytes.chunks(4).list()
    expect (pixels[0][3], pixels[15 * 60 + 30][3]) == (0, 255)
  })
}

test "each kind of trouble has its message and its exit code, and writes nothing" with scenarios {
  with_tool(() => {
    write_file("bad", "canvas 1 1\nblob")
    expect run_command("render bad -o out.png")
      == refusal(1, "bad:2: expected `layer`, `curve` or `tank`, but found `blob`")
    expect run_command("render x -o out.png") == refusal(2, `"x": no such file or folder`)
    expect run_command("render - -o out.png", input: "canvas 65537 1")
      == refusal(2, "a side would be over 65536 pixels, so give a smaller --width or --height")
    expect run_command("render - -o out.png --width 700", input: "canvas 1 100")
      == refusal(2, "a side would be over 65536 pixels, so give a smaller --width or --height")
    expect run_command("render fade -o out.png --width 0").exit_code == 2
    expect run_command("render fade -o no/out.png")
      == refusal(3, `"no/out.png": no such file or folder`)
    expect read_file_bytes("out.png") is none
  })
}

test "a picture of over 250 million pixels is refused, and nothing is written" with scenarios {
  with_tool(() => {
    write_file("square", "canvas 20000 20000")
    for (command, size) in [
      ("render fade --width 65536 --height 65536", "65536 by 65536"),
      ("render fade --width 40000", "40000 by 10000"),
      ("render fade --height 20000", "80000 by 20000"),
      ("render square", "20000 by 20000"),
      ("preview square --size 15812", "15812 by 15812"),
    ] {
      refused = run_command("{command} -o out.png")
      expect (refused.exit_code, refused.stdout) == (2, "")
      expect refused.stderr.contains(size) and refused.stderr.contains("250 million")
      expect read_file_bytes("out.png") is none
    }

    expect run_command("preview square --size 65536") == refusal(
      2,
      "a picture of 65536 by 65536 would be over 250 million pixels, so give a smaller --size",
    )
  })
}
