// The command line, tried by running the real main on a simulated machine. The tests in command/
// run it in the same way, for the safety of files and for what each kind of drawing looks like.
import server/scenarios { CommandResult, read_file, read_file_bytes, run_command, write_file }
import ./decoding
import ./png { Image }

// A fade from black at the left edge to a red of 70 at the right.
pub const fade = """
  canvas 8 2
  curve M 0 0 L 0 2 left #000 right #fff
  curve M 8 0 L 8 2 left #fff right #460000
  """

pub fn with_tool(scene: fn()) {
  scenarios.run(main, autostart: false, files: [("fade", fade)], scene)
}

fn image_at(path: Str) -> Image {
  decoding.read_png(read_file_bytes(path) else panic("no image"))
}

pub fn refusal(exit_code: u8, message: Str) -> CommandResult {
  CommandResult { exit_code, stderr: "airbrush: {message}\n" }
}

test "render fills in between the curves" with scenarios {
  with_tool(() => {
    expect run_command("render fade -o out.png") == CommandResult {}
    row = List.filled_by(8, x => u8(10 * x)).flat_map(red => [red, 0, 0, 255])
    expect image_at("out.png") == Image { width: 8, height: 2, bytes: row + row }
  })
}

test "render takes a size, and a drawing from standard input" with scenarios {
  with_tool(() => {
    expect run_command("render - -o out.png --width 71", input: fade) == CommandResult {}
    image = image_at("out.png")
    expect (image.width, image.height) == (71, 18)
    for at, pixel in image.bytes.chunks(4).list() { expect pixel == [u8(at % 71), 0, 0, 255] }
  })
}

test "edges are antialiased and softened, unless --no-blur is given" with scenarios {
  with_tool(() => {
    for (soft, options, expected) in [
      (0, "", [0, 0, 0, 50, 200, 200, 200, 200]),
      (1, "", [1, 8, 34, 84, 143, 183, 198, 200]),
      (1, "--no-blur", [0, 0, 0, 0, 200, 200, 200, 200]),
    ] {
      edge = "canvas 8 1 curve M 3.75 0 L 3.75 1 left #c80000 right #000 soft {soft}"
      expect run_command("render - -o out.png {options}", input: edge) == CommandResult {}
      expect image_at("out.png").bytes.chunks(4).map(pixel => Int(pixel[0])) == expected
    }
  })
}

test "the picture is trimmed to the tank" with scenarios {
  with_tool(() => {
    expect run_command("render - -o out.png", input: "{fade} tank M 2 0 L 8 0 L 8 1 L 2 1 Z")
      == CommandResult {}
    kept = List.filled_by(6, x => u8(20 + 10 * x)).flat_map(red => [red, 0, 0, 255])
    expect image_at("out.png").bytes == List.filled(8, u8(0)) + kept + List.filled(32, u8(0))
  })
}

test "--no-blur leaves the tank's edge antialiased, and its help says so" with scenarios {
  with_tool(() => {
    tank = "canvas 3 1 tank M 0 0 L 1.5 0 L 1.5 1 L 0 1 Z"
    expect run_command("render - -o out.png --no-blur", input: tank) == CommandResult {}
    expect image_at("out.png").bytes.chunks(4).map(pixel => Int(pixel[3])) == [255, 128, 0]
    help = run_command("render --help").stdout
    expect help.contains("The tank's edge is still antialiased") and not help.contains("every edge")
  })
}

test "a canvas with no curves is grey" with scenarios {
  with_tool(() => {
    expect run_command("render - -o out.png", input: "canvas 1 1") == CommandResult {}
    expect image_at("out.png").bytes == [128, 128, 128, 255]
  })
}

test "preview saves a thumbnail, or shows a smaller one" with scenarios {
  with_tool(() => {
    expect run_command("preview fade -o out.png") == CommandResult {}
    image = image_at("out.png")
    expect (image.width, image.height, image.pixel(200, 50)[0]) == (400, 100, 35)

    lines = run_command("preview fade").stdout.lines().map(line => line.count("▀"))
    expect lines == List.filled(10, 80)
    expect run_command("preview fade --size 1").stdout == "\u{1b}[0;38;2;35;0;0m▀\u{1b}[0m\n"
  })
}

// What `preview` shows of a drawing on a canvas of 400 by 200, with ^ for each escape.
fn previewed(curves: Str, size: Int, options: Str = "") -> Text {
  write_file("art", "canvas 400 200\n{curves}")
  shown = run_command("preview art --size {size} {options}")
  expect (shown.exit_code, shown.stderr) == (0, "")
  shown.stdout.replace("\u{1b}", "^")
}

test "a cubic keeps its shape when a stroke ends on its chord" with scenarios {
  with_tool(() => {
    curves = """
      tank M 88.889,40 L 133.333,40 L 133.333,80 L 88.889,80 Z
      curve M 20,20 C 150,0 350,20 380,140 L 20,180 Z inside #f00 outside #0f0
      curve M 110,50 L 100,120 left #f00 right #f00
      """
    clear = "^[0m "
    expect previewed(curves, 9)
      == "{clear.repeat(2)}^[0;38;2;255;0;0m▄{clear.repeat(6)}^[0m\n"
        + "{clear.repeat(9)}^[0m\n".repeat(2)
  })
}

test "a stroke along half of an arch paints nothing" with scenarios {
  with_tool(() => {
    curves = """
      curve M 40,180 C 40,-20 360,-20 360,180 Z inside #00f outside #00f
      curve M 40,180 C 40,80 120,30 200,30 left #f00 right #f00
      """
    expect previewed(curves, 3) == "^[38;2;0;0;255;48;2;0;0;255m▀".repeat(3) + "^[0m\n"
  })
}

test "a highlight that's fitted inside an arch doesn't paint outside it" with scenarios {
  with_tool(() => {
    curves = """
      tank M 0,0 L 50,0 L 50,50 L 0,50 Z
      curve M 40,180 C 40,-20 360,-20 360,180 Z inside #000 outside #00f
      curve M 200,30 C 160,30 120,42.5 90,67.5 L 200,150 Z inside #f00 outside #000
      """
    clear = "^[0m "
    expect previewed(curves, 8)
      == "^[0;38;2;0;0;255m▀{clear.repeat(7)}^[0m\n{clear.repeat(8)}^[0m\n"
  })
}

test "a background that's drawn around the canvas colours it" with scenarios {
  with_tool(() => {
    around = "curve M -20,-20 L 420,-20 L 420,220 L -20,220 Z inside #f00 outside #00f"
    expect previewed(around, 2) == "^[0;38;2;255;0;0m▀".repeat(2) + "^[0m\n"
  })
}

test "only the nearest closed curve around it does, with its colours straight outward"
    with scenarios {
  with_tool(() => {
    curves = """
      curve M -300,-300 L 700,-300 L 700,500 L -300,500 Z inside #00f outside #000
      curve M -100,-100 L 500,-100 L 500,300 L -100,300 Z
        inside #fff@0 #f00@4 #f00@96 #fff@100 outside #00f
      curve M -60,50 L -20,50 L -20,150 L -60,150 Z inside #0f0 outside #0f0
      curve M 100,-30 L 300,-30 left #ff0 right #ff0
      """
    expect previewed(curves, 4) == "^[38;2;255;0;0;48;2;255;0;0m▀".repeat(4) + "^[0m\n"
  })
}

// A line of a preview, from each character's upper and lower colours.
fn shown_as(pairs: [(Str, Str)]) -> Text {
  pairs.map(((upper, lower)) => "^[38;2;{upper};48;2;{lower}m▀").join("") + "^[0m\n"
}

fn shown_as_stripes(colours: [Str]) -> Text { shown_as(colours.map(colour => (colour, colour))) }

test "a badge leaves the shading around it alone" with scenarios {
  set_time_limit(120s)
  with_tool(() => {
    curves = """
      curve M 0,0 L 0,200 left #000 right #000
      curve M 400,0 L 400,200 left #f0f0f0 right #f0f0f0
      layer badge
      curve M 100,100 L 200,100 L 200,220 L 100,220 Z inside #f80 outside clear
      layer spare
      """
    expect previewed(curves, 4) == shown_as([
      ("30;30;30", "30;30;30"),
      ("90;90;90", "255;136;0"),
      ("150;150;150", "150;150;150"),
      ("210;210;210", "210;210;210"),
    ])
  })
}

test "see-through layers go on in order" with scenarios {
  set_time_limit(120s)
  with_tool(() => {
    curves = """
      curve M -20,-20 L 420,-20 L 420,220 L -20,220 Z inside #00f outside #00f
      layer ghost opacity 60
      curve M 100,-20 L 300,-20 L 300,220 L 100,220 Z inside #f00 outside clear
      layer mist
      curve M 200,-20 L 420,-20 L 420,220 L 200,220 Z inside #0f03 outside #fff0
      """
    expect previewed(curves, 4)
      == shown_as_stripes(["0;0;255", "153;0;102", "122;51;82", "0;51;204"])
  })
}

test "candy tints what's below it" with scenarios {
  set_time_limit(120s)
  with_tool(() => {
    curves = """
      curve M 200,-20 L 200,220 left #646464 right #c8c8c8
      layer apple candy
      curve M 100,-20 L 420,-20 L 420,100 L 100,100 Z inside #ff3300 outside clear
      curve M 100,100 L 420,100 L 420,220 L 100,220 Z inside #ff330099 outside clear
      """
    expect previewed(curves, 4) == shown_as([
      ("200;200;200", "200;200;200"),
      ("200;40;0", "200;104;80"),
      ("100;20;0", "100;52;40"),
      ("100;20;0", "100;52;40"),
    ])
  })
}

test "a colour fades without darkening" with scenarios {
  set_time_limit(120s)
  with_tool(() => {
    curves = """
      curve M -20,-20 L 420,-20 L 420,220 L -20,220 Z inside #fff0f0 outside #fff0f0
      layer fade
      curve M 0,0 L 0,200 left #f00 right #f00
      curve M 400,0 L 400,200 left #0000ff00 right #0000ff00
      """
    expect previewed(curves, 4)
      == shown_as_stripes(["255;30;30", "255;90;90", "255;150;150", "255;210;210"])
  })
}

test "--only shows one coat over nothing, candy or not" with scenarios {
  set_time_limit(120s)
  with_tool(() => {
    curves = """
      curve M -20,-20 L 420,-20 L 420,220 L -20,220 Z inside #00f outside #00f
      layer flame candy opacity 60
      curve M 100,-20 L 420,-20 L 420,220 L 100,220 Z inside #f80 outside clear
      layer top
      curve M -20,-20 L 420,-20 L 420,220 L -20,220 Z inside #0f0 outside #0f0
      tank M 0,0 L 400,0 L 400,100 L 300,100 L 300,200 L 0,200 Z
      """
    expect previewed(curves, 4, "--only flame")
      == "^[0m " + "^[38;2;255;136;0;48;2;255;136;0m▀".repeat(2) + "^[0;38;2;255;136;0m▀^[0m\n"
  })
}

test "a lone coat has its full colour, and its opacity times its layer's and the tank's"
    with scenarios {
  with_tool(() => {
    write_file(
      "art",
      """
        canvas 4 1
        tank M 0,0 L 2.5,0 L 2.5,1 L 0,1 Z
        curve M 0,0 L 0,1 left #123 right #123
        layer tint opacity 30 candy
        curve M 1,-1 L 1,2 left #ff8800cc right clear
        layer unseen opacity 0.1
        curve M 1,-1 L 1,2 left #fff right #fff
        layer spare
        """,
    )
    nothing = List.filled(16, 0)
    for (name, pixels) in [
      ("base", [17, 34, 51, 255, 17, 34, 51, 255, 17, 34, 51, 128, 0, 0, 0, 0].list()),
      ("tint", [0, 0, 0, 0, 255, 136, 0, 61, 255, 136, 0, 31, 0, 0, 0, 0].list()),
      ("unseen", nothing),
      ("spare", nothing),
    ] {
      expect run_command("render art -o out.png --only {name}") == CommandResult {}
      expect image_at("out.png").bytes.map(byte => Int(byte)) == pixels
    }
  })
}

test "--only refuses a name that no layer has, and writes nothing" with scenarios {
  with_tool(() => {
    write_file(
      "art",
      """
        canvas 400 200
        layer flame
        curve M 100,50 L 200,50 L 200,150 L 100,150 Z inside #f00 outside clear
        """,
    )
    command = each("render art -o coat.png", "preview art -o coat.png", "preview art")
    name = each("flames", "Flame")
    expect run_command("{command} --only {name}")
      == refusal(2, "the drawing has no layer called `{name}`")
    expect read_file_bytes("coat.png") is none
  })
}

test "tips stay within their flame" with scenarios {
  set_time_limit(120s)
  with_tool(() => {
    curves = """
      curve M -20,-20 L 420,-20 L 420,220 L -20,220 Z inside #204060 outside #204060
      layer flame
      curve M 100,-20 L 300,-20 L 300,100 L 100,100 Z inside #f80 outside clear
      layer tips within flame
      curve M 200,-20 L 420,-20 L 420,220 L 200,220 Z inside #f00 outside clear
      """
    blue = "32;64;96"
    expect previewed(curves, 4)
      == shown_as([(blue, blue), ("255;136;0", blue), ("255;0;0", blue), (blue, blue)])
  })
}

test "a tape needn't be seen, and what's within it goes on in its own place" with scenarios {
  set_time_limit(120s)
  with_tool(() => {
    curves = """
      curve M -20,-20 L 420,-20 L 420,220 L -20,220 Z inside #c8c8c8 outside #c8c8c8
      layer tape opacity 0 candy
      curve M 100,-20 L 200,-20 L 200,220 L 100,220 Z inside #0f0 outside clear
      curve M 200,-20 L 300,-20 L 300,220 L 200,220 Z inside #00000099 outside clear
      layer stripe
      curve M -20,100 L 420,100 L 420,220 L -20,220 Z inside #00f outside clear
      layer ghost within tape opacity 50
      curve M -20,-20 L 420,-20 L 420,220 L -20,220 Z inside #ff0000cc outside clear
      """
    expect previewed(curves, 4) == shown_as([
      ("200;200;200", "0;0;255"),
      ("222;120;120", "102;0;153"),
      ("213;152;152", "61;0;194"),
      ("200;200;200", "0;0;255"),
    ])
  })
}

test "several layers can share a tape" with scenarios {
  set_time_limit(120s)
  with_tool(() => {
    curves = """
      curve M -20,-20 L 420,-20 L 420,220 L -20,220 Z inside #dcdcdc outside #dcdcdc
      layer tape opacity 0
      curve M 100,-20 L 420,-20 L 420,220 L 100,220 Z inside #00000099 outside clear
      layer apple candy within tape
      curve M -20,-20 L 420,-20 L 420,100 L -20,100 Z inside #ff0000cc outside clear
      layer lime within tape
      curve M 300,-20 L 420,-20 L 420,220 L 300,220 Z inside #0f0 outside clear
      """
    expect previewed(curves, 4) == shown_as([
      ("220;220;220", "220;220;220"),
      ("220;115;115", "220;220;220"),
      ("220;115;115", "220;220;220"),
      ("88;199;46", "88;241;88"),
    ])
  })
}

test "an empty tape lets nothing through" with scenarios {
  set_time_limit(120s)
  with_tool(() => {
    curves = """
      curve M -20,-20 L 420,-20 L 420,220 L -20,220 Z inside #204060 outside #204060
      layer tape
      layer flood within tape
      curve M -20,-20 L 420,-20 L 420,220 L -20,220 Z inside #fff outside clear
      layer badge
      curve M 300,100 L 420,100 L 420,220 L 300,220 Z inside #f80 outside clear
      """
    blue = "32;64;96"
    expect previewed(curves, 4)
      == shown_as([(blue, blue), (blue, blue), (blue, blue), (blue, "255;136;0")])
  })
}

test "--only shows a coat as it's kept within its tape, without the tape's paint" with scenarios {
  set_time_limit(120s)
  with_tool(() => {
    curves = """
      curve M -20,-20 L 420,-20 L 420,220 L -20,220 Z inside #00f outside #00f
      layer flame opacity 10
      curve M 100,-20 L 420,-20 L 420,100 L 100,100 Z inside #f80 outside clear
      curve M 100,100 L 200,100 L 200,220 L 100,220 Z inside #f806 outside clear
      curve M 200,100 L 420,100 L 420,220 L 200,220 Z inside #f809 outside clear
      layer tips within flame candy
      curve M -20,-20 L 300,-20 L 300,220 L -20,220 Z inside #80f outside clear
      """
    expect previewed(curves, 4, "--only tips")
      == "^[0m ^[0;38;2;136;0;255m▀^[38;2;136;0;255;48;2;136;0;255m▀^[0m ^[0m\n"
  })
}

test "a spike's tip doesn't glow" with scenarios {
  set_time_limit(120s)
  with_tool(() => {
    curves = "curve M 160,200 L 100,30.25 L 40,200 left #fff right #000"
    expect previewed(curves, 4) == shown_as([
      ("22;22;22", "108;108;108"),
      ("22;22;22", "108;108;108"),
      ("0;0;0", "0;0;0"),
      ("0;0;0", "0;0;0"),
    ])
  })
}

test "nor does a lick's cusp" with scenarios {
  set_time_limit(120s)
  with_tool(() => {
    curves =
      "curve M 0,140 C 72,141 184,106 253.25,91.25 C 184,106 141,35 0,60 left #fff right #000"
    expect previewed(curves, 4) == shown_as([
      ("112;112;112", "91;91;91"),
      ("73;73;73", "41;41;41"),
      ("7;7;7", "1;1;1"),
      ("0;0;0", "0;0;0"),
    ])
  })
}

test "nor does the tip of two strokes" with scenarios {
  set_time_limit(120s)
  with_tool(() => {
    curves = """
      curve M 40,200 L 100,40.25 left #000 right #fff
      curve M 100,40.25 L 160,200 left #000 right #fff
      """
    expect previewed(curves, 4) == shown_as([
      ("17;17;17", "105;105;105"),
      ("17;17;17", "105;105;105"),
      ("0;0;0", "0;0;0"),
      ("0;0;0", "0;0;0"),
    ])
  })
}

test "nor does a tape's, which would overspray" with scenarios {
  set_time_limit(120s)
  with_tool(() => {
    curves = """
      curve M -20,-20 L 420,-20 L 420,220 L -20,220 Z inside #000 outside #000
      layer tape opacity 0
      curve M 0,140 C 72,141 184,106 253.25,91.25 left #fff right clear
      curve M 0,60 C 141,35 184,106 253.25,91.25 left clear right #fff
      layer ghost within tape
      curve M -20,-20 L 420,-20 L 420,220 L -20,220 Z inside #f00 outside #f00
      """
    expect previewed(curves, 4) == shown_as([
      ("112;0;0", "91;0;0"),
      ("73;0;0", "41;0;0"),
      ("7;0;0", "1;0;0"),
      ("0;0;0", "0;0;0"),
    ])
  })
}

test "a base that opens with a stroke on the centre line leans by its next curve" with scenarios {
  set_time_limit(120s)
  with_tool(() => {
    curves = """
      curve M 200,0 L 200,30 left #f00 right #00f
      curve M 40,50 L 360,50 L 360,190 L 40,190 Z inside #000 outside #888
      curve M 100,80 L 180,160 left #fff right #f00
      """
    expect previewed(curves, 4) == shown_as([
      ("111;98;99", "86;63;63"),
      ("101;93;120", "139;68;68"),
      ("89;61;63", "44;39;39"),
      ("96;95;95", "64;64;64"),
    ])
  })
}

test "so does a tape" with scenarios {
  set_time_limit(120s)
  with_tool(() => {
    curves = """
      layer tape opacity 0
      curve M 200,0 L 200,30 left #f00 right #00f
      curve M 100,80 L 180,160 left #fff right clear
      layer ghost within tape
      curve M -20,-20 L 420,-20 L 420,220 L -20,220 Z inside #f00 outside #f00
      """
    expect previewed(curves, 4) == shown_as([
      ("185;71;71", "157;98;98"),
      ("233;22;22", "179;77;77"),
      ("240;16;16", "225;31;31"),
      ("234;21;21", "230;25;25"),
    ])
  })
}

test "a base leans left by its own curve, though the tank leans right" with scenarios {
  set_time_limit(120s)
  with_tool(() => {
    curves = """
      tank M 400,0 L 400,200 L 0,200 L 0,0 Z
      curve M 120,40 L 240,160 left #fff right #000
      """
    expect previewed(curves, 4) == shown_as([
      ("61;61;61", "39;39;39"),
      ("153;153;153", "28;28;28"),
      ("219;219;219", "155;155;155"),
      ("203;203;203", "189;189;189"),
    ])
  })
}

test "a layer leans right by its own curve, though the tank leans left" with scenarios {
  set_time_limit(120s)
  with_tool(() => {
    curves = """
      tank M 0,0 L 400,0 L 400,200 L 0,200 Z
      layer shine
      curve M 300,50 L 200,150 left #fff right clear
      """
    expect previewed(curves, 4) == shown_as([
      ("161;161;161", "165;165;165"),
      ("155;155;155", "171;171;171"),
      ("162;162;162", "225;225;225"),
      ("217;217;217", "233;233;233"),
    ])
  })
}

test "mirror prints the other flank, or saves it" with scenarios {
  with_tool(() => {
    write_file("near", "canvas 9 9 curve M 1 2 L 3.5 4 left #111 right #222")
    far = "canvas 9 9\n\ncurve M 8,2 L 5.5,4\n  left #222222\n  right #111111\n"
    expect run_command("mirror near") == CommandResult { stdout: far }
    expect run_command("mirror near -o far") == CommandResult {}
    expect read_file("far") == far
  })
}

test "mirror keeps every layer, and writes an opacity only where it's needed" with scenarios {
  with_tool(() => {
    write_file(
      "near",
      """
        canvas 400 200
        curve M 10,0 L 10,200 left #000 right #123f
        layer Flame-2 candy opacity 37.50
        curve M 100,50 L 200,50 L 200,150 Z inside #f808@0 clear@40 outside #12345600
        tank M 0,0 L 300,0 L 300,200 Z
        layer spare opacity 100
        layer shine
        curve M 50,20 L 150,30 left #ffffffc0 clear right #ffffffff soft 2
        """,
    )
    far = """
      canvas 400 200

      tank M 400,0 L 100,0
          L 100,200 Z

      curve M 390,0 L 390,200
        left #112233
        right #000000

      layer Flame-2 opacity 37.5 candy

      curve M 300,50 L 200,50
          L 200,150 Z
        inside #ff880088@0 clear@40
        outside clear

      layer spare

      layer shine

      curve M 350,20 L 250,30
        left #ffffff
        right #ffffffc0 clear
        soft 2

      """
    expect run_command("mirror near") == CommandResult { stdout: far }
  })
}

test "mirror writes `within` last on a layer's line" with scenarios {
  with_tool(() => {
    write_file(
      "near",
      """
        canvas 100 50
        layer within
        curve M 10,10 L 40,10 L 40,30 Z inside #f80 outside clear
        layer tips within within candy opacity 62.5
        curve M 30,0 L 20,50 left #80fc right clear
        layer spare opacity 100 within within
        """,
    )
    far = """
      canvas 100 50

      layer within

      curve M 90,10 L 60,10
          L 60,30 Z
        inside #ff8800
        outside clear

      layer tips opacity 62.5 candy within within

      curve M 70,0 L 80,50
        left clear
        right #8800ffcc

      layer spare within within

      """
    expect run_command("mirror near") == CommandResult { stdout: far }
  })
}

test "a layer can't be within a later one, or one that's within another" with scenarios {
  with_tool(() => {
    start = "canvas 400 200\nlayer flame\nlayer tips within flame\n"
    write_file("art", "{start}layer shade within logo\nlayer logo\n")
    expect run_command("preview art --size 4")
      == refusal(1, "art:4: expected the name of an earlier layer after `within`, but found `logo`")

    write_file("art", "{start}\nlayer sparks within tips\n")
    expect run_command("mirror art")
      == refusal(1, "art:5: expected a layer that isn't itself within one, but found `tips`")
  })
}

test "the base can't be see-through" with scenarios {
  with_tool(() => {
    write_file(
      "art",
      """
        canvas 400 200
        curve M 100,50 L 200,50 L 200,150 L 100,150 Z
          inside #f00
          outside clear
        layer flame
        """,
    )
    expect run_command("preview art")
      == refusal(1, "art:4: expected an opaque colour in the base, but found `clear`")
  })
}

test "a sample can be rendered" with scenarios {
  with_tool(() => {
    options = "--style {each("flames", "chrome")} --seed 7"
    expect run_command("sample {options} -o art") == CommandResult {}
    expect run_command("sample {options}").stdout == read_file("art")
    expect run_command("render art -o out.png --width 60") == CommandResult {}
    pixels = image_at("out.png").bytes.chunks(4).list()
    expect (pixels[0][3], pixels[15 * 60 + 30][3]) == (0, 255)
  })
}

test "each kind of trouble has its message and its exit code, and writes nothing" with scenarios {
  with_tool(() => {
    write_file("bad", "canvas 1 1\nblob")
    expect run_command("render bad -o out.png")
      == refusal(1, "bad:2: expected `layer`, `curve` or `tank`, but found `blob`")
    expect run_command("render x -o out.png") == refusal(2, `"x": no such file or folder`)
    expect run_command("render - -o out.png", input: "canvas 65537 1")
      == refusal(2, "a side would be over 65536 pixels, so give a smaller --width or --height")
    expect run_command("render fade -o out.png --width 0").exit_code == 2
    expect run_command("render fade -o no/out.png")
      == refusal(3, `"no/out.png": no such file or folder`)
    expect read_file_bytes("out.png") is none
  })
}

test "a picture of over 250 million pixels is refused, and nothing is written" with scenarios {
  with_tool(() => {
    write_file("square", "canvas 20000 20000")
    for (command, size) in [
      ("render fade --width 65536 --height 65536", "65536 by 65536"),
      ("render fade --width 40000", "40000 by 10000"),
      ("render fade --height 20000", "80000 by 20000"),
      ("render square", "20000 by 20000"),
      ("preview square --size 15812", "15812 by 15812"),
    ] {
      refused = run_command("{command} -o out.png")
      expect (refused.exit_code, refused.stdout) == (2, "")
      expect refused.stderr.contains(size) and refused.stderr.contains("250 million")
      expect read_file_bytes("out.png") is none
    }

    expect run_command("preview square --size 65536") == refusal(
      2,
      "a picture of 65536 by 65536 would be over 250 million pixels, so give a smaller --size",
    )
  })
}
