// What `--only` paints, and what it refuses.
import server/scenarios { CommandResult, read_file_bytes, run_command, write_file }
import ../helpers/painting { all_around }
import ../helpers/previews { previewed }
import ../main { image_at, refusal, with_tool }

test "--only shows one coat over nothing, candy or not" with scenarios {
  set_time_limit(120s)
  with_tool(() => {
    curves = """
      curve {all_around} inside #00f outside #00f
      layer flame candy opacity 60
      curve M 100,-20 L 420,-20 L 420,220 L 100,220 Z inside #f80 outside clear
      layer top
      curve {all_around} inside #0f0 outside #0f0
      tank M 0,0 L 400,0 L 400,100 L 300,100 L 300,200 L 0,200 Z
      """
    expect previewed(curves, 4, "--only flame")
      == "^[0m " + "^[38;2;255;136;0;48;2;255;136;0m▀".repeat(2) + "^[0;38;2;255;136;0m▀^[0m\n"
  })
}

test "a lone coat has its full colour, and its opacity times its layer's and the tank's"
    with scenarios {
  with_tool(() => {
    write_file(
      "art",
      """
        canvas 4 1
        tank M 0,0 L 2.5,0 L 2.5,1 L 0,1 Z
        curve M 0,0 L 0,1 left #123 right #123
        layer tint opacity 30 candy
        curve M 1,-1 L 1,2 left #ff8800cc right clear
        layer unseen opacity 0.1
        curve M 1,-1 L 1,2 left #fff right #fff
        layer spare
        """,
    )
    nothing = List.filled(16, 0)
    for (name, pixels) in [
      ("base", [17, 34, 51, 255, 17, 34, 51, 255, 17, 34, 51, 128, 0, 0, 0, 0].list()),
      ("tint", [0, 0, 0, 0, 255, 136, 0, 61, 255, 136, 0, 31, 0, 0, 0, 0].list()),
      ("unseen", nothing),
      ("spare", nothing),
    ] {
      expect run_command("render art -o out.png --only {name}") == CommandResult {}
      expect image_at("out.png").bytes.map(byte => Int(byte)) == pixels
    }
  })
}

test "--only refuses a name that no layer has, and writes nothing" with scenarios {
  with_tool(() => {
    write_file(
      "art",
      """
        canvas 400 200
        layer flame
        curve M 100,50 L 200,50 L 200,150 L 100,150 Z inside #f00 outside clear
        """,
    )
    command = each("render art -o coat.png", "preview art -o coat.png", "preview art")
    name = each("flames", "Flame")
    expect run_command("{command} --only {name}")
      == refusal(2, "the drawing has no layer called `{name}`")
    expect read_file_bytes("coat.png") is none
  })
}

test "--only shows a coat as it's kept within its tape, without the tape's paint" with scenarios {
  set_time_limit(120s)
  with_tool(() => {
    curves = """
      curve {all_around} inside #00f outside #00f
      layer flame opacity 10
      curve M 100,-20 L 420,-20 L 420,100 L 100,100 Z inside #f80 outside clear
      curve M 100,100 L 200,100 L 200,220 L 100,220 Z inside #f806 outside clear
      curve M 200,100 L 420,100 L 420,220 L 200,220 Z inside #f809 outside clear
      layer tips within flame candy
      curve M -20,-20 L 300,-20 L 300,220 L -20,220 Z inside #80f outside clear
      """
    expect previewed(curves, 4, "--only tips")
      == "^[0m ^[0;38;2;136;0;255m▀^[38;2;136;0;255;48;2;136;0;255m▀^[0m ^[0m\n"
  })
}

test "--only base shows the base inside the tank, without the layer over it" with scenarios {
  with_tool(() => {
    curves = """
      tank M 100,0 L 400,0 L 400,100 L 300,100 L 300,200 L 100,200 Z
      curve M 200,-20 L 200,220 left #f80 right #204060
      layer top
      curve {all_around} inside #0f0 outside clear
      """
    expect previewed(curves, 4, "--only base")
      == "^[0m ^[38;2;32;64;96;48;2;32;64;96m▀^[38;2;255;136;0;48;2;255;136;0m▀"
        + "^[0;38;2;255;136;0m▀^[0m\n"
  })
}
