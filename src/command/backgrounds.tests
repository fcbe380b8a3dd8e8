// What `preview` shows of closed curves that go around the canvas.
import server/scenarios
import ../helpers/painting { all_around }
import ../helpers/previews { previewed }
import ../main { with_tool }

test "a background that's drawn around the canvas colours it" with scenarios {
  with_tool(() => {
    around = "curve {all_around} inside #f00 outside #00f"
    expect previewed(around, 2) == "^[0;38;2;255;0;0m▀".repeat(2) + "^[0m\n"
  })
}

test "only the nearest closed curve around the canvas colours it, from straight outward"
    with scenarios {
  with_tool(() => {
    curves = """
      curve M -300,-300 L 700,-300 L 700,500 L -300,500 Z inside #00f outside #000
      curve M -100,-100 L 500,-100 L 500,300 L -100,300 Z
        inside #fff@0 #f00@4 #f00@96 #fff@100 outside #00f
      curve M -60,50 L -20,50 L -20,150 L -60,150 Z inside #0f0 outside #0f0
      curve M 100,-30 L 300,-30 left #ff0 right #ff0
      """
    expect previewed(curves, 4) == "^[38;2;255;0;0;48;2;255;0;0m▀".repeat(4) + "^[0m\n"
  })
}
