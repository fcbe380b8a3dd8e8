// What `preview` shows where a curve touches a closed one.
import server/scenarios
import ../helpers/previews { previewed, shown_as_stripes }
import ../main { with_tool }

test "a cubic keeps its shape when a stroke ends on its chord" with scenarios {
  with_tool(() => {
    curves = """
      tank M 88.889,40 L 133.333,40 L 133.333,80 L 88.889,80 Z
      curve M 20,20 C 150,0 350,20 380,140 L 20,180 Z inside #f00 outside #0f0
      curve M 110,50 L 100,120 left #f00 right #f00
      """
    clear = "^[0m "
    expect previewed(curves, 9)
      == "{clear.repeat(2)}^[0;38;2;255;0;0m▄{clear.repeat(6)}^[0m\n"
        + "{clear.repeat(9)}^[0m\n".repeat(2)
  })
}

test "a stroke along half of an arch paints nothing" with scenarios {
  with_tool(() => {
    curves = """
      curve M 40,180 C 40,-20 360,-20 360,180 Z inside #00f outside #00f
      curve M 40,180 C 40,80 120,30 200,30 left #f00 right #f00
      """
    expect previewed(curves, 3) == "^[38;2;0;0;255;48;2;0;0;255m▀".repeat(3) + "^[0m\n"
  })
}

test "a highlight that's fitted inside an arch doesn't paint outside it" with scenarios {
  with_tool(() => {
    curves = """
      tank M 0,0 L 50,0 L 50,50 L 0,50 Z
      curve M 40,180 C 40,-20 360,-20 360,180 Z inside #000 outside #00f
      curve M 200,30 C 160,30 120,42.5 90,67.5 L 200,150 Z inside #f00 outside #000
      """
    clear = "^[0m "
    expect previewed(curves, 8)
      == "^[0;38;2;0;0;255m▀{clear.repeat(7)}^[0m\n{clear.repeat(8)}^[0m\n"
  })
}

test "a tip that lies on a closed curve carries no colour across it" with scenarios {
  with_tool(() => {
    curves = """
      curve M -20,-20 L 200.25,-20 L 200.25,220 L -20,220 Z inside #f00 outside #0f0
      curve M 150,190 L 200.25,50.25 left #f00 right #f00
      curve M 200.25,50.25 L 250,190 left #0f0 right #0f0
      """
    expect previewed(curves, 4) == shown_as_stripes(["255;0;0", "255;0;0", "1;254;0", "0;255;0"])
  })
}
