// What `preview` shows around an open curve's tip.
import server/scenarios
import ../helpers/painting { all_around }
import ../helpers/previews { previewed, shown_as }
import ../main { with_tool }

test "a spike's tip doesn't glow" with scenarios {
  set_time_limit(120s)
  with_tool(() => {
    curves = "curve M 160,200 L 100,30.25 L 40,200 left #fff right #000"
    expect previewed(curves, 4) == shown_as([
      ("22;22;22", "108;108;108"),
      ("22;22;22", "108;108;108"),
      ("0;0;0", "0;0;0"),
      ("0;0;0", "0;0;0"),
    ])
  })
}

test "a lick's cusp doesn't glow" with scenarios {
  set_time_limit(120s)
  with_tool(() => {
    curves =
      "curve M 0,140 C 72,141 184,106 253.25,91.25 C 184,106 141,35 0,60 left #fff right #000"
    expect previewed(curves, 4) == shown_as([
      ("112;112;112", "91;91;91"),
      ("73;73;73", "41;41;41"),
      ("7;7;7", "1;1;1"),
      ("0;0;0", "0;0;0"),
    ])
  })
}

test "the tip of two strokes doesn't glow" with scenarios {
  set_time_limit(120s)
  with_tool(() => {
    curves = """
      curve M 40,200 L 100,40.25 left #000 right #fff
      curve M 100,40.25 L 160,200 left #000 right #fff
      """
    expect previewed(curves, 4) == shown_as([
      ("17;17;17", "105;105;105"),
      ("17;17;17", "105;105;105"),
      ("0;0;0", "0;0;0"),
      ("0;0;0", "0;0;0"),
    ])
  })
}

test "a tape's tip lets no overspray through" with scenarios {
  set_time_limit(120s)
  with_tool(() => {
    curves = """
      curve {all_around} inside #000 outside #000
      layer tape opacity 0
      curve M 0,140 C 72,141 184,106 253.25,91.25 left #fff right clear
      curve M 0,60 C 141,35 184,106 253.25,91.25 left clear right #fff
      layer ghost within tape
      curve {all_around} inside #f00 outside #f00
      """
    expect previewed(curves, 4) == shown_as([
      ("112;0;0", "91;0;0"),
      ("73;0;0", "41;0;0"),
      ("7;0;0", "1;0;0"),
      ("0;0;0", "0;0;0"),
    ])
  })
}

test "the corners of a ring of three strokes don't glow, whichever way each runs" with scenarios {
  set_time_limit(120s)
  with_tool(() => {
    curves = """
      curve M 20,170 L 140,40.25 left #000 right #fff
      curve M 380.25,130.25 L 140,40.25 left #fff right #000
      curve M 380.25,130.25 L 20,170 left #000 right #fff
      """
    expect previewed(curves, 4) == shown_as([
      ("3;3;3", "76;76;76"),
      ("113;113;113", "142;142;142"),
      ("47;47;47", "114;114;114"),
      ("0;0;0", "40;40;40"),
    ])
  })
}
