// What `preview` shows where a coat's lean decides its shading.
import server/scenarios
import ../helpers/painting { all_around }
import ../helpers/previews { previewed, shown_as }
import ../main { with_tool }

test "a base that opens with a stroke on the centre line leans by its next curve" with scenarios {
  set_time_limit(120s)
  with_tool(() => {
    curves = """
      curve M 200,0 L 200,30 left #f00 right #00f
      curve M 40,50 L 360,50 L 360,190 L 40,190 Z inside #000 outside #888
      curve M 100,80 L 180,160 left #fff right #f00
      """
    expect previewed(curves, 4) == shown_as([
      ("111;98;99", "86;63;63"),
      ("101;93;120", "139;68;68"),
      ("89;61;63", "44;39;39"),
      ("96;95;95", "64;64;64"),
    ])
  })
}

test "a tape that opens with a stroke on the centre line leans by its next curve" with scenarios {
  set_time_limit(120s)
  with_tool(() => {
    curves = """
      layer tape opacity 0
      curve M 200,0 L 200,30 left #f00 right #00f
      curve M 100,80 L 180,160 left #fff right clear
      layer ghost within tape
      curve {all_around} inside #f00 outside #f00
      """
    expect previewed(curves, 4) == shown_as([
      ("185;71;71", "157;98;98"),
      ("233;22;22", "179;77;77"),
      ("240;16;16", "225;31;31"),
      ("234;21;21", "230;25;25"),
    ])
  })
}

test "a base leans left by its own curve, though the tank leans right" with scenarios {
  set_time_limit(120s)
  with_tool(() => {
    curves = """
      tank M 400,0 L 400,200 L 0,200 L 0,0 Z
      curve M 120,40 L 240,160 left #fff right #000
      """
    expect previewed(curves, 4) == shown_as([
      ("61;61;61", "39;39;39"),
      ("153;153;153", "28;28;28"),
      ("219;219;219", "155;155;155"),
      ("203;203;203", "189;189;189"),
    ])
  })
}

test "a layer leans right by its own curve, though the tank leans left" with scenarios {
  set_time_limit(120s)
  with_tool(() => {
    curves = """
      tank M 0,0 L 400,0 L 400,200 L 0,200 Z
      layer shine
      curve M 300,50 L 200,150 left #fff right clear
      """
    expect previewed(curves, 4) == shown_as([
      ("161;161;161", "165;165;165"),
      ("155;155;155", "171;171;171"),
      ("162;162;162", "225;225;225"),
      ("217;217;217", "233;233;233"),
    ])
  })
}
