// What `preview` shows of a layer that's within another.
import server/scenarios
import ../helpers/painting { all_around }
import ../helpers/previews { previewed, shown_as, shown_as_stripes }
import ../main { with_tool }

test "tips stay within their flame" with scenarios {
  set_time_limit(120s)
  with_tool(() => {
    curves = """
      curve {all_around} inside #204060 outside #204060
      layer flame
      curve M 100,-20 L 300,-20 L 300,100 L 100,100 Z inside #f80 outside clear
      layer tips within flame
      curve M 200,-20 L 420,-20 L 420,220 L 200,220 Z inside #f00 outside clear
      """
    blue = "32;64;96"
    expect previewed(curves, 4)
      == shown_as([(blue, blue), ("255;136;0", blue), ("255;0;0", blue), (blue, blue)])
  })
}

test "a tape needn't be seen, and what's within it goes on in its own place" with scenarios {
  set_time_limit(120s)
  with_tool(() => {
    curves = """
      curve {all_around} inside #c8c8c8 outside #c8c8c8
      layer tape opacity 0 candy
      curve M 100,-20 L 200,-20 L 200,220 L 100,220 Z inside #0f0 outside clear
      curve M 200,-20 L 300,-20 L 300,220 L 200,220 Z inside #00000099 outside clear
      layer stripe
      curve M -20,100 L 420,100 L 420,220 L -20,220 Z inside #00f outside clear
      layer ghost within tape opacity 50
      curve {all_around} inside #ff0000cc outside clear
      """
    expect previewed(curves, 4) == shown_as([
      ("200;200;200", "0;0;255"),
      ("222;120;120", "102;0;153"),
      ("213;152;152", "61;0;194"),
      ("200;200;200", "0;0;255"),
    ])
  })
}

test "several layers can share a tape" with scenarios {
  set_time_limit(120s)
  with_tool(() => {
    curves = """
      curve {all_around} inside #dcdcdc outside #dcdcdc
      layer tape opacity 0
      curve M 100,-20 L 420,-20 L 420,220 L 100,220 Z inside #00000099 outside clear
      layer apple candy within tape
      curve M -20,-20 L 420,-20 L 420,100 L -20,100 Z inside #ff0000cc outside clear
      layer lime within tape
      curve M 300,-20 L 420,-20 L 420,220 L 300,220 Z inside #0f0 outside clear
      """
    expect previewed(curves, 4) == shown_as([
      ("220;220;220", "220;220;220"),
      ("220;115;115", "220;220;220"),
      ("220;115;115", "220;220;220"),
      ("88;199;46", "88;241;88"),
    ])
  })
}

test "an empty tape lets nothing through" with scenarios {
  set_time_limit(120s)
  with_tool(() => {
    curves = """
      curve {all_around} inside #204060 outside #204060
      layer tape
      layer flood within tape
      curve {all_around} inside #fff outside clear
      layer badge
      curve M 300,100 L 420,100 L 420,220 L 300,220 Z inside #f80 outside clear
      """
    blue = "32;64;96"
    expect previewed(curves, 4)
      == shown_as([(blue, blue), (blue, blue), (blue, blue), (blue, "255;136;0")])
  })
}

test "a soft tape gives what's within it a soft edge" with scenarios {
  set_time_limit(120s)
  with_tool(() => {
    curves = """
      curve {all_around} inside #000 outside #000
      layer tape opacity 0
      curve M 200,-20 L 200,220 left #fff right clear soft 20
      layer ghost within tape
      curve {all_around} inside #f00 outside clear
      """
    expect previewed(curves, 4) == shown_as_stripes(["0;0;0", "21;0;0", "234;0;0", "255;0;0"])
  })
}
