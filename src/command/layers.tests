// What `preview` shows of layers.
import server/scenarios
import ../helpers/painting { all_around }
import ../helpers/previews { previewed, shown_as, shown_as_stripes }
import ../main { with_tool }

test "a badge leaves the shading around it alone" with scenarios {
  set_time_limit(120s)
  with_tool(() => {
    curves = """
      curve M 0,0 L 0,200 left #000 right #000
      curve M 400,0 L 400,200 left #f0f0f0 right #f0f0f0
      layer badge
      curve M 100,100 L 200,100 L 200,220 L 100,220 Z inside #f80 outside clear
      layer spare
      """
    expect previewed(curves, 4) == shown_as([
      ("30;30;30", "30;30;30"),
      ("90;90;90", "255;136;0"),
      ("150;150;150", "150;150;150"),
      ("210;210;210", "210;210;210"),
    ])
  })
}

test "see-through layers go on in order" with scenarios {
  set_time_limit(120s)
  with_tool(() => {
    curves = """
      curve {all_around} inside #00f outside #00f
      layer ghost opacity 60
      curve M 100,-20 L 300,-20 L 300,220 L 100,220 Z inside #f00 outside clear
      layer mist
      curve M 200,-20 L 420,-20 L 420,220 L 200,220 Z inside #0f03 outside #fff0
      """
    expect previewed(curves, 4)
      == shown_as_stripes(["0;0;255", "153;0;102", "122;51;82", "0;51;204"])
  })
}

test "candy tints what's below it" with scenarios {
  set_time_limit(120s)
  with_tool(() => {
    curves = """
      curve M 200,-20 L 200,220 left #646464 right #c8c8c8
      layer apple candy
      curve M 100,-20 L 420,-20 L 420,100 L 100,100 Z inside #ff3300 outside clear
      curve M 100,100 L 420,100 L 420,220 L 100,220 Z inside #ff330099 outside clear
      """
    expect previewed(curves, 4) == shown_as([
      ("200;200;200", "200;200;200"),
      ("200;40;0", "200;104;80"),
      ("100;20;0", "100;52;40"),
      ("100;20;0", "100;52;40"),
    ])
  })
}

test "a colour fades without darkening" with scenarios {
  set_time_limit(120s)
  with_tool(() => {
    curves = """
      curve {all_around} inside #fff0f0 outside #fff0f0
      layer fade
      curve M 0,0 L 0,200 left #f00 right #f00
      curve M 400,0 L 400,200 left #0000ff00 right #0000ff00
      """
    expect previewed(curves, 4)
      == shown_as_stripes(["255;30;30", "255;90;90", "255;150;150", "255;210;210"])
  })
}
