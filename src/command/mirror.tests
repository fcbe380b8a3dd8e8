// How `mirror` writes a drawing.
import server/scenarios { CommandResult, run_command, write_file }
import ../main { with_tool }

test "mirror keeps every layer, and writes an opacity only where it's needed" with scenarios {
  with_tool(() => {
    write_file(
      "near",
      """
        canvas 400 200
        curve M 10,0 L 10,200 left #000 right #123f
        layer Flame-2 candy opacity 37.50
        curve M 100,50 L 200,50 L 200,150 Z inside #f808@0 clear@40 outside #12345600
        tank M 0,0 L 300,0 L 300,200 Z
        layer spare opacity 100
        layer shine
        curve M 50,20 L 150,30 left #ffffffc0 clear right #ffffffff soft 2
        """,
    )
    far = """
      canvas 400 200

      tank M 400,0 L 100,0
          L 100,200 Z

      curve M 390,0 L 390,200
        left #112233
        right #000000

      layer Flame-2 opacity 37.5 candy

      curve M 300,50 L 200,50
          L 200,150 Z
        inside #ff880088@0 clear@40
        outside clear

      layer spare

      layer shine

      curve M 350,20 L 250,30
        left #ffffff
        right #ffffffc0 clear
        soft 2

      """
    expect run_command("mirror near") == CommandResult { stdout: far }
  })
}

test "mirror writes `within` last on a layer's line" with scenarios {
  with_tool(() => {
    write_file(
      "near",
      """
        canvas 100 50
        layer within
        curve M 10,10 L 40,10 L 40,30 Z inside #f80 outside clear
        layer tips within within candy opacity 62.5
        curve M 30,0 L 20,50 left #80fc right clear
        layer spare opacity 100 within within
        """,
    )
    far = """
      canvas 100 50

      layer within

      curve M 90,10 L 60,10
          L 60,30 Z
        inside #ff8800
        outside clear

      layer tips opacity 62.5 candy within within

      curve M 70,0 L 80,50
        left clear
        right #8800ffcc

      layer spare within within

      """
    expect run_command("mirror near") == CommandResult { stdout: far }
  })
}

test "mirror drops comments, rounds numbers and writes stops in its own way" with scenarios {
  with_tool(() => {
    near = "// Left flank.\rcanvas 100 50\r\n"
      + "curve M -10.0000004,5 C 20,0 30.1234567,40 120,45 // the sweep\r"
      + "  soft 2@10 0@90  right #ABC@0 #000@50 #fff@100  left #f80@25\n"
    far = """
      canvas 100 50

      curve M 110,5 C 80,0 69.876543,40 -20,45
        left #aabbcc #000000 #ffffff
        right #ff8800@25
        soft 2@10 0@90

      """
    expect run_command("mirror -", input: near) == CommandResult { stdout: far }
  })
}
