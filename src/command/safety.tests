// A run neither overwrites its own drawing, nor leaves half a file.
import random
import server/scenarios {
  CommandResult, check_all_or_nothing, read_file, read_file_bytes, run_command, write_file,
}
import ../main { fade, refusal, with_tool }

test "the drawing is never overwritten" with scenarios {
  with_tool(() => {
    expect run_command("{each("render", "preview", "mirror")} fade -o ./fade")
      == refusal(2, "the output would overwrite the drawing")
    expect read_file("fade") == fade
  })
}

test "a drawing that comes through a pipe is never overwritten" with scenarios {
  with_tool(() => {
    expect run_command("render - -o fade", input: fade)
      == refusal(2, "the output would overwrite a drawing, which may be the one that was piped in")
    expect read_file("fade") == fade
  })
}

test "a piped drawing's picture never replaces it, whatever was done to it on the way"
    with scenarios {
  with_tool(() => {
    kept = each("", "// Mine.\n\n", "\u{feff}") + fade + each("", "\nunfinished")
    write_file("art", kept)
    piped = each(fade, run_command("mirror fade").stdout)
    expect run_command("{each("render", "preview")} - -o art", input: piped).exit_code == 2
    expect read_file("art") == kept
  })
}

test "a piped drawing's picture never replaces it, however long its opening comments"
    with scenarios {
  with_tool(() => {
    remark = "Left flank of the red tank, second try. "
    count = each(1, 2000)
    kept = each("// {remark.repeat(count)}\n", "// {remark}\r".repeat(count)) + fade
    write_file("art", kept)
    expect run_command("render - -o art", input: kept)
      == refusal(2, "the output would overwrite a drawing, which may be the one that was piped in")
    expect read_file("art") == kept
  })
}

// The first word starts within a few bytes of a power of two, where a buffer would end.
test "a pipe replaces a file just when its first word isn't `canvas`, wherever that is" (seed: u16)
    with scenarios {
  var rng = random.new(seed)
  padding = " ".repeat((1 << rng.between(4, 18)) - rng.below(12))
  opening = ["//{padding}\n", "//{padding}\r", "\n\n{padding}"][rng.below(3)]
  with_tool(() => {
    for (rest, is_drawing) in [(fade, true), ("canvases are dear", false), ("", false)] {
      write_file("art", opening + rest)
      expect run_command("render - -o art", input: fade).exit_code == if is_drawing { 2 } else { 0 }
      expect (read_file_bytes("art") == (opening + rest).into_bytes()) == is_drawing
    }
  })
}

test "a pipe can still replace an earlier picture, or an earlier flank" with scenarios {
  with_tool(() => {
    command = each("render", "preview", "mirror")
    expect run_command("{command} fade -o expected") == CommandResult {}
    expect run_command("{command} - -o out", input: "canvas 3 3") == CommandResult {}
    expect run_command("{command} - -o out", input: fade) == CommandResult {}
    expect read_file_bytes("out") == read_file_bytes("expected")
  })
}

test "whatever fails, the output is the old file or the whole new one" with scenarios {
  with_tool(() => {
    write_file("out.png", "an earlier picture")
    check_all_or_nothing("render fade -o out.png")
  })
}
