// These tests run the real main on a simulated machine.
import server/scenarios { CommandResult, run_command }

const sketch = """
  ###.........
  ...###......
  ......###@##
  """

fn with_tool(scene: fn()) {
  scenarios.run(main, autostart: false, files: [("in", sketch)], scene)
}

test "the whole report, from a file or from standard input" with scenarios {
  expected = """
      0         10
      012345678901
    0 E##.........
    1 ...###......
    2 ......###@#E

    # stroke  E endpoint  J junction  % solid  @ locked

    Stroke 1: (0,0) to (11,2), 12 pixels in 2 straight runs
      (0,0) to (6,2): slope 1/3, steps 3 3 1, line 0 <= 1x - 3y < 3
      (6,2) to (11,2): slope 0/1, steps 6, line -2 <= 0x - 1y < -1

    """
  with_tool(() => {
    expect run_command("in") == CommandResult { stdout: expected }
    expect run_command("", input: sketch) == CommandResult { stdout: expected }
    expect run_command("-", input: sketch) == CommandResult { stdout: expected }
  })
}

test "a picture that can't be read" with scenarios {
  hint = "isn't a pixel (use # for ink, @ for locked ink, and . or a space for blank)"
  with_tool(() => {
    expect run_command("", input: "#x")
      == CommandResult { exit_code: 1, stderr: "line-doctor: line 1, column 2: 'x' {hint}\n" }
    expect run_command("", input: "#\n\t")
      == CommandResult { exit_code: 1, stderr: "line-doctor: line 2, column 1: U+0009 {hint}\n" }
    expect run_command("x")
      == CommandResult { exit_code: 2, stderr: "line-doctor: \"x\": no such file or folder\n" }
  })
}
