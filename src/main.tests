// These tests run the real main on a simulated machine.
import server/scenarios { CommandResult, run_command }

const sketch = """
  ###.........
  ...###......
  ......###@##
  """

fn with_tool(scene: fn()) {
  scenarios.run(main, autostart: false, files: [("in", sketch)], scene)
}

test "the whole report, from a file or from standard input" with scenarios {
  expected = """
      0         10
      012345678901
    0 E##.........
    1 ...###......
    2 ......###@#E

    # stroke  E endpoint  J junction  % solid  @ locked

    Stroke 1: (0,0) to (11,2), 12 pixels

    """
  with_tool(() => {
    expect run_command("in") == CommandResult { stdout: expected }
    expect run_command("", input: sketch) == CommandResult { stdout: expected }
    expect run_command("-", input: sketch) == CommandResult { stdout: expected }
  })
}

test "a picture that can't be read" with scenarios {
  hint = "isn't a pixel (use # for ink, @ for locked ink, and . or a space for blank)"
  with_tool(() => {
    expect run_command("", input: "#x")
      == CommandResult { exit_code: 1, stderr: "line-doctor: line 1, column 2: 'x' {hint}\n" }
    expect run_command("", input: "#\n\t")
      == CommandResult { exit_code: 1, stderr: "line-doctor: line 2, column 1: U+0009 {hint}\n" }
    expect run_command("x")
      == CommandResult { exit_code: 2, stderr: "line-doctor: \"x\": no such file or folder\n" }
  })
}
