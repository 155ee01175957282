// These tests run the real main on a simulated machine. Those here are about reading the image, and
// each option has a file of its own in command/.
import server/scenarios { CommandResult, read_file, run_command, write_file }

pub const wobble = """
  ##..........
  ..###.......
  .....#......
  ......##....
  ........#@##
  """

// The machine starts with `wobble` in a file named "in".
pub fn with_tool(scene: fn()) {
  scenarios.run(main, autostart: false, files: [("in", wobble)], scene)
}

test "the whole report, from a file or from standard input" with scenarios {
  expected = """
      0         10
      012345678901
    0 E#..........
    1 ..##-.......
    2 ....+#......
    3 ......##....
    4 ........#@#E

    # stroke   E endpoint   J junction   % solid   @ locked
    - take this pixel away   + put one here   ! its edit was rejected

    Stroke 1: (0,0) to (11,4), 12 pixels in 3 straight runs
      (0,0) to (5,2): slope 1/3, steps 2 3 1, line -1 <= 1x - 3y < 2
      (5,2) to (9,4): slope 1/2, steps 1 2 2, line 0 <= 1x - 2y < 2
      (9,4) to (11,4): slope 0/1, steps 3, line -4 <= 0x - 1y < -3

    Wobble at (4,1): steps 2 3 1 2 -> 2 2 2 2
      move (4,1) to (4,2)

    1 edit suggested, 0 rejected. 1 pixel to move, 0 to erase.

    """
  with_tool(() => {
    expect run_command("in") == CommandResult { stdout: expected }
    expect run_command("", input: wobble) == CommandResult { stdout: expected }
    expect run_command("-", input: wobble) == CommandResult { stdout: expected }
  })
}

test "a picture that can't be read" with scenarios {
  hint = "isn't a pixel (use # for ink, @ for locked ink, and . or a space for blank, "
    + "or --ink for colors)"
  color_hint =
    "isn't a pixel (use a visible ASCII character for a color, " + "and . or a space for blank)"
  with_tool(() => {
    expect run_command("", input: "#x")
      == CommandResult { exit_code: 1, stderr: "line-doctor: line 1, column 2: 'x' {hint}\n" }
    expect run_command("", input: "#\n\t")
      == CommandResult { exit_code: 1, stderr: "line-doctor: line 2, column 1: U+0009 {hint}\n" }
    expect run_command("--ink k", input: "gé") == CommandResult {
      exit_code: 1,
      stderr: "line-doctor: line 1, column 2: U+00E9 {color_hint}\n",
    }

    expect run_command("x")
      == CommandResult { exit_code: 2, stderr: "line-doctor: \"x\": no such file or folder\n" }
  })
}

test "a byte order mark changes nothing in the report, and stays in the copy" with scenarios {
  with_tool(() => {
    write_file("marked", "\u{feff}{wobble}")
    expect run_command("marked -o marked-clean") == run_command("in -o clean")
    expect run_command("-o piped-clean", input: "\u{feff}{wobble}") == run_command("in")
    expected = "\u{feff}{read_file("clean") else ""}"
    expect read_file("marked-clean") == expected and read_file("piped-clean") == expected
  })
}

test "an image may have a byte order mark, CR LF, spaces and short rows" with scenarios {
  input = "\u{feff}##\r\n  ##\r\n    ###\r\n       #\r\n"
    + "        ##\r\n          ####\r\n            ##\r\n"
  expected = """
      0         10
      01234567890123
    0 E#
    1 ..##
    2 ....##-
    3 ......+#
    4 ........##
    5 ..........##%%
    6 ............%%

    # stroke   E endpoint   J junction   % solid   @ locked
    - take this pixel away   + put one here   ! its edit was rejected

    Stroke 1: (0,0) to (12,5), 13 pixels in 2 straight runs
      (0,0) to (7,3): slope 2/5, steps 2 2 3 1, line -2 <= 2x - 5y < 3
      (7,3) to (12,5): slope 2/5, steps 1 2 3, line -5 <= 2x - 5y < 0

    Wobble at (6,2): steps 2 3 1 2 -> 2 2 2 2
      move (6,2) to (6,3)

    1 edit suggested, 0 rejected. 1 pixel to move, 0 to erase.

    """
  with_tool(() => {
    expect run_command("", input: input) == CommandResult { stdout: expected }
  })
}

const hill: [u8] = embed "../examples/hill.txt"
const sprite: [u8] = embed "../examples/sprite.txt"
const readme: [u8] = embed "../README.md"

test "the example in README.md has a flaw of each kind" with scenarios {
  findings = """
    Doubled corner at (28,3)
      erase (28,3)
    Wobble at (15,10): steps 4 1 4 -> 9
      move (15,10) to (15,9)
    Reversal at (11,3): steps 4 2 3 1 -> 4 3 2 1
      move (11,3) to (11,2)

    3 edits suggested, 0 rejected. 2 pixels to move, 1 to erase.

    """
  with_tool(() => {
    expect run_command("", input: hill).stdout.ends_with(findings)
  })
}

fn is_in_readme(command: Str, printed: [Str]) -> Bool {
  shown = printed.map(line => if line.is_empty() { "" } else { "    {line}" }).join("\n")
  readme.contains("    $ {command}\n{shown}\n\n")
}

test "the examples in README.md print just what it shows" with scenarios {
  plain = "examples/hill.txt -o tmp/clean.txt"
  colored = "examples/sprite.txt --ink kb -o tmp/clean.txt"
  with_tool(() => {
    write_file("examples/hill.txt", hill)
    write_file("examples/sprite.txt", sprite)
    write_file("tmp/clean.txt", "")

    skipped = run_command("{plain} --skip 15,10").stdout
    expect is_in_readme(
      "tmp/line-doctor {plain} --skip 15,10 | tail -n 8",
      skipped.lines().last_items(8),
    )
    expect is_in_readme("tmp/line-doctor {plain}", run_command(plain).stdout.lines())
    expect is_in_readme("tmp/line-doctor {colored}", run_command(colored).stdout.lines())
    expect is_in_readme("cat tmp/clean.txt", (read_file("tmp/clean.txt") else "").lines())
  })
}
