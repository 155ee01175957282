// These tests run the real main on a simulated machine.
import server/scenarios { CommandResult, check_all_or_nothing, read_file, run_command, write_file }
import ./sketches { doodle }

const sketch = """
  ##..........
  ..###.......
  .....#......
  ......##....
  ........#@##
  """

fn with_tool(scene: fn()) {
  scenarios.run(main, autostart: false, files: [("in", sketch)], scene)
}

test "the whole report, from a file or from standard input" with scenarios {
  expected = """
      0         10
      012345678901
    0 E#..........
    1 ..##-.......
    2 ....+#......
    3 ......##....
    4 ........#@#E

    # stroke   E endpoint   J junction   % solid   @ locked
    - take this pixel away   + put one here   ! its edit was rejected

    Stroke 1: (0,0) to (11,4), 12 pixels in 3 straight runs
      (0,0) to (5,2): slope 1/3, steps 2 3 1, line -1 <= 1x - 3y < 2
      (5,2) to (9,4): slope 1/2, steps 1 2 2, line 0 <= 1x - 2y < 2
      (9,4) to (11,4): slope 0/1, steps 3, line -4 <= 0x - 1y < -3

    Wobble at (4,1): steps 2 3 1 2 -> 2 2 2 2
      move (4,1) to (4,2)

    1 edit suggested, 0 rejected. 1 pixel to move, 0 to erase.

    """
  with_tool(() => {
    expect run_command("in") == CommandResult { stdout: expected }
    expect run_command("", input: sketch) == CommandResult { stdout: expected }
    expect run_command("-", input: sketch) == CommandResult { stdout: expected }
  })
}

test "a rejected edit is marked, and its reason is given" with scenarios {
  with_tool(() => {
    printed = run_command("", input: "@@\n..@@@\n.....@\n......@@\n........@@").stdout
    expect printed.contains("1 ..@@!\n")
    expect printed.contains("  rejected, as it would move a locked pixel: move (4,1) to (4,2)\n")
    expect printed.ends_with("0 edits suggested, 1 rejected. 0 pixels to move, 0 to erase.\n")
  })
}

test "--max-pixels limits the size of an edit" with scenarios {
  input = "######\n......#\n.......######"
  with_tool(() => {
    expect run_command("", input: input).stdout.contains("steps 6 1 6 -> 4 4 5")
    expect run_command("--max-pixels 2", input: input).stdout.ends_with("No edits to suggest.\n")
    expect run_command("--max-pixels 0", input: input).exit_code == 2
  })
}

test "the corner of a box is erased only with --all-corners" with scenarios {
  input = "###\n..#\n..#"
  with_tool(() => {
    expect run_command("", input: input).stdout.ends_with("No edits to suggest.\n")
    printed = run_command("--all-corners", input: input).stdout
    expect printed.contains("\nDoubled corner at (2,0)\n  erase (2,0)\n")
    expect printed.ends_with("1 edit suggested, 0 rejected. 0 pixels to move, 1 to erase.\n")
  })
}

test "--lock holds a cell or a rectangle, whether it's ink or blank" with scenarios {
  input = """
    #####.#####
    .....#.....
    ...........
    #####.#####
    .....#.....
    ...........
    #####.#####
    .....#.....

    """
  expected = """
      0         10
      01234567890
    0 E####.####E
    1 .....!.....
    2 ...........
    3 @@@@@.@###E
    4 .....!.....
    5 ...........
    6 E####+####E
    7 .....-.....

    # stroke   E endpoint   J junction   % solid   @ locked
    - take this pixel away   + put one here   ! its edit was rejected

    Stroke 1: (0,0) to (10,0), 11 pixels in 2 straight runs
      (0,0) to (5,1): slope 1/5, steps 5 1, line 0 <= 1x - 5y < 5
      (5,1) to (10,0): slope -1/5, steps 1 5, line -10 <= -1x - 5y < -5

    Stroke 2: (0,3) to (10,3), 11 pixels in 2 straight runs
      (0,3) to (5,4): slope 1/5, steps 5 1, line -15 <= 1x - 5y < -10
      (5,4) to (10,3): slope -1/5, steps 1 5, line -25 <= -1x - 5y < -20

    Stroke 3: (0,6) to (10,6), 11 pixels in 2 straight runs
      (0,6) to (5,7): slope 1/5, steps 5 1, line -30 <= 1x - 5y < -25
      (5,7) to (10,6): slope -1/5, steps 1 5, line -40 <= -1x - 5y < -35

    Wobble at (5,7): steps 4 1 4 -> 9
      move (5,7) to (5,6)
    Wobble at (5,1): steps 4 1 4 -> 9
      rejected, as it would move a locked pixel: move (5,1) to (5,0)
    Wobble at (5,4): steps 4 1 4 -> 9
      rejected, as it would cover a locked cell: move (5,4) to (5,3)

    1 edit suggested, 2 rejected. 1 pixel to move, 0 to erase.

    """
  with_tool(() => {
    expect run_command("--lock 5,1 --lock 6,3,0,2 -o clean", input: input)
      == CommandResult { stdout: expected }
    expect read_file("clean") == input.first_bytes(6 * 12) + "###########\n...........\n"
  })
}

test "a lock that's malformed or outside the picture saves nothing" with scenarios {
  lock = each("", "1", "1,2,3", "a,b", "12,0", "0,5", "-1,0", "0,-1", "0,0,12,4", "0,5,0,0")
  with_tool(() => {
    outcome = run_command("in -o clean --lock 0,0 --lock={lock}")
    expect outcome.exit_code == 2 and outcome.stdout == "" and outcome.stderr.contains("--lock")
    expect read_file("clean") is none
  })
}

test "a lock may lie past the end of a short row, but not below the last" with scenarios {
  input = "#\r\n...#\r\n"
  message = "line-doctor: --lock 0,2 reaches outside the picture, which is 4 by 2\n"
  with_tool(() => {
    expect run_command("--lock 3,0", input: input) == run_command("", input: input)
    expect run_command("--lock 4,1", input: input).exit_code == 2
    expect run_command("--lock 0,2", input: input)
      == CommandResult { exit_code: 2, stderr: message }
  })
}

test "a picture that can't be read" with scenarios {
  hint = "isn't a pixel (use # for ink, @ for locked ink, and . or a space for blank)"
  with_tool(() => {
    expect run_command("", input: "#x")
      == CommandResult { exit_code: 1, stderr: "line-doctor: line 1, column 2: 'x' {hint}\n" }
    expect run_command("", input: "#\n\t")
      == CommandResult { exit_code: 1, stderr: "line-doctor: line 2, column 1: U+0009 {hint}\n" }
    expect run_command("x")
      == CommandResult { exit_code: 2, stderr: "line-doctor: \"x\": no such file or folder\n" }
  })
}

test "--out saves a cleaned copy, which needs nothing more" with scenarios {
  with_tool(() => {
    expect run_command("in -o clean") == run_command("in")
    expect read_file("clean") == sketch.replace("..###.......\n.....#", "..##........\n....##")
    expect run_command("clean").stdout.ends_with("No edits to suggest.\n")
  })
}

test "a byte order mark changes nothing in the report, and stays in the copy" with scenarios {
  with_tool(() => {
    write_file("marked", "\u{feff}{sketch}")
    expect run_command("marked -o marked-clean") == run_command("in -o clean")
    expect run_command("-o piped-clean", input: "\u{feff}{sketch}") == run_command("in")
    expected = "\u{feff}{read_file("clean") else ""}"
    expect read_file("marked-clean") == expected and read_file("piped-clean") == expected
  })
}

test "the image itself is never overwritten" with scenarios {
  message = "line-doctor: --out is the image itself, so choose another name\n"
  with_tool(() => {
    expect run_command("in -o {each("in", "./in")}")
      == CommandResult { exit_code: 2, stderr: message }
    expect read_file("in") == sketch
  })
}

test "the image isn't overwritten when it's piped in" with scenarios {
  message = "line-doctor: --out is the image itself, so choose another name\n"
  with_tool(() => {
    expect run_command("-o in", input: sketch) == CommandResult { exit_code: 2, stderr: message }
    expect read_file("in") == sketch
  })
}

test "a piped image is never lost, and any other file can take its copy" (
  seed: u16,
  has_title: Bool,
) with scenarios {
  input = doodle(Int(seed), 12, 2)
  saved = if has_title { "A title\n{input}" } else { input }
  with_tool(() => {
    write_file("image", saved)
    write_file("other", doodle(Int(seed), 13, 2))
    expect run_command("-o other", input: input).exit_code == 0
    expect run_command("-o other", input: input).exit_code == 0
    expect run_command("-o new", input: input).exit_code == 0
    expect read_file("other") == read_file("new")

    is_harmless = read_file("new") == saved
    expect run_command("-o image", input: input).exit_code == if is_harmless { 0 } else { 2 }
    expect read_file("image") == saved
  })
}

test "a copy that can't be saved is an error, and a bad picture saves none" with scenarios {
  with_tool(() => {
    expect run_command("in -o missing/clean").exit_code == 3
    expect run_command("-o clean", input: "#?").exit_code == 1
    expect read_file("clean") is none
  })
}

test "whatever fails, the copy is the old one or the whole new one" with scenarios {
  with_tool(() => {
    write_file("clean", "##")
    check_all_or_nothing("in -o clean")
  })
}

const hill: [u8] = embed "../examples/hill.txt"

test "the example in README.md has a flaw of each kind" with scenarios {
  findings = """
    Doubled corner at (28,3)
      erase (28,3)
    Wobble at (15,10): steps 4 1 4 -> 9
      move (15,10) to (15,9)
    Reversal at (11,3): steps 4 2 3 1 -> 4 3 2 1
      move (11,3) to (11,2)

    3 edits suggested, 0 rejected. 2 pixels to move, 1 to erase.

    """
  with_tool(() => {
    expect run_command("", input: hill).stdout.ends_with(findings)
  })
}
