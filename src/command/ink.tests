// --ink: naming the inks, and how a colored sprite is reported and copied. The reports of edits
// that would spoil the paint are in spoiled_paint.tests.
import server/scenarios { CommandResult, read_file, run_command, write_file }
import /src/main { with_tool }

const two_inks = """
  aaaaaaaaaaa
  kkkkkakkkkk
  gggggbggggg
  ggggggggggg

  """

test "a colored sprite needs --ink, and locks that lie inside it" with scenarios {
  with_tool(() => {
    plain = run_command("", input: two_inks)
    expect plain.exit_code == 1 and plain.stdout == "" and plain.stderr.contains("--ink")

    locked = run_command("--ink k --lock 0,0,11,3", input: two_inks)
    expect locked.exit_code == 2 and locked.stdout == "" and locked.stderr.contains("--lock")
  })
}

test "any visible character can be named as ink, whether or not it appears" with scenarios {
  with_tool(() => {
    expected = run_command("--ink kb", input: two_inks)
    expect run_command("--ink {each("bkk", "kb@#z")}", input: two_inks) == expected
    expect run_command("--ink -~", input: two_inks.replace("k", "-").replace("b", "~")) == expected
  })
}

test "inks that are missing, blank or not visible ASCII are refused" with scenarios {
  inks = each("", ".", "k.", "k b", "k\t", "ké", "\u{7f}")
  with_tool(() => {
    outcome = run_command("in -o clean --ink '{inks}'")
    expect outcome.exit_code == 2 and outcome.stdout == "" and outcome.stderr.contains("--ink")
    expect read_file("clean") is none
  })
}

test "two inks form one stroke, and the copy keeps the color of each pixel" with scenarios {
  expected = """
      0         10
      01234567890
    0 :::::::::::
    1 E####+####E
    2 :::::-:::::
    3 :::::::::::

    # stroke   E endpoint   J junction   % solid   @ locked
    - take this pixel away   + put one here   ! its edit was rejected
    : paint

    Stroke 1: (0,1) to (10,1), 11 pixels in 2 straight runs
      (0,1) to (5,2): slope 1/5, steps 5 1, line -5 <= 1x - 5y < 0
      (5,2) to (10,1): slope -1/5, steps 1 5, line -15 <= -1x - 5y < -10

    Wobble at (5,2): steps 4 1 4 -> 9
      move (5,2) to (5,1), leaving g

    1 edit suggested, 0 rejected. 1 pixel to move, 0 to erase.

    """
  expected_of_copy = """
      0         10
      01234567890
    0 :::::::::::
    1 :::::@:::::
    2 :::::::::::
    3 :::::::::::

    # stroke   E endpoint   J junction   % solid   @ locked
    - take this pixel away   + put one here   ! its edit was rejected
    : paint

    No edits to suggest.

    """
  with_tool(() => {
    write_file("hill", two_inks)
    expect run_command("hill --ink kb -o clean") == CommandResult { stdout: expected }
    expect read_file("clean") == "aaaaaaaaaaa\nkkkkkbkkkkk\nggggggggggg\nggggggggggg\n"
    expect run_command("clean --ink b --lock 5,1") == CommandResult { stdout: expected_of_copy }
  })
}

test "with --ink, paint is marked, and each change says what it leaves" with scenarios {
  input = """
    ...kkkkkkkkkk...
    ..kkrrrrrrrrrk..
    .krrrrrrrrrrrrk.
    krrrrrrrrrrrrrrk
    krrrrrrrrrrrrrrk
    krrrrrrrrrrrrrrk
    .kkkkkkrkkkkkkk.
    .......k........

    """
  expected = """
      0         10
      0123456789012345
    0 ...-#########...
    1 ..##:::::::::#..
    2 .#::::::::::::#.
    3 #::::::::::::::#
    4 #::::::::::::::#
    5 #::::::::::::::#
    6 .######+#######.
    7 .......-........

    # stroke   E endpoint   J junction   % solid   @ locked
    - take this pixel away   + put one here   ! its edit was rejected
    : paint

    Stroke 1: a loop from (3,0), 35 pixels in 8 straight runs
      (3,0) to (12,0): slope 0/1, steps 10, line 0 <= 0x - 1y < 1
      (12,0) to (15,3): slope 1/1, steps 1 1 1 1, line 12 <= 1x - 1y < 13
      (15,3) to (15,5): slope 1/0, steps 3, line 15 <= 1x - 0y < 16
      (15,5) to (7,7): slope -1/7, steps 1 7 1, line -56 <= -1x - 7y < -49
      (7,7) to (0,5): slope 1/6, steps 1 6 1, line -35 <= 1x - 6y < -29
      (0,5) to (0,3): slope 1/0, steps 3, line 0 <= 1x - 0y < 1
      (0,3) to (3,1): slope -2/3, steps 1 1 2, line -9 <= -2x - 3y < -6
      (3,1) to (3,0): slope 1/0, steps 2, line 3 <= 1x - 0y < 4

    Doubled corner at (3,0)
      erase (3,0), leaving blank
    Wobble at (7,7): steps 4 1 4 -> 9
      move (7,7) to (7,6), leaving blank

    2 edits suggested, 0 rejected. 1 pixel to move, 1 to erase.

    """
  with_tool(() => {
    expect run_command("--ink k", input: input) == CommandResult { stdout: expected }
  })
}

test "a tie in the vote goes to the cell above" with scenarios {
  input = """
    aaaaaabbbbbb
    aaaaackccccc
    kkkkkkgkkkkk
    gggggggggggg
    kkkkhhhhhhhh
    gggkkddddddd
    gggggkkkdddd

    """
  expected = """
      0         10
      012345678901
    0 ::::::::::::
    1 ::::::-:::::
    2 E#####+####E
    3 ::::::::::::
    4 E##-::::::::
    5 :::##:::::::
    6 :::::##E::::

    # stroke   E endpoint   J junction   % solid   @ locked
    - take this pixel away   + put one here   ! its edit was rejected
    : paint

    Stroke 1: (0,2) to (11,2), 12 pixels in 2 straight runs
      (0,2) to (6,1): slope -1/6, steps 6 1, line -17 <= -1x - 6y < -11
      (6,1) to (11,2): slope 1/5, steps 1 5, line -3 <= 1x - 5y < 2

    Stroke 2: (0,4) to (7,6), 9 pixels in 3 straight runs
      (0,4) to (3,4): slope 0/1, steps 4, line -4 <= 0x - 1y < -3
      (3,4) to (3,5): slope 1/0, steps 2, line 3 <= 1x - 0y < 4
      (3,5) to (7,6): slope 1/3, steps 2 3, line -13 <= 1x - 3y < -10

    Wobble at (6,1): steps 4 1 4 -> 9
      move (6,1) to (6,2), leaving c
    Doubled corner at (3,4)
      erase (3,4), leaving g

    2 edits suggested, 0 rejected. 1 pixel to move, 1 to erase.

    """
  with_tool(() => {
    expect run_command("--ink k", input: input) == CommandResult { stdout: expected }
  })
}
