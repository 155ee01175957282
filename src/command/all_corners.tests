// --all-corners: treating square corners as doubled too.
import server/scenarios { CommandResult, run_command }
import /src/main { with_tool }

test "the corner of a box is erased only with --all-corners" with scenarios {
  input = "###\n..#\n..#"
  with_tool(() => {
    expect run_command("", input: input).stdout.ends_with("No edits to suggest.\n")
    printed = run_command("--all-corners", input: input).stdout
    expect printed.contains("\nDoubled corner at (2,0)\n  erase (2,0)\n")
    expect printed.ends_with("1 edit suggested, 0 rejected. 0 pixels to move, 1 to erase.\n")
  })
}

test "a box loses each of its corners but a locked one" with scenarios {
  input = """
    #####
    #...#
    #...#
    #...#
    ####@

    """
  expected = """
      01234
    0 -###-
    1 #...#
    2 #...#
    3 #...#
    4 -###!

    # stroke   E endpoint   J junction   % solid   @ locked
    - take this pixel away   + put one here   ! its edit was rejected

    Stroke 1: a loop from (0,0), 16 pixels in 4 straight runs
      (0,0) to (4,0): slope 0/1, steps 5, line 0 <= 0x - 1y < 1
      (4,0) to (4,4): slope 1/0, steps 5, line 4 <= 1x - 0y < 5
      (4,4) to (0,4): slope 0/1, steps 5, line -4 <= 0x - 1y < -3
      (0,4) to (0,0): slope 1/0, steps 5, line 0 <= 1x - 0y < 1

    Doubled corner at (0,0)
      erase (0,0)
    Doubled corner at (4,0)
      erase (4,0)
    Doubled corner at (0,4)
      erase (0,4)
    Doubled corner at (4,4)
      rejected, as it would move a locked pixel: erase (4,4)

    3 edits suggested, 1 rejected. 0 pixels to move, 3 to erase.

    """
  with_tool(() => {
    expect run_command("--all-corners", input: input) == CommandResult { stdout: expected }
  })
}
