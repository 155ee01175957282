// --max-pixels: the most that one edit may change.
import server/scenarios { CommandResult, run_command }
import /src/main { with_tool }

test "--max-pixels limits the size of an edit" with scenarios {
  input = "######\n......#\n.......######"
  with_tool(() => {
    expect run_command("", input: input).stdout.contains("steps 6 1 6 -> 4 4 5")
    expect run_command("--max-pixels 2", input: input).stdout.ends_with("No edits to suggest.\n")
    expect run_command("--max-pixels 0", input: input).exit_code == 2
  })
}

test "if no edit within the limit is safe, the smallest is listed as rejected" with scenarios {
  input = """
    ##........
    ..###.....
    .....#....
    ...#..##..
    ...#....##

    """
  expected = """
      0123456789
    0 E#........
    1 ..##!.....
    2 .....#....
    3 ...E..##..
    4 ...E....#E

    # stroke   E endpoint   J junction   % solid   @ locked
    - take this pixel away   + put one here   ! its edit was rejected

    Stroke 1: (0,0) to (9,4), 10 pixels in 2 straight runs
      (0,0) to (5,2): slope 1/3, steps 2 3 1, line -1 <= 1x - 3y < 2
      (5,2) to (9,4): slope 1/2, steps 1 2 2, line 0 <= 1x - 2y < 2

    Stroke 2: (3,3) to (3,4), 2 pixels in 1 straight run
      (3,3) to (3,4): slope 1/0, steps 2, line 3 <= 1x - 0y < 4

    Wobble at (4,1): steps 2 3 1 2 -> 2 2 2 2
      rejected, as it would join two strokes: move (4,1) to (4,2)

    0 edits suggested, 1 rejected. 0 pixels to move, 0 to erase.

    """
  with_tool(() => {
    expect run_command("--max-pixels 1", input: input) == CommandResult { stdout: expected }
  })
}
