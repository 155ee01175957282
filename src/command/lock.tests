// --lock: which locks are accepted, and what they hold.
import server/scenarios { CommandResult, read_file, run_command }
import /src/main { with_tool }

test "a lock that's malformed or outside the picture saves nothing" with scenarios {
  lock = each("", "1", "1,2,3", "a,b", "12,0", "0,5", "-1,0", "0,-1", "0,0,12,4", "0,5,0,0")
  with_tool(() => {
    outcome = run_command("in -o clean --lock 0,0 --lock={lock}")
    expect outcome.exit_code == 2 and outcome.stdout == "" and outcome.stderr.contains("--lock")
    expect read_file("clean") is none
  })
}

test "a lock may lie past the end of a short row, but not below the last" with scenarios {
  input = "#\r\n...#\r\n"
  message = "line-doctor: --lock 0,2 reaches outside the picture, which is 4 by 2\n"
  with_tool(() => {
    expect run_command("--lock 3,0", input: input) == run_command("", input: input)
    expect run_command("--lock 4,1", input: input).exit_code == 2
    expect run_command("--lock 0,2", input: input)
      == CommandResult { exit_code: 2, stderr: message }
  })
}

test "--lock holds a cell or a rectangle, whether it's ink or blank" with scenarios {
  input = """
    #####.#####
    .....#.....
    ...........
    #####.#####
    .....#.....
    ...........
    #####.#####
    .....#.....

    """
  expected = """
      0         10
      01234567890
    0 E####.####E
    1 .....!.....
    2 ...........
    3 @@@@@.@###E
    4 .....!.....
    5 ...........
    6 E####+####E
    7 .....-.....

    # stroke   E endpoint   J junction   % solid   @ locked
    - take this pixel away   + put one here   ! its edit was rejected

    Stroke 1: (0,0) to (10,0), 11 pixels in 2 straight runs
      (0,0) to (5,1): slope 1/5, steps 5 1, line 0 <= 1x - 5y < 5
      (5,1) to (10,0): slope -1/5, steps 1 5, line -10 <= -1x - 5y < -5

    Stroke 2: (0,3) to (10,3), 11 pixels in 2 straight runs
      (0,3) to (5,4): slope 1/5, steps 5 1, line -15 <= 1x - 5y < -10
      (5,4) to (10,3): slope -1/5, steps 1 5, line -25 <= -1x - 5y < -20

    Stroke 3: (0,6) to (10,6), 11 pixels in 2 straight runs
      (0,6) to (5,7): slope 1/5, steps 5 1, line -30 <= 1x - 5y < -25
      (5,7) to (10,6): slope -1/5, steps 1 5, line -40 <= -1x - 5y < -35

    Wobble at (5,7): steps 4 1 4 -> 9
      move (5,7) to (5,6)
    Wobble at (5,1): steps 4 1 4 -> 9
      rejected, as it would move a locked pixel: move (5,1) to (5,0)
    Wobble at (5,4): steps 4 1 4 -> 9
      rejected, as it would cover a locked cell: move (5,4) to (5,3)

    1 edit suggested, 2 rejected. 1 pixel to move, 0 to erase.

    """
  with_tool(() => {
    expect run_command("--lock 5,1 --lock 6,3,0,2 -o clean", input: input)
      == CommandResult { stdout: expected }
    expect read_file("clean") == input.first_bytes(6 * 12) + "###########\n...........\n"
  })
}
