// --skip: which skips are accepted, and how a skipped edit is reported.
import server/scenarios { CommandResult, read_file, run_command, write_file }
import /src/main { with_tool }

const wide_bump = "######..######\n......##......\n"

test "a skip that's missing or malformed saves nothing" with scenarios {
  skip = each(
    "",
    "''",
    "6",
    "6,",
    ",1",
    "6,1,",
    "6,1,7,1",
    "a,b",
    "-6,1",
    "+6,1",
    "'6, 1'",
    "6,99999999999999999999",
  )
  with_tool(() => {
    outcome = run_command("-o clean --skip {skip}", input: wide_bump)
    expect outcome.exit_code == 2 and outcome.stdout == "" and outcome.stderr.contains("--skip")
    expect read_file("clean") is none
  })
}

test "a skip that names no suggested edit saves nothing" with scenarios {
  (others, skip) = each(
    ("", "6,0"),
    ("--lock 7,0", "6,1"),
    ("--max-pixels 1", "6,1"),
    ("--skip 6,1", "5,0"),
    ("", "99,99"),
  )
  message = "line-doctor: --skip {skip} isn't a pixel that a suggested edit would move or erase\n"
  with_tool(() => {
    expect run_command("-o clean {others} --skip {skip}", input: wide_bump)
      == CommandResult { exit_code: 2, stderr: message }
    expect read_file("clean") is none
  })
}

test "an edit may be skipped by any of its pixels, and more than once" with scenarios {
  expected = """
      0         10
      01234567890123
    0 E#####..#####E
    1 ......!!......

    # stroke   E endpoint   J junction   % solid   @ locked
    - take this pixel away   + put one here   ! its edit was rejected

    Stroke 1: (0,0) to (13,0), 14 pixels in 2 straight runs
      (0,0) to (7,1): slope 1/6, steps 6 2, line 0 <= 1x - 6y < 6
      (7,1) to (13,0): slope -1/6, steps 1 6, line -13 <= -1x - 6y < -7

    Wobble at (6,1): steps 5 2 5 -> 12
      rejected, as you skipped it: move (6,1) to (6,0), move (7,1) to (7,0)

    0 edits suggested, 1 rejected. 0 pixels to move, 0 to erase.

    """
  with_tool(() => {
    expect run_command("--skip 7,1 --skip {each("7,1", "6,1")}", input: wide_bump)
      == CommandResult { stdout: expected }
  })
}

test "a skipped edit is listed as rejected, and left out of the copy" with scenarios {
  input = """
    #####.#####
    .....#.....
    ...........
    #..........
    .#.........
    ..##.......
    ...#.......
    ....#......
    .....#.....

    """
  expected = """
      0         10
      01234567890
    0 E####+####E
    1 .....-.....
    2 ...........
    3 E..........
    4 .#.........
    5 ..#!.......
    6 ...#.......
    7 ....#......
    8 .....E.....

    # stroke   E endpoint   J junction   % solid   @ locked
    - take this pixel away   + put one here   ! its edit was rejected

    Stroke 1: (0,0) to (10,0), 11 pixels in 2 straight runs
      (0,0) to (5,1): slope 1/5, steps 5 1, line 0 <= 1x - 5y < 5
      (5,1) to (10,0): slope -1/5, steps 1 5, line -10 <= -1x - 5y < -5

    Stroke 2: (0,3) to (5,8), 7 pixels in 2 straight runs
      (0,3) to (3,5): slope 2/3, steps 1 1 2, line -11 <= 2x - 3y < -8
      (3,5) to (5,8): slope 3/2, steps 2 1 1, line -3 <= 3x - 2y < 0

    Wobble at (5,1): steps 4 1 4 -> 9
      move (5,1) to (5,0)
    Doubled corner at (3,5)
      rejected, as you skipped it: erase (3,5)

    1 edit suggested, 1 rejected. 1 pixel to move, 0 to erase.

    """
  expected_of_copy = """
      0         10
      01234567890
    0 E#########E
    1 ...........
    2 ...........
    3 E..........
    4 .#.........
    5 ..#-.......
    6 ...#.......
    7 ....#......
    8 .....E.....

    # stroke   E endpoint   J junction   % solid   @ locked
    - take this pixel away   + put one here   ! its edit was rejected

    Stroke 1: (0,0) to (10,0), 11 pixels in 1 straight run
      (0,0) to (10,0): slope 0/1, steps 11, line 0 <= 0x - 1y < 1

    Stroke 2: (0,3) to (5,8), 7 pixels in 2 straight runs
      (0,3) to (3,5): slope 2/3, steps 1 1 2, line -11 <= 2x - 3y < -8
      (3,5) to (5,8): slope 3/2, steps 2 1 1, line -3 <= 3x - 2y < 0

    Doubled corner at (3,5)
      erase (3,5)

    1 edit suggested, 0 rejected. 0 pixels to move, 1 to erase.

    """
  with_tool(() => {
    write_file("two", input)
    expect run_command("two --skip 3,5 -o clean") == CommandResult { stdout: expected }
    expect read_file("clean") == "###########\n...........\n" + input[2 * 12..]
    expect run_command("clean") == CommandResult { stdout: expected_of_copy }
  })
}

test "--skip works with --ink" with scenarios {
  input = """
    aaaaaaaaaaa
    kkkkkakkkkk
    gggggbggggg
    ggggggggggg
    ggggggggggg
    kkkkkgkkkkk
    sssssksssss
    sssssssssss

    """
  expected = """
      0         10
      01234567890
    0 :::::::::::
    1 E####:####E
    2 :::::!:::::
    3 :::::::::::
    4 :::::::::::
    5 E####+####E
    6 :::::-:::::
    7 :::::::::::

    # stroke   E endpoint   J junction   % solid   @ locked
    - take this pixel away   + put one here   ! its edit was rejected
    : paint

    Stroke 1: (0,1) to (10,1), 11 pixels in 2 straight runs
      (0,1) to (5,2): slope 1/5, steps 5 1, line -5 <= 1x - 5y < 0
      (5,2) to (10,1): slope -1/5, steps 1 5, line -15 <= -1x - 5y < -10

    Stroke 2: (0,5) to (10,5), 11 pixels in 2 straight runs
      (0,5) to (5,6): slope 1/5, steps 5 1, line -25 <= 1x - 5y < -20
      (5,6) to (10,5): slope -1/5, steps 1 5, line -35 <= -1x - 5y < -30

    Wobble at (5,2): steps 4 1 4 -> 9
      rejected, as you skipped it: move (5,2) to (5,1)
    Wobble at (5,6): steps 4 1 4 -> 9
      move (5,6) to (5,5), leaving s

    1 edit suggested, 1 rejected. 1 pixel to move, 0 to erase.

    """
  with_tool(() => {
    expect run_command("--ink kb --skip 5,2", input: input) == CommandResult { stdout: expected }
  })
}

test "skipped edits keep their places, and one that a lock rejected stays as it was"
    with scenarios {
  input = """
    #####.#####
    .....#.....
    ...........
    #####.#####
    .....#.....
    ...........
    #####.#####
    .....#.....
    ...........
    #####.#####
    .....#.....

    """
  expected = """
       0         10
       01234567890
     0 E####.####E
     1 .....!.....
     2 ...........
     3 E####.####E
     4 .....!.....
     5 ...........
     6 E####+####E
     7 .....-.....
     8 ...........
     9 E####.####E
    10 .....!.....

    # stroke   E endpoint   J junction   % solid   @ locked
    - take this pixel away   + put one here   ! its edit was rejected

    Stroke 1: (0,0) to (10,0), 11 pixels in 2 straight runs
      (0,0) to (5,1): slope 1/5, steps 5 1, line 0 <= 1x - 5y < 5
      (5,1) to (10,0): slope -1/5, steps 1 5, line -10 <= -1x - 5y < -5

    Stroke 2: (0,3) to (10,3), 11 pixels in 2 straight runs
      (0,3) to (5,4): slope 1/5, steps 5 1, line -15 <= 1x - 5y < -10
      (5,4) to (10,3): slope -1/5, steps 1 5, line -25 <= -1x - 5y < -20

    Stroke 3: (0,6) to (10,6), 11 pixels in 2 straight runs
      (0,6) to (5,7): slope 1/5, steps 5 1, line -30 <= 1x - 5y < -25
      (5,7) to (10,6): slope -1/5, steps 1 5, line -40 <= -1x - 5y < -35

    Stroke 4: (0,9) to (10,9), 11 pixels in 2 straight runs
      (0,9) to (5,10): slope 1/5, steps 5 1, line -45 <= 1x - 5y < -40
      (5,10) to (10,9): slope -1/5, steps 1 5, line -55 <= -1x - 5y < -50

    Wobble at (5,4): steps 4 1 4 -> 9
      rejected, as you skipped it: move (5,4) to (5,3)
    Wobble at (5,7): steps 4 1 4 -> 9
      move (5,7) to (5,6)
    Wobble at (5,10): steps 4 1 4 -> 9
      rejected, as you skipped it: move (5,10) to (5,9)
    Wobble at (5,1): steps 4 1 4 -> 9
      rejected, as it would cover a locked cell: move (5,1) to (5,0)

    1 edit suggested, 3 rejected. 1 pixel to move, 0 to erase.

    """
  with_tool(() => {
    expect run_command("--lock 5,0 --skip 5,10 --skip 5,4", input: input)
      == CommandResult { stdout: expected }
  })
}

test "an edit that needed the room from a skipped one is rejected" with scenarios {
  input = """
    ##..............
    ..##............
    ....####........
    ##......#.......
    ..##.....#......
    ....####..##....
    ##......#...##..
    ..##.....#....##
    ....####..##....
    ........#...##..
    .........#....##
    ..........##....
    ............##..
    ..............##

    """
  expected = """
       0         10
       0123456789012345
     0 E#..............
     1 ..##............
     2 ....##!!........
     3 E#......!.......
     4 ..##.....#......
     5 ....##!!..##....
     6 E#......!...##..
     7 ..##.....#....#E
     8 ....##--..##....
     9 ......++-...##..
    10 ........+#....#E
    11 ..........##....
    12 ............##..
    13 ..............#E

    # stroke   E endpoint   J junction   % solid   @ locked
    - take this pixel away   + put one here   ! its edit was rejected

    Stroke 1: (0,0) to (15,7), 16 pixels in 3 straight runs
      (0,0) to (5,2): slope 1/2, steps 2 2 2, line 0 <= 1x - 2y < 2
      (5,2) to (8,3): slope 1/3, steps 3 1, line -1 <= 1x - 3y < 2
      (8,3) to (15,7): slope 4/7, steps 1 1 2 2 2, line 5 <= 4x - 7y < 12

    Stroke 2: (0,3) to (15,10), 16 pixels in 3 straight runs
      (0,3) to (5,5): slope 1/2, steps 2 2 2, line -6 <= 1x - 2y < -4
      (5,5) to (8,6): slope 1/3, steps 3 1, line -10 <= 1x - 3y < -7
      (8,6) to (15,10): slope 4/7, steps 1 1 2 2 2, line -16 <= 4x - 7y < -9

    Stroke 3: (0,6) to (15,13), 16 pixels in 3 straight runs
      (0,6) to (5,8): slope 1/2, steps 2 2 2, line -12 <= 1x - 2y < -10
      (5,8) to (8,9): slope 1/3, steps 3 1, line -19 <= 1x - 3y < -16
      (8,9) to (15,13): slope 4/7, steps 1 1 2 2 2, line -37 <= 4x - 7y < -30

    Wobble at (6,8): steps 2 4 1 1 2 -> 2 2 2 2 2
      move (6,8) to (6,9)
      move (7,8) to (7,9)
      move (8,9) to (8,10)
    Wobble at (6,5): steps 2 4 1 1 2 -> 2 2 2 2 2
      rejected, as you skipped it: move (6,5) to (6,6), move (7,5) to (7,6), move (8,6) to (8,7)
    Wobble at (6,2): steps 2 4 1 1 2 -> 2 2 2 2 2
      rejected, as it would join two strokes: move (6,2) to (6,3), move (7,2) to (7,3), move (8,3) to (8,4)

    1 edit suggested, 2 rejected. 3 pixels to move, 0 to erase.

    """
  with_tool(() => {
    expect run_command("--skip 7,5", input: input) == CommandResult { stdout: expected }
  })
}
