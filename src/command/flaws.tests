// How each kind of flaw is reported, with no options.
import server/scenarios { CommandResult, run_command }
import /src/main { with_tool }

test "a rejected edit is marked, and its reason is given" with scenarios {
  with_tool(() => {
    printed = run_command("", input: "@@\n..@@@\n.....@\n......@@\n........@@").stdout
    expect printed.contains("1 ..@@!\n")
    expect printed.contains("  rejected, as it would move a locked pixel: move (4,1) to (4,2)\n")
    expect printed.ends_with("0 edits suggested, 1 rejected. 0 pixels to move, 0 to erase.\n")
  })
}

test "of two doubled corners close together, the extra pixels are erased" with scenarios {
  input = """
    ##..........
    ..###.......
    ....##......
    .....###....
    ........##..
    ..........##

    """
  expected = """
      0         10
      012345678901
    0 E#..........
    1 ..##-.......
    2 ....##......
    3 .....-##....
    4 ........##..
    5 ..........#E

    # stroke   E endpoint   J junction   % solid   @ locked
    - take this pixel away   + put one here   ! its edit was rejected

    Stroke 1: (0,0) to (11,5), 14 pixels in 5 straight runs
      (0,0) to (4,1): slope 1/3, steps 2 3, line -1 <= 1x - 3y < 2
      (4,1) to (4,2): slope 1/0, steps 2, line 4 <= 1x - 0y < 5
      (4,2) to (5,2): slope 0/1, steps 2, line -2 <= 0x - 1y < -1
      (5,2) to (5,3): slope 1/0, steps 2, line 5 <= 1x - 0y < 6
      (5,3) to (11,5): slope 2/5, steps 3 2 2, line -5 <= 2x - 5y < 0

    Doubled corner at (4,1)
      erase (4,1)
    Doubled corner at (5,3)
      erase (5,3)

    2 edits suggested, 0 rejected. 0 pixels to move, 2 to erase.

    """
  with_tool(() => {
    expect run_command("", input: input) == CommandResult { stdout: expected }
  })
}

test "a line with two extra pixels close together comes out straight" with scenarios {
  input = """
    #................
    .###.............
    ...##............
    ....###..........
    .......##........
    .........##......
    ...........##....
    .............##..
    ...............##

    """
  expected = """
      0         10
      01234567890123456
    0 E................
    1 .##-.............
    2 ...##............
    3 ....-##..........
    4 .......##........
    5 .........##......
    6 ...........##....
    7 .............##..
    8 ...............#E

    # stroke   E endpoint   J junction   % solid   @ locked
    - take this pixel away   + put one here   ! its edit was rejected

    Stroke 1: (0,0) to (16,8), 19 pixels in 5 straight runs
      (0,0) to (3,1): slope 1/3, steps 1 3, line -2 <= 1x - 3y < 1
      (3,1) to (3,2): slope 1/0, steps 2, line 3 <= 1x - 0y < 4
      (3,2) to (4,2): slope 0/1, steps 2, line -2 <= 0x - 1y < -1
      (4,2) to (4,3): slope 1/0, steps 2, line 4 <= 1x - 0y < 5
      (4,3) to (16,8): slope 5/11, steps 3 2 2 2 2 2, line -13 <= 5x - 11y < -2

    Doubled corner at (3,1)
      erase (3,1)
    Doubled corner at (4,3)
      erase (4,3)

    2 edits suggested, 0 rejected. 0 pixels to move, 2 to erase.

    """
  with_tool(() => {
    expect run_command("", input: input) == CommandResult { stdout: expected }
  })
}

test "a bump with doubled corners becomes one straight row" with scenarios {
  input = """
    ....###....
    #####.#####

    """
  expected = """
      0         10
      01234567890
    0 ....---....
    1 E####+####E

    # stroke   E endpoint   J junction   % solid   @ locked
    - take this pixel away   + put one here   ! its edit was rejected

    Stroke 1: (0,1) to (10,1), 13 pixels in 5 straight runs
      (0,1) to (4,1): slope 0/1, steps 5, line -1 <= 0x - 1y < 0
      (4,1) to (4,0): slope 1/0, steps 2, line 4 <= 1x - 0y < 5
      (4,0) to (6,0): slope 0/1, steps 3, line 0 <= 0x - 1y < 1
      (6,0) to (6,1): slope 1/0, steps 2, line 6 <= 1x - 0y < 7
      (6,1) to (10,1): slope 0/1, steps 5, line -1 <= 0x - 1y < 0

    Doubled corner at (4,0)
      erase (4,0)
    Doubled corner at (6,0)
      erase (6,0)
    Wobble at (5,0): steps 4 1 4 -> 9
      move (5,0) to (5,1)

    3 edits suggested, 0 rejected. 1 pixel to move, 2 to erase.

    """
  with_tool(() => {
    expect run_command("", input: input) == CommandResult { stdout: expected }
  })
}

test "of two bumps side by side, the smaller is flattened" with scenarios {
  input = """
    ########...#..........
    ........###.##########

    """
  expected = """
      0         10        20
      0123456789012345678901
    0 E#######...-..........
    1 ........###+#########E

    # stroke   E endpoint   J junction   % solid   @ locked
    - take this pixel away   + put one here   ! its edit was rejected

    Stroke 1: (0,0) to (21,1), 22 pixels in 3 straight runs
      (0,0) to (10,1): slope 1/8, steps 8 3, line 0 <= 1x - 8y < 8
      (10,1) to (11,0): slope -1/1, steps 1 1, line -11 <= -1x - 1y < -10
      (11,0) to (21,1): slope 1/10, steps 1 10, line 2 <= 1x - 10y < 12

    Wobble at (11,0): steps 1 3 1 4 -> 1 8
      move (11,0) to (11,1)

    1 edit suggested, 0 rejected. 1 pixel to move, 0 to erase.

    """
  with_tool(() => {
    expect run_command("", input: input) == CommandResult { stdout: expected }
  })
}

test "a straight side keeps its steps when the tip of its point is erased" with scenarios {
  input = """
    #........
    #........
    .#.......
    .#.......
    .#.......
    ..#......
    ..#......
    ..#......
    ..#....##
    ...#.##..
    ...##....

    """
  expected = """
       012345678
     0 E........
     1 #........
     2 .#.......
     3 .#.......
     4 .#.......
     5 ..#......
     6 ..#......
     7 ..#......
     8 ..#....#E
     9 ...#.##..
    10 ...-#....

    # stroke   E endpoint   J junction   % solid   @ locked
    - take this pixel away   + put one here   ! its edit was rejected

    Stroke 1: (0,0) to (8,8), 16 pixels in 2 straight runs
      (0,0) to (3,10): slope 7/2, steps 2 3 4 2, line -2 <= 7x - 2y < 5
      (3,10) to (8,8): slope -1/2, steps 2 2 2, line -24 <= -1x - 2y < -22

    Doubled corner at (3,10)
      erase (3,10)

    1 edit suggested, 0 rejected. 0 pixels to move, 1 to erase.

    """
  with_tool(() => {
    expect run_command("", input: input) == CommandResult { stdout: expected }
  })
}

test "the sides of a small triangle keep their steps" with scenarios {
  input = """
    #...........
    ###.........
    .#.#........
    .#..#.......
    .#...##.....
    ..#....#....
    ..#.....#...
    ...#.....##.
    ...#......##
    ...#....##..
    ....#.##....
    ....##......

    """
  expected = """
       0         10
       012345678901
     0 E...........
     1 #J#.........
     2 .#.#........
     3 .#..#.......
     4 .#...##.....
     5 ..#....#....
     6 ..#.....#...
     7 ...#.....##.
     8 ...#......JE
     9 ...#....##..
    10 ....#.##....
    11 ....-#......

    # stroke   E endpoint   J junction   % solid   @ locked
    - take this pixel away   + put one here   ! its edit was rejected

    Stroke 1: (0,0) to (1,1), 3 pixels in 2 straight runs
      (0,0) to (0,1): slope 1/0, steps 2, line 0 <= 1x - 0y < 1
      (0,1) to (1,1): slope 0/1, steps 2, line -1 <= 0x - 1y < 0

    Stroke 2: (1,1) to (10,8), 11 pixels in 2 straight runs
      (1,1) to (10,7): slope 3/4, steps 2 1 1 2 1 1 2, line -1 <= 3x - 4y < 3
      (10,7) to (10,8): slope 1/0, steps 2, line 10 <= 1x - 0y < 11

    Stroke 3: (1,1) to (10,8), 17 pixels in 3 straight runs
      (1,1) to (1,4): slope 1/0, steps 4, line 1 <= 1x - 0y < 2
      (1,4) to (4,11): slope 5/2, steps 1 2 3 2, line -3 <= 5x - 2y < 2
      (4,11) to (10,8): slope -1/2, steps 2 2 2 1, line -27 <= -1x - 2y < -25

    Stroke 4: (10,8) to (11,8), 2 pixels in 1 straight run
      (10,8) to (11,8): slope 0/1, steps 2, line -8 <= 0x - 1y < -7

    Doubled corner at (4,11)
      erase (4,11)

    1 edit suggested, 0 rejected. 0 pixels to move, 1 to erase.

    """
  with_tool(() => {
    expect run_command("", input: input) == CommandResult { stdout: expected }
  })
}

test "a step that's out of order in a curve is a reversal" with scenarios {
  input = """
    #####...........
    .....###........
    ........####....
    ............##..
    ..............#.
    ...............#

    """
  expected = """
      0         10
      0123456789012345
    0 E####...........
    1 .....###+.......
    2 ........-###....
    3 ............##..
    4 ..............#.
    5 ...............E

    # stroke   E endpoint   J junction   % solid   @ locked
    - take this pixel away   + put one here   ! its edit was rejected

    Stroke 1: (0,0) to (15,5), 16 pixels in 3 straight runs
      (0,0) to (4,0): slope 0/1, steps 5, line 0 <= 0x - 1y < 1
      (4,0) to (13,3): slope 2/7, steps 1 3 4 2, line 2 <= 2x - 7y < 9
      (13,3) to (15,5): slope 1/1, steps 1 1 1, line 10 <= 1x - 1y < 11

    Reversal at (8,2): steps 5 3 4 2 -> 5 4 3 2
      move (8,2) to (8,1)

    1 edit suggested, 0 rejected. 1 pixel to move, 0 to erase.

    """
  with_tool(() => {
    expect run_command("", input: input) == CommandResult { stdout: expected }
  })
}

test "strokes that wait for one another are listed in the order that they get room" with scenarios {
  input = """
    #.....#..............
    #..#..#..#...........
    .#..#..#..#..........
    .#..#..#..#..........
    ..#..#..#..#.........
    ..#..#..#..#.........
    ...#..#..#..#........
    ...#..#..#..#........
    ....#..#..#..#.......
    ....#..#..#..#.......
    ....#..#..#..#.......
    ....#..#..#..#.......
    .....#..#..#..#......
    ......#..#..#..#.....
    .......#..#..#..#....
    .......#..#..#..#....
    ........#..#..#..#...
    ........#..#..#..#...
    .........#..#..#..#..
    .........#..#..#..#..
    ..........#..#..#..#.
    ..........#..#..#..#.
    ...........#..#..#..#
    ...........#..#..#..#

    """
  expected = """
       0         10        20
       012345678901234567890
     0 E.....E..............
     1 #..E..#..E...........
     2 .#..#..#..#..........
     3 .#..#..#..#..........
     4 ..#..#..#..#.........
     5 ..#..#..#..#.........
     6 ...#..#..#..#........
     7 ...#..#..#..#........
     8 ....#..#..#..#.......
     9 ....#..#..#..#.......
    10 ....-+.-+.-+.-+......
    11 ....-+.-+.-+.-+......
    12 .....-+.-+.-+.-+.....
    13 ......#..#..#..#.....
    14 .......#..#..#..#....
    15 .......#..#..#..#....
    16 ........#..#..#..#...
    17 ........#..#..#..#...
    18 .........#..#..#..#..
    19 .........#..#..#..#..
    20 ..........#..#..#..#.
    21 ..........#..#..#..#.
    22 ...........#..#..#..#
    23 ...........E..E..E..E

    # stroke   E endpoint   J junction   % solid   @ locked
    - take this pixel away   + put one here   ! its edit was rejected

    Stroke 1: (0,0) to (11,23), 24 pixels in 3 straight runs
      (0,0) to (4,9): slope 2/1, steps 2 2 2 2 2, line -1 <= 2x - 1y < 1
      (4,9) to (5,12): slope 3/1, steps 3 1, line 1 <= 3x - 1y < 4
      (5,12) to (11,23): slope 11/6, steps 1 1 2 2 2 2 2, line -17 <= 11x - 6y < -6

    Stroke 2: (6,0) to (17,23), 24 pixels in 3 straight runs
      (6,0) to (10,9): slope 2/1, steps 2 2 2 2 2, line 11 <= 2x - 1y < 13
      (10,9) to (11,12): slope 3/1, steps 3 1, line 19 <= 3x - 1y < 22
      (11,12) to (17,23): slope 11/6, steps 1 1 2 2 2 2 2, line 49 <= 11x - 6y < 60

    Stroke 3: (3,1) to (14,23), 23 pixels in 3 straight runs
      (3,1) to (7,9): slope 2/1, steps 1 2 2 2 2, line 5 <= 2x - 1y < 7
      (7,9) to (8,12): slope 3/1, steps 3 1, line 10 <= 3x - 1y < 13
      (8,12) to (14,23): slope 11/6, steps 1 1 2 2 2 2 2, line 16 <= 11x - 6y < 27

    Stroke 4: (9,1) to (20,23), 23 pixels in 3 straight runs
      (9,1) to (13,9): slope 2/1, steps 1 2 2 2 2, line 17 <= 2x - 1y < 19
      (13,9) to (14,12): slope 3/1, steps 3 1, line 28 <= 3x - 1y < 31
      (14,12) to (20,23): slope 11/6, steps 1 1 2 2 2 2 2, line 82 <= 11x - 6y < 93

    Wobble at (13,10): steps 2 4 1 1 2 -> 2 2 2 2 2
      move (13,10) to (14,10)
      move (13,11) to (14,11)
      move (14,12) to (15,12)
    Wobble at (11,12): steps 2 4 1 1 2 -> 2 2 2 2 2
      move (11,12) to (12,12)
      move (10,11) to (11,11)
      move (10,10) to (11,10)
    Wobble at (7,10): steps 2 4 1 1 2 -> 2 2 2 2 2
      move (7,10) to (8,10)
      move (7,11) to (8,11)
      move (8,12) to (9,12)
    Wobble at (5,12): steps 2 4 1 1 2 -> 2 2 2 2 2
      move (5,12) to (6,12)
      move (4,11) to (5,11)
      move (4,10) to (5,10)

    4 edits suggested, 0 rejected. 12 pixels to move, 0 to erase.

    """
  with_tool(() => {
    expect run_command("", input: input) == CommandResult { stdout: expected }
  })
}
