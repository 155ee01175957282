// Whole reports, with --ink, of edits that are rejected as they would spoil the paint.
import server/scenarios { CommandResult, run_command }
import /src/main { with_tool }

test "a highlight and a thin band of shading aren't covered" with scenarios {
  input = """
    rrrrrrrrrrr
    kkkkkwkkkkk
    .....k.....
    ...........
    rrrrhrhrrrr
    kkkkkhkkkkk
    .....k.....
    ...........
    rrrrrrrrrrr
    kkkkkrkkkkk
    rrrrrkrrrrr
    rrrrrrrrrrr

    """
  expected = """
       0         10
       01234567890
     0 :::::::::::
     1 E####:####E
     2 .....!.....
     3 ...........
     4 :::::::::::
     5 E####:####E
     6 .....!.....
     7 ...........
     8 :::::::::::
     9 E####+####E
    10 :::::-:::::
    11 :::::::::::

    # stroke   E endpoint   J junction   % solid   @ locked
    - take this pixel away   + put one here   ! its edit was rejected
    : paint

    Stroke 1: (0,1) to (10,1), 11 pixels in 2 straight runs
      (0,1) to (5,2): slope 1/5, steps 5 1, line -5 <= 1x - 5y < 0
      (5,2) to (10,1): slope -1/5, steps 1 5, line -15 <= -1x - 5y < -10

    Stroke 2: (0,5) to (10,5), 11 pixels in 2 straight runs
      (0,5) to (5,6): slope 1/5, steps 5 1, line -25 <= 1x - 5y < -20
      (5,6) to (10,5): slope -1/5, steps 1 5, line -35 <= -1x - 5y < -30

    Stroke 3: (0,9) to (10,9), 11 pixels in 2 straight runs
      (0,9) to (5,10): slope 1/5, steps 5 1, line -45 <= 1x - 5y < -40
      (5,10) to (10,9): slope -1/5, steps 1 5, line -55 <= -1x - 5y < -50

    Wobble at (5,10): steps 4 1 4 -> 9
      move (5,10) to (5,9), leaving r
    Wobble at (5,2): steps 4 1 4 -> 9
      rejected, as it would spoil the paint: move (5,2) to (5,1)
    Wobble at (5,6): steps 4 1 4 -> 9
      rejected, as it would spoil the paint: move (5,6) to (5,5)

    1 edit suggested, 2 rejected. 1 pixel to move, 0 to erase.

    """
  with_tool(() => {
    expect run_command("--ink k", input: input) == CommandResult { stdout: expected }
  })
}

test "a line isn't pulled off the picture's edge between two fills" with scenarios {
  input = """
    aaaaaaaaaaa
    kkkkkakkkkk
    gggggksssss

    """
  expected = """
      0         10
      01234567890
    0 :::::::::::
    1 E####:####E
    2 :::::!:::::

    # stroke   E endpoint   J junction   % solid   @ locked
    - take this pixel away   + put one here   ! its edit was rejected
    : paint

    Stroke 1: (0,1) to (10,1), 11 pixels in 2 straight runs
      (0,1) to (5,2): slope 1/5, steps 5 1, line -5 <= 1x - 5y < 0
      (5,2) to (10,1): slope -1/5, steps 1 5, line -15 <= -1x - 5y < -10

    Wobble at (5,2): steps 4 1 4 -> 9
      rejected, as it would spoil the paint: move (5,2) to (5,1)

    0 edits suggested, 1 rejected. 0 pixels to move, 0 to erase.

    """
  with_tool(() => {
    expect run_command("--ink k", input: input) == CommandResult { stdout: expected }
  })
}

test "a line leaves the picture's edge only where one color is on both sides" with scenarios {
  input = """
    gkaaaks
    gkaaaks
    gkaaaks
    gkaaaks
    gkaaaks
    gkaaaks
    kaaaaak
    kaaaaks
    .kaaaks
    .kaaaks
    .kaaaks
    .kaaaks
    .kaaaks
    .kaaaks

    """
  expected = """
       0123456
     0 :E:::E:
     1 :#:::#:
     2 :#:::#:
     3 :#:::#:
     4 :#:::#:
     5 :#:::#:
     6 !::::+-
     7 !::::#:
     8 .#:::#:
     9 .#:::#:
    10 .#:::#:
    11 .#:::#:
    12 .#:::#:
    13 .E:::E:

    # stroke   E endpoint   J junction   % solid   @ locked
    - take this pixel away   + put one here   ! its edit was rejected
    : paint

    Stroke 1: (1,0) to (1,13), 14 pixels in 2 straight runs
      (1,0) to (0,7): slope -6/1, steps 6 2, line -11 <= -6x - 1y < -5
      (0,7) to (1,13): slope 6/1, steps 1 6, line -7 <= 6x - 1y < -1

    Stroke 2: (5,0) to (5,13), 14 pixels in 2 straight runs
      (5,0) to (6,6): slope 6/1, steps 6 1, line 25 <= 6x - 1y < 31
      (6,6) to (5,13): slope -7/1, steps 1 7, line -48 <= -7x - 1y < -41

    Wobble at (6,6): steps 4 1 4 -> 9
      move (6,6) to (5,6), leaving s
    Wobble at (0,6): steps 5 2 5 -> 12
      rejected, as it would spoil the paint: move (0,6) to (1,6), move (0,7) to (1,7)

    1 edit suggested, 1 rejected. 1 pixel to move, 0 to erase.

    """
  with_tool(() => {
    expect run_command("--ink k", input: input) == CommandResult { stdout: expected }
  })
}

test "a line isn't taken past a cell of another color" with scenarios {
  input = """
    kaaaaaaaaa
    gkaaaaaaaa
    ggkaaaaaaa
    gggkkkaaaa
    ggggggkaaa
    ggggggkaaa
    ggggggkaaa
    gggggggkaa
    ggggggggka
    gggggggggk

    """
  expected = """
      0123456789
    0 E:::::::::
    1 :#::::::::
    2 ::#:::::::
    3 :::#!!::::
    4 ::::::!:::
    5 ::::::!:::
    6 ::::::#:::
    7 :::::::#::
    8 ::::::::#:
    9 :::::::::E

    # stroke   E endpoint   J junction   % solid   @ locked
    - take this pixel away   + put one here   ! its edit was rejected
    : paint

    Stroke 1: (0,0) to (9,9), 12 pixels in 4 straight runs
      (0,0) to (3,3): slope 1/1, steps 1 1 1 1, line 0 <= 1x - 1y < 1
      (3,3) to (5,3): slope 0/1, steps 3, line -3 <= 0x - 1y < -2
      (5,3) to (7,7): slope 3/1, steps 1 3 1, line 12 <= 3x - 1y < 15
      (7,7) to (9,9): slope 1/1, steps 1 1 1, line 0 <= 1x - 1y < 1

    Wobble at (4,3): steps 1 3 3 1 -> 1 1 1 1 1 1
      rejected, as it would spoil the paint: move (4,3) to (4,4), erase (5,3), erase (6,4), move (6,5) to (5,5)

    0 edits suggested, 1 rejected. 0 pixels to move, 0 to erase.

    """
  with_tool(() => {
    expect run_command("--ink k --max-pixels 4", input: input) == CommandResult { stdout: expected }
  })
}
