# Pixel Art Line Doctor

Line Doctor is a command that helps pixel artists clean up their lines. It reads a picture that's written as text, finds the exactly straight runs in its one-pixel strokes, and suggests the smallest local edits for uneven stair steps and doubled corners. It leaves your picture as it is, and can save a cleaned copy.

## Cleaning a picture
Build the program once, from this folder:

    $ stet build -o tmp/line-doctor

Write your picture with one character for each pixel. `#` is ink, `@` is ink that's locked in place, and `.` or a space is blank.

    $ cat examples/hill.txt
    ..................#####...........
    ..............####.....####.......
    ............##.............##.....
    .........###................###...
    ........#......................#..
    .......#........................#.
    ......#..........................@
    .....#...........................#
    ....#............................#
    ...############.##################
    .##............#..................
    #.................................

Then give the program that file, and a name for the cleaned copy. With no file, it reads standard input.

    $ tmp/line-doctor examples/hill.txt -o tmp/clean.txt
       0         10        20        30
       0123456789012345678901234567890123
     0 ..................#####...........
     1 ..............####.....####.......
     2 ...........+##.............##.....
     3 .........##-................-##...
     4 ........#......................#..
     5 .......#........................#.
     6 ......#..........................@
     7 .....#...........................#
     8 ....#............................#
     9 ...#J##########+##################
    10 .##............-..................
    11 E.................................

    # stroke   E endpoint   J junction   % solid   @ locked
    - take this pixel away   + put one here   ! its edit was rejected

    Stroke 1: a loop from (4,9), 63 pixels in 10 straight runs
      (4,9) to (15,10): slope 1/11, steps 11 1, line -95 <= 1x - 11y < -84
      (15,10) to (33,9): slope -1/18, steps 1 18, line -195 <= -1x - 18y < -177
      (33,9) to (33,6): slope 1/0, steps 4, line 33 <= 1x - 0y < 34
      (33,6) to (30,3): slope 1/1, steps 1 1 1 1, line 27 <= 1x - 1y < 28
      (30,3) to (28,3): slope 0/1, steps 3, line -3 <= 0x - 1y < -2
      (28,3) to (28,2): slope 1/0, steps 2, line 28 <= 1x - 0y < 29
      (28,2) to (19,0): slope 1/4, steps 2 4 4, line 19 <= 1x - 4y < 23
      (19,0) to (12,2): slope -1/4, steps 2 4 2, line -21 <= -1x - 4y < -17
      (12,2) to (8,4): slope -1/3, steps 1 3 1, line -20 <= -1x - 3y < -17
      (8,4) to (4,9): slope -5/4, steps 1 1 1 1 2, line -56 <= -5x - 4y < -51

    Stroke 2: (4,9) to (0,11), 5 pixels in 1 straight run
      (4,9) to (0,11): slope -1/2, steps 2 2 1, line -22 <= -1x - 2y < -20

    Doubled corner at (28,3)
      erase (28,3)
    Wobble at (15,10): steps 4 1 4 -> 9
      move (15,10) to (15,9)
    Reversal at (11,3): steps 4 2 3 1 -> 4 3 2 1
      move (11,3) to (11,2)

    3 edits suggested, 0 rejected. 2 pixels to move, 1 to erase.

The report has a marked image, each stroke's straight runs, and every pixel to move or erase. Positions are (x,y) from (0,0) at the top left, so a positive slope goes down to the right. Steps are counted in pixels. Every pixel of a run satisfies its `line`, which is one pixel thick.

## What it looks for
- A **doubled corner** is a pixel that a stroke doesn't need, since those on each side of it touch.
- A **wobble** spoils a straight part, as in the steps 2 3 1 2, or a pixel that sticks out of a row. The steps 2 3 2 3 are a true line, and are left alone.
- A **reversal** is a step that's out of order in a curve, as in 5 3 4 2 1.

Each flaw gets the smallest edit that's safe. If none is, the smallest is listed as rejected, with the reason. The edits are made one flaw at a time, so their total may not be the least possible. NOTES.md says which shapes are taken as deliberate.

## Options and exit codes
| Option | What it does |
|-|-|
| `-o`, `--out PATH` | Saves a cleaned copy, in which only the listed pixels differ. It can't be the image itself. |
| `--ink COLORS` | Reads the image as a colored sprite, whose strokes are in these colors. |
| `--lock X,Y`, `--lock X1,Y1,X2,Y2` | Keeps a cell from changing, or a rectangle between two opposite corners, both included. It may be repeated, and works with or without `--ink`. |
| `--skip X,Y` | Turns down the suggested edit that would move or erase this pixel. It may be repeated. |
| `--max-pixels N` | Sets the most pixels that one edit may change, from 1 to 6. The default is 3. |
| `--all-corners` | Treats the square corners of boxes as doubled too. |

The program exits with 0 whether or not it finds flaws, and with 1 if the image has an unknown character. It exits with 2 for a wrong option, a lock outside the picture, a skip that names no suggested edit, an unreadable file, or an `--out` that's the image itself. It exits with 3 if it can't write.

## Colored sprites
With `--ink`, every visible ASCII character is a color, except that `.` and a space are still blank, and `@` is still locked ink. The colors that you name form the strokes together, and every other color, even `#`, is paint. In this sprite, the inks are `k` and `b`:

    $ cat examples/sprite.txt
    aaaaaaaaaaa
    kkkkkakkkkk
    gggggbggggg

    $ tmp/line-doctor examples/sprite.txt --ink kb -o tmp/clean.txt
      0         10
      01234567890
    0 :::::::::::
    1 E####+####E
    2 :::::-:::::

    # stroke   E endpoint   J junction   % solid   @ locked
    - take this pixel away   + put one here   ! its edit was rejected
    : paint

    Stroke 1: (0,1) to (10,1), 11 pixels in 2 straight runs
      (0,1) to (5,2): slope 1/5, steps 5 1, line -5 <= 1x - 5y < 0
      (5,2) to (10,1): slope -1/5, steps 1 5, line -15 <= -1x - 5y < -10

    Wobble at (5,2): steps 4 1 4 -> 9
      move (5,2) to (5,1), leaving g

    1 edit suggested, 0 rejected. 1 pixel to move, 0 to erase.

    $ cat tmp/clean.txt
    aaaaaaaaaaa
    kkkkkbkkkkk
    ggggggggggg

A moved pixel keeps its color, and the cell that it leaves takes the commonest color beside it. An edit is rejected if it would wipe out a highlight, cut a band of shading, leave a color on the wrong side of the line, let two colors meet at the picture's edge, or cover a locked cell. NOTES.md has the exact rules.

## Turning down a suggestion
Read the report, and run the same command again with `--skip X,Y` added. X,Y is any pixel that a suggested edit would move or erase, so the position in its heading will do. A cell that a pixel would only move to won't, and nor will a pixel that's only in a rejected edit. This keeps the bump under the hill, and shows the end of the report:

    $ tmp/line-doctor examples/hill.txt -o tmp/clean.txt --skip 15,10 | tail -n 8
    Doubled corner at (28,3)
      erase (28,3)
    Wobble at (15,10): steps 4 1 4 -> 9
      rejected, as you skipped it: move (15,10) to (15,9)
    Reversal at (11,3): steps 4 2 3 1 -> 4 3 2 1
      move (11,3) to (11,2)

    2 edits suggested, 1 rejected. 1 pixel to move, 1 to erase.

That whole edit is left out. Unlike with a lock, nothing is offered in its place, and the list keeps its order and its headings. A later edit that was only safe because of the skipped one is rejected too, with its own reason. In close hatching, where each stroke makes room for the next, that can be many.

## Limits
### A flaw isn't reported
- An edit changes at most three pixels, or `--max-pixels`. A bend that would take more is taken as meant, and isn't reported.
- The corner of a box isn't a doubled corner, unless you pass `--all-corners`.
- Two doubled corners may pass for a box's, and be kept. `--all-corners` finds them, but rounds real boxes too.

### A straight line is edited where it meets other ink
- Where a true line meets other ink, its steps are left alone if they're straight apart from the junction or solid pixel that it ends on. A doubled corner at that end is erased, unless the line runs on through it into that ink.
- Two true lines that overlap can make doubled corners between them. Those can't be told from any others, so they're treated, though that takes a pixel from one of the lines. Where the two merge into one stroke, its steps may be evened out too.
- A tick across a line may change its steps, even a few pixels away.

### A shape's straight side is smoothed like a curve
- A straight side of a longer stroke counts as a line if each of its ends is at a sharp point, a bend or the end of the stroke.
- A sharp point is one of about 90 degrees or less, where two straight pieces of at least five pixels meet with no other pixel between them. An erased tip doesn't count toward the five, and nor does a pixel beyond a junction. With shorter sides or a blunter tip, it can't be told from a curve.
- A bend is where two sides part by more than 8 pixels. Two lines of 40 pixels do that from a turn of about 20 degrees. Shorter sides and gentler bends can't be told from a curve, so they may be evened out as one: that happens to about 1 in 5 pairs of 10-pixel lines. Locking them prevents it.

### The edits aren't the ones that you'd choose
- A stray pixel in the last few of a line may be taken as part of it, and then several others move where that one would do. In the steps 3 2 3 2 3 2 3 2 3 2 3 2 4 1 3 2, five pixels move.
- A symmetric drawing may come out lopsided, since its flaws are treated one at a time.

### A fill gets a hole
- A cell that ink leaves becomes blank if each cell beside it is outside the picture or is ink, before or after the edits. That can make a hole in a fill, at the picture's edge or in a very heavy stroke. The report then says `leaving blank`, and locking that pixel prevents it.

### A rejected or skipped edit has an odd result
- A rejected edit may name a cell that a suggested one fills, though it's blank in the drawing.
- An edit right beside a skipped one is still made if it's safe, though without the other it may leave an uneven step or a new doubled corner. Skipping both prevents that.

### `--out` empties, replaces or refuses a file
- Empty input empties an existing `--out` file, as when the command before a pipe fails.
- When the image comes through a pipe, `--out` won't change any file that ends with its text, even if it's only a duplicate.
- If a pipeline alters the text, its file isn't recognized. So `tr x '#' < a | line-doctor -o a` does replace a.

### A large picture is slow
- A picture of 1024 by 1024 usually takes two to five seconds. Long, rough strokes are the slow case: a picture packed with them takes under a second at 256 by 256, and about 40 seconds at 1024 by 1024.

## What's proved
The program is written in Stet, whose compiler proves the statements in this section for every picture, whatever edits are proposed.

**The edits don't damage the drawing,** with or without `--skip`.
- No endpoint, junction, solid or locked pixel is moved or erased. The cleaned picture has just the same endpoints, junctions and solid pixels, and each junction has as many arms as it had.
- Nothing is broken or joined. Two pixels that stay where they were drawn are connected afterward exactly if they were before, and they're on one stroke exactly if they were before. That holds in a closed outline, and for strokes that meet somewhere else.
- Every stroke ends on the pixels that it did, even on a solid area.
- The edits that weren't rejected, all together, are the whole difference between the drawing and the cleaned picture, and every pixel that they list does differ.
- No pixel moves by more than one cell. Each move is from where a pixel was drawn to a cell that touches it and wasn't drawn as ink.
- No locked paint or blank is covered.
- No patch of paint is wiped out or cut in two. A patch is a connected area of one color, and some of each still shows, in one piece.

**Skipping an edit only takes edits away.**
- The pixels of a skipped edit stay where they were drawn.
- Every move or erasure is one that was suggested without `--skip`. With no skips, the suggestions are passed on untouched.
- The same edits are listed in the same order. One that was rejected anyway keeps its reason. Any other is marked as skipped if you named a pixel that it would move or erase, and only then.
- Any pixel that a suggested edit would move or erase can be skipped. If you name any other, no copy is saved and no report is made.

**The copy is your picture with just those edits.**
- The program accepts an image exactly if it has only the characters described above, apart from its line endings and a byte order mark. It finds just the colors, the ink and the `@` locks that the text shows.
- The copy is a valid image too, and it reads back as the cleaned picture, with the same locks. The report is made from the same edits.
- In the copy, only a cell that ink has come to or left changes its color, and a locked cell never does.
- A cell that ink has come to has the color of a pixel that's listed as moving there.
- A cell that ink has left takes its color from a cell that shares a side with it, and that isn't ink before or after the edits. If there's no such cell, it becomes blank, even in the middle of a fill.
- The program changes a file only by saving the copy, and only after a check has found that the file isn't the image. That check itself is only tested.

**A stroke's runs leave nothing out.** Laid end to end, they're the whole stroke, in order, and each begins on the last pixel of the one before.

The proofs stop at the printed report, and at the calls that read and save files. They don't say that any edit is ever made, that an edit is the smallest, or that the program never panics. Nor do they say that a line keeps two areas apart.

## What's checked as it runs
A run is called straight only if one exact line has all its pixels. The program checks that for each run, and stops if it's ever false. It's proved that no run skips the check.

## What's only tested
The statements in this section are tried on chosen and generated pictures, and aren't proved.

**Straight lines are recognized and kept.**
- The strokes in the report cover all the thin ink, and every straight run is recognized, with its smallest slope terms. On short paths, that's compared with trying all slopes.
- A true line is left alone when it's by itself, ends on a solid area, ends on or crosses a row or a column, or lies beside strokes that are edited. For a polygon's long sides, and where two slanted lines meet, only their steps are tested, since they can make a doubled corner. Short sides, and lines that overlap, can be edited, as the limits say.
- A true line with extra corner pixels comes out straight with nothing moved. On short paths, that's compared with trying every choice of corners.
- A straight side keeps its steps at a sharp point. That's tried with a line tool's sides of 6 to 11 pixels at every angle, in small triangles, and in large polygons.

**Flaws are found and mended.**
- Doubled corners, wobbles and reversals are found. No edit makes a new corner unless another is skipped, and no pixel is moved off the picture.
- No smaller edit is missed, in uneven steps or where two bumps lie side by side, and no edit is larger than `--max-pixels`.
- Close hatching is mended in good time, though each stroke has to wait for the next.
- A rejected edit is listed just once, with the right reason.
- After a skip, every other suggested edit is made if it's still safe.

**Colors stay on their own side of a line.**
- No color leaks across a line. The proofs say where a new color comes from, but only tests show that no line jumps over a cell of another color, or leaves the picture's edge between two colors.
- A cell that ink leaves gets the commonest color beside it, and paint may be covered whenever its patch stays in one piece around that cell.
- A paint bucket would fill as many separate areas afterward, if no stroke touches the picture's edge. At the edge, two areas of one color may become one.

**The command reads, prints and saves what it should.**
- `--ink`, `--lock` and `--skip` are read correctly, and so are the picture's width and height.
- The report prints what was found, so its edits, made by hand with their colors, give the cleaned copy.
- The copy keeps the image's size, byte order mark, line endings and blanks.
- Your image is recognized, and so isn't overwritten, when it has another name, is standard input, or comes unaltered through a pipe.

## Working on the code
NOTES.md has the rules that a change has to keep. Check one with `stet prove --thorough`, and then `stet test --thorough --scripts`.

| In src/ | What they do |
|-|-|
| main, locks, report | Read the command line, and print the report |
| picture, colors, format | Read the text image, and say what it means |
| point, edits | Define a position and a proposed edit |
| roles, strokes | Find endpoints and junctions, and follow the strokes between them |
| ruler, runs | Recognize digital straight segments, and break a stroke into the fewest |
| doctor, turns, chart | Go over the picture in rounds, and record the findings |
| straights, bends | Tell the straight strokes and sides, which are left alone |
| corners, chains, squares, halves, fits | Find doubled corners, and choose which to erase |
| bumps | Flatten pixels that stick out of a row or a column |
| steps, stairs, parts, intent, mends | Measure a stroke's steps, find where they stop being even, and propose edits |
| canvas, connection, routes, paint, patches | Accept or refuse each edit, with the proofs |
| skips | Leave out the edits that were turned down, and judge the rest again |
| copies, votes | Make the cleaned copy, and choose the colors that ink leaves |

A module's tests are beside it, in the .tests file of the same name. These are the others:

| Where | What they do |
|-|-|
| src/main.tests, src/command/ | Run the whole command on a simulated machine, with a file for each option |
| src/report.tests, src/sprites.tests | Hold the reports and copies of generated pictures to the rules, in one ink and in color |
| src/sketches.tests, src/figures.tests | Help a test to draw |
| src/outcomes.tests, src/printouts.tests | Help a test to read the findings, or the printed report |
| src/shapes.tests | Give a slow account of a picture's shape, which shares no code with the program |
| test/ | Run the built program on real files and pipes, and on pictures of 1024 by 1024 |
