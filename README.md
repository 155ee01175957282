# Pixel Art Line Doctor

A command that finds the exactly straight runs in a text image's one-pixel strokes, and suggests the smallest local edits for uneven stair steps and doubled corners.

    stet build -o tmp/line-doctor
    tmp/line-doctor examples/hill.txt -o tmp/clean.txt

In the image, each character is a pixel: `#` is ink, `@` is ink that's locked in place, and `.` or a space is blank. With no file, it reads standard input. It prints a marked image, each stroke's straight runs, and every pixel to move:

       0         10        20        30
       0123456789012345678901234567890123
     0 ..................#####...........
     1 ..............####.....####.......
     2 ...........+##.............##.....
     3 .........##-................-##...
     4 ........#......................#..
     5 .......#........................#.
     6 ......#..........................@
     7 .....#...........................#
     8 ....#............................#
     9 ...#J##########+##################
    10 .##............-..................
    11 E.................................

    # stroke   E endpoint   J junction   % solid   @ locked
    - take this pixel away   + put one here   ! its edit was rejected

    [the first stroke's ten runs are left out here]

    Stroke 2: (4,9) to (0,11), 5 pixels in 1 straight run
      (4,9) to (0,11): slope -1/2, steps 2 2 1, line -22 <= -1x - 2y < -20

    Doubled corner at (28,3)
      erase (28,3)
    Wobble at (15,10): steps 4 1 4 -> 9
      move (15,10) to (15,9)
    Reversal at (11,3): steps 4 2 3 1 -> 4 3 2 1
      move (11,3) to (11,2)

    3 edits suggested, 0 rejected. 2 pixels to move, 1 to erase.

Positions are (x,y) from (0,0) at the top left, so a positive slope goes down to the right. Steps are counted in pixels. Every pixel of a run satisfies its `line`, which is one pixel thick.

| Option | What it does |
|-|-|
| `-o`, `--out PATH` | Saves a cleaned copy, in which only the listed pixels differ. It can't be the image itself. |
| `--ink COLORS` | Reads the image as a colored sprite, whose strokes are in these colors. |
| `--lock X,Y`, `--lock X1,Y1,X2,Y2` | Keeps a cell from changing, or a rectangle between two opposite corners, both included. It may be repeated, and works with or without `--ink`. |
| `--skip X,Y` | Turns down the suggested edit that would move or erase this pixel. It may be repeated. |
| `--max-pixels N` | Sets the most pixels that one edit may change, from 1 to 6. The default is 3. |
| `--all-corners` | Treats the square corners of boxes as doubled too. |

It exits with 0 whether or not it finds flaws, with 1 if the image has an unknown character, with 2 for a wrong option, a lock outside the picture, a skip that names no suggested edit or an unreadable file, and with 3 if it can't write. A picture of 1024 by 1024 usually takes two to five seconds. Long, rough strokes are the slow case: a picture packed with them takes under a second at 256 by 256, and about 40 seconds at 1024 by 1024.

## Colored sprites
With `--ink kb`, every visible ASCII character is a color, except that `.` and a space are still blank, and `@` is still locked ink. Here `k` and `b` together form the strokes, and every other color, even `#`, is paint:

    The sprite     Marked         The copy
    aaaaaaaaaaa    :::::::::::    aaaaaaaaaaa
    kkkkkakkkkk    E####+####E    kkkkkbkkkkk
    gggggbggggg    :::::-:::::    ggggggggggg

    Wobble at (5,2): steps 4 1 4 -> 9
      move (5,2) to (5,1), leaving g

A moved pixel keeps its color, and the cell that it leaves takes the commonest color beside it. An edit is rejected if it would wipe out a highlight, cut a band of shading, leave a color on the wrong side of the line, let two colors meet at the picture's edge, or cover a locked cell. NOTES.md has the exact rules.

## Turning down a suggestion
Read the report, and run the same command again with `--skip X,Y` added. X,Y is any pixel that a suggested edit would move or erase, so the position in its heading will do. A cell that a pixel would only move to won't, and nor will a pixel that's only in a rejected edit.

    Wobble at (6,1): steps 5 2 5 -> 12
      rejected, as you skipped it: move (6,1) to (6,0), move (7,1) to (7,0)

That whole edit is left out. Unlike with a lock, nothing is offered in its place, and the list keeps its order and its headings. A later edit that was only safe because of the skipped one is rejected too, with its own reason. In close hatching, where each stroke makes room for the next, that can be many.

## What it looks for
- A **doubled corner** is a pixel that a stroke doesn't need, since those on each side of it touch.
- A **wobble** spoils a straight part, as in the steps 2 3 1 2, or a pixel that sticks out of a row. The steps 2 3 2 3 are a true line, and are left alone.
- A **reversal** is a step that's out of order in a curve, as in 5 3 4 2 1.

Each flaw gets the smallest edit that's safe. If none is, the smallest is listed as rejected, with the reason. The edits are made one flaw at a time, so their total may not be the least possible. NOTES.md says which shapes are taken as deliberate.

## Limits
- The corner of a box isn't a doubled corner, unless you pass `--all-corners`.
- An edit changes at most three pixels, or `--max-pixels`. A bend that would take more is taken as meant, and isn't reported.
- Where a true line meets other ink, its steps are left alone if they're straight apart from the junction or solid pixel that it ends on. A doubled corner at that end is erased, unless the line runs on through it into that ink.
- Two true lines that overlap can make doubled corners between them. Those can't be told from any others, so they're treated, though that takes a pixel from one of the lines. Where the two merge into one stroke, its steps may be evened out too.
- A straight side of a longer stroke counts as a line if each of its ends is at a sharp point, a bend or the end of the stroke.
- A sharp point is one of about 90 degrees or less, where two straight pieces of at least five pixels meet with no other pixel between them. An erased tip doesn't count toward the five, and nor does a pixel beyond a junction. With shorter sides or a blunter tip, it can't be told from a curve.
- A bend is where two sides part by more than 8 pixels. Two lines of 40 pixels do that from a turn of about 20 degrees. Shorter sides and gentler bends can't be told from a curve, so they may be evened out as one: that happens to about 1 in 5 pairs of 10-pixel lines. Locking them prevents it.
- A stray pixel in the last few of a line may be taken as part of it, and then several others move where that one would do.
- A symmetric drawing may come out lopsided, since its flaws are treated one at a time.
- A tick across a line may change its steps, even a few pixels away.
- Two doubled corners may pass for a box's, and be kept. `--all-corners` finds them, but rounds real boxes too.
- A rejected edit may name a cell that a suggested one fills, though it's blank in the drawing.
- A cell that ink leaves becomes blank if each cell beside it is outside the picture or is ink, before or after the edits. That can make a hole in a fill, at the picture's edge or in a very heavy stroke. The report then says `leaving blank`, and locking that pixel prevents it.
- An edit right beside a skipped one is still made if it's safe, though without the other it may leave an uneven step or a new doubled corner. Skipping both prevents that.
- Empty input empties an existing `--out` file, as when the command before a pipe fails.
- When the image comes through a pipe, `--out` won't change any file that ends with its text, even if it's only a duplicate. If the pipeline altered the text, its file isn't recognized.

## What's proved
Whatever edits are proposed, for any picture:
- No endpoint, junction, solid or locked pixel is moved or erased. The cleaned picture has just the same endpoints, junctions and solid pixels, and each junction has as many arms as it had.
- Nothing is broken or joined. Two pixels that stay where they were drawn are connected afterward exactly if they were before, and they're on one stroke exactly if they were before. That holds in a closed outline, and for strokes that meet somewhere else.
- Every stroke ends on the pixels that it did, even on a solid area.
- The edits that weren't rejected, all together, are the whole difference between the drawing and the cleaned picture, and every pixel that they list does differ.
- Each move is from where a pixel was drawn to a cell that touches it and wasn't drawn as ink, so no pixel is moved again.
- No locked paint or blank is covered.
- No patch of paint is wiped out or cut in two. A patch is connected cells of one color, as NOTES.md defines it. Some of each still shows, in one piece.

With `--skip`, all of that still holds, and:
- The pixels of a skipped edit stay where they were drawn.
- Every move or erasure is one that was suggested without `--skip`. With no skips, the suggestions are passed on untouched.
- The same edits are listed in the same order. One that was rejected anyway keeps its reason. Any other is marked as skipped if you named a pixel that it would move or erase, and only then.
- Any pixel that a suggested edit would move or erase can be skipped. If you name any other, no copy is saved and no report is made.

From the text that's read to the copy that's saved:
- The reader accepts just the texts that are described above and in NOTES.md, and finds just the colors, the ink and the `@` locks that they show.
- The copy is valid text that the reader accepts, and it reads back as the cleaned picture, with the same locks. The report is made from the same edits.
- In the copy, only a cell that ink has come to or left changes its color, and a locked cell never does.
- A cell that ink has come to has the color of a pixel that's listed as moving there.
- A cell that ink has left takes its color from a cell that shares a side with it, and that isn't ink before or after the edits. If there's no such cell, it becomes blank, even in the middle of a fill.
- The program changes a file only by saving the copy, and only after a check has found that the file isn't the image. That check itself is only tested.

And of the runs:
- Laid end to end, a stroke's runs are the whole stroke, in order, and each begins on the last pixel of the one before.

The proofs stop at the printed report, and at the calls that read and save files. They don't say that any edit is ever made, that an edit is the smallest, or that the program never panics. Nor do they say that a line keeps two areas apart.

## What's checked as it runs
Every pixel of a run is checked against the run's line before it's called straight, and it's proved that no run skips that check.

## What's only tested
- That the strokes in the report cover all the thin ink, and that every straight run is recognized, with its smallest slope terms. Runs are compared with trying all slopes on short paths.
- That a true line is left alone: by itself, ending on a solid area, ending on or crossing a row or a column, and beside strokes that are edited. For a polygon's long sides, and where two slanted lines meet, only their steps are tested, since they can make a doubled corner. Short sides, and lines that overlap, can be edited (see Limits).
- That a true line with extra corner pixels comes out straight with nothing moved. On short paths, that's compared with trying every choice of corners.
- That a straight side keeps its steps at a sharp point: with a line tool's sides of 6 to 11 pixels at every angle, in small triangles, and in large polygons.
- Finding the flaws, that no edit makes a corner unless another is skipped, and that no pixel is moved off the picture.
- That no smaller edit was missed, in uneven steps and where two bumps lie side by side.
- That close hatching is mended in good time, though each stroke has to wait for the next.
- That a rejected edit is listed, and just once, and that no edit is larger than `--max-pixels`.
- That after a skip, every other suggested edit is made if it's still safe.
- That no color leaks across a line. The proofs say where a new color comes from. That no line jumps over a cell of another color, or leaves the picture's edge between two colors, is only tested.
- Which color wins a vote, and that paint is covered whenever the rule allows it.
- Reading `--ink`, `--lock` and `--skip`, where the picture's edges are, and which reason is given for a rejection.
- That a paint bucket would fill as many separate areas afterward, if no stroke touches the picture's edge. At the edge, two areas of one color may become one.
- That the report prints what was found, so that its edits, made by hand with their colors, give the cleaned copy.
- That the copy keeps the image's size, byte order mark, line endings and blanks.
- Telling that a file is the image, under another name, as standard input or through a pipe. A pipe's file is known only by its text, so `tr x '#' < a | line-doctor -o a` does replace a.

## The code
| In src/ | What it does |
|-|-|
| main, locks, report | The command line, and what's printed |
| picture, colors, format | The text image, and what it means |
| roles, strokes | Find endpoints and junctions, and follow the strokes between them |
| ruler, runs | Recognize digital straight segments, and break a stroke into the fewest |
| straights, bends, stairs, parts, intent | Pass over straight strokes and sides, measure the others' steps, and find where they stop being even |
| corners, fits, bumps, steps, mends | Propose edits |
| canvas, connection, routes, paint, patches | Accept or refuse each edit, with the proofs |
| doctor, chart | Go over the picture, and record the findings |
| skips | Leave out the edits that were turned down, and judge the rest again |
| copies, votes | Make the cleaned copy, and choose the colors that ink leaves |
