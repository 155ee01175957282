# Reviews

## 2027-01-07, at e68a38c (after `--skip`)

### Bugs
**1. A stray pixel is kept, and up to three good ones are moved instead.** With no options:

    The image                 The copy                  The right copy
    ########...#..........    ############..........    ########..............
    ........###.##########    ............##########    ........##############

- **Right:** `move (11,0) to (11,1)`. That one pixel leaves one straight run, and it's safe, since the program makes just that edit with `--max-pixels 1` or `--lock 8,1`. SPEC.md asks for the smallest local edits, and README.md says "Each flaw gets the smallest edit that's safe."
- **Seen:** `Wobble at (8,1): steps 6 3 1 5 -> 10 5`, which moves (8,1), (9,1) and (10,1) up, and so shifts the line's step by four columns. The smaller edit isn't mentioned, and `--skip` can't bring it out.
- The same happens with the picture mirrored, and in upright lines. Of 1,513 true lines with one pixel displaced, 14 were straightened by moving two or three.

**2. Upright hatching with uneven tops takes nearly two minutes, where two seconds would do.** This prints a picture of 1024 by 1024, in which every other stroke begins one pixel lower:

    steps = [x for x, n in enumerate((2,2,2,2,4,1,1,2,2,2,2,2)) for _ in range(n)]
    ink = {(3*i + x, top + y) for top in range(0, 998, 26) for i in range(337)
           for y, x in enumerate(steps) if y >= i % 2}
    for y in range(1024): print("".join(".#"[(x, y) in ink] for x in range(1024)))

- **Right:** a few seconds. With level tops (`0` in place of `i % 2`), the picture needs as many edits, 13,143, and takes 2 s. README.md gives about 40 s for the slow case, and these strokes are short.
- **Seen:** 110 s. At 512 by 512 it's 10.6 s against 0.3 s, or 5 to 6 s with tops of random height. At 256 by 256 it's 1 s, so only large pictures suffer.

### For the owner to decide
- **Should a line that touches the picture's edge keep two fills apart?** With `--ink k`, this bump is flattened with no warning, and `g` and `s` then meet with no line between them. The same thing joins two blank areas, but the ticket's cases expect that, so it isn't counted as a bug. The paint bucket's tests don't cover it.

      aaaaaaaaaaa    aaaaaaaaaaa
      kkkkkakkkkk    kkkkkkkkkkk
      gggggksssss    ggggggsssss

- **Should an edit be allowed to punch a hole in a fill?** README.md's limits allow it in "a very heavy stroke", but a few doubled corners are enough. With `--ink k`, (2,3) below becomes a space, though `f` is the only paint. The report does say `leaving blank`. It happened to about 1 in 500 random sprites with flat fills.

      fkfffff    fkfffff
      fkfffff    ffkffff
      fkfffff    ffkffff
      fkkffff    ff kfff
      ffkkfff    fffkfff
      fffkkff    ffffkff
      ffffkff    ffffkff
      ffffkff    ffffkff
      ffffkkf    fffffkf
      fffffkf    fffffkf

- **Should a skip be allowed to leave a new flaw?** In the rows `###`, `..#` and `...###`, `--skip 2,0` still moves (3,2) to (3,1). That makes a doubled corner at (2,1), and the report doesn't say so. This is NOTES.md's first open question.
- **Should the short sides of a polygon be bent?** True lines from (0,0) to (10,1) and on to (20,9) get a `Reversal` that moves (10,1), the very corner, to (10,2). README.md's limits allow it.
- **Should `--out` replace an existing file when the image comes through a pipe?** `head -n 2 sheet | line-doctor -o sheet` replaces the whole sheet with two rows, which README.md warns of. And if the command before the pipe fails and prints nothing, an existing `--out` file is emptied, with exit code 0.

### What was tried, and held
- About 50,000 random pictures with a margin, and 97,000 runs with skips on them. They mixed rough and heavy strokes, outlines, close copies, paint, locks and every option. There was no panic, the copy always matched the report, and no locked or skipped cell changed. The numbers of pieces of ink and of enclosed areas stayed the same, no color crossed a line, and skips kept the list's order.
- About 62,000 more whose strokes could touch the edge. They showed the first question above, and no panic.
- 3,000 true lines were all left alone, and 3,000 with doubled corners all came out straight. Their printed runs fit their printed lines.
- `--out` as a link, a folder, standard output and the image under other names. Empty input, a byte order mark, CR LF, bytes that aren't text, malformed options, a full disk for the report, and the program piped into itself.
- Spirals, checkerboards and packed rough strokes of 512 by 512, which took 4 s at most.

## 2027-01-07, at 6a26a04 (a second look)
The review above looked at safety, skips and files. This one looked at whether the suggestions are right, on shapes whose answer is known. Each example uses no options.

### Bugs
**1. Where two doubled corners lie close together, the line's own pixel is erased and the extra one is kept.** That makes a wobble, which the program then mends by moving good pixels, or can't mend at all. This is a true line of slope 1/2, with (4,1) and (5,3) added:

    The image       The copy        The right copy
    ##..........    #...........    ##..........
    ..###.......    .##.........    ..##........
    ....##......    ...##.......    ....##......
    .....###....    .....###....    ......##....
    ........##..    ........##..    ........##..
    ..........##    ..........##    ..........##

- **Right:** erase (4,1) and (5,3), and move nothing. That leaves one straight run, and it's safe, since the program does just that with `--lock 5,2`. SPEC.md asks for the smallest local edits.
- **Seen:** it erases (4,1) and (5,2), and then moves (3,1) and (1,0) as a `Wobble`. That's four pixels where two would do.
- With the same two extra pixels on another line, the copy stays crooked. Take the steps 1 2 2 2 2 2 2 2 2 from (0,0), going down to the right, and add (3,1) and (4,3). The program erases (4,2), and then rejects its own `move (4,3) to (4,2)`. With `--lock 4,2` the copy is straight.
- A bump fares the same. In the rows `....###....` and `#####.#####`, it erases (4,1) and (6,1) from the row, which leaves a bump three pixels wide, and then rejects flattening it. With those two locked, it makes a straight row.
- Of true lines with extra corner pixels at random places, 43 of 4,003 with two, and 129 of 3,875 with three, had pixels moved or were left crooked, apart from those in the third question below. None of 3,912 with one did.

**2. A straight side is edited next to a sharp point.** These are true lines from (0,0) to (3,10) and on to (8,8), which meet at 85 degrees:

    The image    The copy     The right copy
    #........    #........    #........
    #........    #........    #........
    .#.......    .#.......    .#.......
    .#.......    .#.......    .#.......
    .#.......    .#.......    .#.......
    ..#......    ..#......    ..#......
    ..#......    ..#......    ..#......
    ..#......    ..#......    ..#......
    ..#....##    ...#...##    ..#....##
    ...#.##..    ...#.##..    ...#.##..
    ...##....    ....#....    ....#....

- **Right:** at most `erase (3,10)`. Rule 5 in NOTES.md leaves a straight line alone, and README.md says that a side "counts as a line if it meets the next side at a sharp point". The stroke turns a right angle at (3,10), and the report itself lists each side as one straight run. So this isn't the gentle bend that the review above asks about.
- **Seen:** it erases (3,10), and then reports `Wobble at (2,8): steps 3 4 1 1 -> 3 3 2 1`, and moves (2,8) to (3,8).
- The triangle with corners (4,11), (0,0) and (11,8) has its left side bent, by `move (3,7) to (2,7)`. Pixels were moved in 41 of 2,707 acute triangles that fit in 40 by 40, and in 121 of 76,972 pairs of lines that meet at 35 to 85 degrees. None were in 11,861 more pairs whose lines both had 40 pixels or more.

### For the owner to decide
- **Should a symmetric drawing stay symmetric?** Nothing promises it, though a test expects it of three ellipses. This arch comes out lopsided, as did 750 of 6,000 small mirrored arches with rough steps or doubled corners.

      ...####...    ....###...
      ..#....#..    ..##...##.
      ##......##    ##.......#

- **Should a short tick across a true line change its steps?** The line from (0,7) to (11,0) is left alone by itself. Cross it with the column (5,3) to (5,5), and (9,1) is moved to (9,2), four pixels from the tick. They share just one pixel, but README.md's limit on lines that merge may be meant to allow it.
- **Should two doubled corners in a slanted line pass for a box's corners?** The rows `##`, `..###`, `....#`, `....###`, `.......##` and `.........##` are a true line with (4,1) and (4,3) added. They get `No edits to suggest`, by NOTES.md's rule for square corners. `--all-corners` finds both, but it rounds real boxes too.
- **Should the report list a rejected edit that undoes a suggested one?** For the steps 2 3 1 1 3 2 4, it suggests `move (9,4) to (9,5)`, and then lists a rejected `Reversal at (9,5)` that begins `move (9,5) to (9,4)`. That heading names a cell that's blank in the drawing.

### What was tried, and held
- Circles of radius 1 to 129, and 1,953 ellipses up to 64 by 64, all stayed symmetric.
- 336 bumps, inward and outward on every side of a box, were all flattened.
- 30,000 rough drawings were cleaned again and again, and each settled without going in a circle.
- 6,000 drawings got the same copy with other drawings beside them on a sheet. 3,000 got the same edits when written with spaces, short rows and CR LF, and no edit was larger than `--max-pixels`.
- At about 1024 by 1024: noise, solid ink, heavy diagonals, a Hilbert curve with and without `--all-corners`, and nested circles with and without 2,000 locks took 4 s at most. The circles took 10 s with `--max-pixels 6`. One rough stroke of 4,096 pixels took 3 s at most.
- No run panicked.
