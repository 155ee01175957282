# Reviews

## 2027-01-07, at e68a38c (after `--skip`)

### Bugs
**1. A stray pixel is kept, and up to three good ones are moved instead.** With no options:

    The image                 The copy                  The right copy
    ########...#..........    ############..........    ########..............
    ........###.##########    ............##########    ........##############

- **Right:** `move (11,0) to (11,1)`. That one pixel leaves one straight run, and it's safe, since the program makes just that edit with `--max-pixels 1` or `--lock 8,1`. SPEC.md asks for the smallest local edits, and README.md says "Each flaw gets the smallest edit that's safe."
- **Seen:** `Wobble at (8,1): steps 6 3 1 5 -> 10 5`, which moves (8,1), (9,1) and (10,1) up, and so shifts the line's step by four columns. The smaller edit isn't mentioned, and `--skip` can't bring it out.
- The same happens with the picture mirrored, and in upright lines. Of 1,513 true lines with one pixel displaced, 14 were straightened by moving two or three.

**2. Upright hatching with uneven tops takes nearly two minutes, where two seconds would do.** This prints a picture of 1024 by 1024, in which every other stroke begins one pixel lower:

    steps = [x for x, n in enumerate((2,2,2,2,4,1,1,2,2,2,2,2)) for _ in range(n)]
    ink = {(3*i + x, top + y) for top in range(0, 998, 26) for i in range(337)
           for y, x in enumerate(steps) if y >= i % 2}
    for y in range(1024): print("".join(".#"[(x, y) in ink] for x in range(1024)))

- **Right:** a few seconds. With level tops (`0` in place of `i % 2`), the picture needs as many edits, 13,143, and takes 2 s. README.md gives about 40 s for the slow case, and these strokes are short.
- **Seen:** 110 s. At 512 by 512 it's 10.6 s against 0.3 s, or 5 to 6 s with tops of random height. At 256 by 256 it's 1 s, so only large pictures suffer.

### For the owner to decide
- **Should a line that touches the picture's edge keep two fills apart?** With `--ink k`, this bump is flattened with no warning, and `g` and `s` then meet with no line between them. The same thing joins two blank areas, but the ticket's cases expect that, so it isn't counted as a bug. The paint bucket's tests don't cover it.

      aaaaaaaaaaa    aaaaaaaaaaa
      kkkkkakkkkk    kkkkkkkkkkk
      gggggksssss    ggggggsssss

- **Should an edit be allowed to punch a hole in a fill?** README.md's limits allow it in "a very heavy stroke", but a few doubled corners are enough. With `--ink k`, (2,3) below becomes a space, though `f` is the only paint. The report does say `leaving blank`. It happened to about 1 in 500 random sprites with flat fills.

      fkfffff    fkfffff
      fkfffff    ffkffff
      fkfffff    ffkffff
      fkkffff    ff kfff
      ffkkfff    fffkfff
      fffkkff    ffffkff
      ffffkff    ffffkff
      ffffkff    ffffkff
      ffffkkf    fffffkf
      fffffkf    fffffkf

- **Should a skip be allowed to leave a new flaw?** In the rows `###`, `..#` and `...###`, `--skip 2,0` still moves (3,2) to (3,1). That makes a doubled corner at (2,1), and the report doesn't say so. This is NOTES.md's first open question.
- **Should the short sides of a polygon be bent?** True lines from (0,0) to (10,1) and on to (20,9) get a `Reversal` that moves (10,1), the very corner, to (10,2). README.md's limits allow it.
- **Should `--out` replace an existing file when the image comes through a pipe?** `head -n 2 sheet | line-doctor -o sheet` replaces the whole sheet with two rows, which README.md warns of. And if the command before the pipe fails and prints nothing, an existing `--out` file is emptied, with exit code 0.

### What was tried, and held
- About 50,000 random pictures with a margin, and 97,000 runs with skips on them. They mixed rough and heavy strokes, outlines, close copies, paint, locks and every option. There was no panic, the copy always matched the report, and no locked or skipped cell changed. The numbers of pieces of ink and of enclosed areas stayed the same, no color crossed a line, and skips kept the list's order.
- About 62,000 more whose strokes could touch the edge. They showed the first question above, and no panic.
- 3,000 true lines were all left alone, and 3,000 with doubled corners all came out straight. Their printed runs fit their printed lines.
- `--out` as a link, a folder, standard output and the image under other names. Empty input, a byte order mark, CR LF, bytes that aren't text, malformed options, a full disk for the report, and the program piped into itself.
- Spirals, checkerboards and packed rough strokes of 512 by 512, which took 4 s at most.
