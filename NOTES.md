# Notes

## Rules that must always hold
These hold for a colored sprite as they do for one ink.

1. A run is called straight only if one exact line, with whole-number slope terms, accounts for all its pixels.
2. Endpoints and junctions stay where they were drawn, and so does the end of a stroke on a solid area. A locked cell never changes, whether it's ink, paint or blank.
3. No edit breaks a stroke, and none joins two strokes. That goes for a closed outline too, and for strokes that already meet somewhere else.
4. The cleaned copy differs from the picture by exactly the pixels that are listed. Those changes, made by hand with their colors, give exactly the copy.
5. A line that is already exactly straight is left alone, and a straight side that ends in a sharp point keeps its steps. README.md's limits say what counts as either.
6. No pixel ends up more than one cell from where it was drawn.
7. The artist's own file is never overwritten.
8. No color leaks across a line, even at the picture's edge, and no patch of paint is wiped out or cut in two.
9. The pixels of a skipped edit stay as they were drawn, and no other pixel is moved or erased unless the report suggested just that without `--skip`.
10. A true line with only extra corner pixels comes out straight with nothing moved, unless a corner is square or can't safely go.

## Other rules
### The image and its copy
- A byte order mark at the start of the image is skipped, and lines end with LF or CR LF.
- Without `--ink`, the error for an unknown character mentions `--ink`.
- The picture is as wide as its longest row, and shorter rows end in blanks.
- The cleaned copy keeps the image's byte order mark, line endings and row lengths, except that a row grows if a pixel moves past its end. A new blank is a dot if the image has any, or else a space.

### Strokes and runs
- Pixels that share a side or a corner are connected. A stroke goes around a corner and not across it where it could do either, so a doubled corner isn't a junction.
- Ink in a filled square of four pixels is solid. Strokes end there, and it's never edited.
- Paint counts as blank in finding strokes, runs and flaws.
- The runs in the report are those of the picture as it was drawn. Neighboring runs share a pixel, and a closed loop's begin at the left of its top row.

### Doubled corners
- A corner is square, and kept, if two more pixels are in line with it on each side, unless the second of them is a doubled corner itself.
- If erasing some of a stroke's doubled corners would leave it one straight run, those are erased. Failing that, the same goes for leaving it straight apart from a junction or solid pixel that it ends on. Locked and square corners aren't among the choices.
- A bump with doubled corners loses its own corner pixels, and not its row's, if that leaves one that's narrow enough to flatten.

### Bumps
- A bump is flattened only if the stroke is straight for three pixels more than its width on each side. Where the stroke ends or turns a square corner sooner, one more than its width will do.
- Where two bumps lie side by side, and flattening the smaller leaves the stroke in as few straight runs, the smaller is tried first. It may then be as close to the stroke's end as it likes.

### Uneven steps
- These are taken as deliberate: an S curve whose steps change at least twice on each side (3 2 1 2 3), a diagonal between two parallel lines (4 1 1 4), a sharp point, and the step at the top of an arch.
- Each side of a bend or a sharp point is evened out by itself, so a wobble in the last two or three steps before the tip may be left.
- A true line's repeating steps (2 3 2 3 2 3) aren't reversals, even where it runs into a curve.
- The first and last steps of a line or a curve may be cut short without being a flaw.

### Paint
- A cell that ink leaves is colored by a vote of the cells that share a side with it, lie inside the picture, and are ink in neither the drawing nor the cleaned copy. Blank votes like any color, whether it's a dot or a space. The commonest wins, and a tie goes to the first of above, left, right and below. With no voters, the cell becomes blank.
- Two paint cells of one color are linked if they share a side, or share a corner whose other two cells weren't both drawn as ink. A patch is the cells that links connect. A move may cover a paint cell only if it has a link, and the cells that it's linked to stay connected without it, within the eight around it. Only paint that was drawn, and isn't covered yet, counts. The cells that one edit covers are judged one at a time, in the order that its moves are listed.
- An edit that takes a line past a cell without covering it is refused, "as it would spoil the paint", unless the cells beside the pixels that it takes away are all one color, on both sides of the line. Blank counts as a color there.
- An edit that would pull a line off an edge of the picture is refused for the same reason, unless the nearest cells along that edge that weren't drawn as ink have one color, on both sides of the spot. Blank counts as a color there too. A line that still touches the edge at that spot, with fewer pixels, isn't pulled off it.

### Locks and rejected edits
- Ink under a `--lock` is treated and marked like `@`, but keeps its own character in the copy. Locked paint or blank is never covered, and has no mark of its own.
- No cell changes twice in one run of the command. An edit that would need that is refused, so a second run on a very rough stroke may find more.
- Where several reasons refuse an edit, those about the ink come first, then a locked cell that it would cover, and then the paint.
- Only a pixel that was drawn is marked `!`. An edit that was rejected anyway may name a cell that a skipped edit would have filled, and that cell is shown as it was drawn.

### Skips
- `--skip` names an edit of the report that the same command gives without any `--skip`. That edit is listed as skipped even if another skip would have made it unsafe.
- After a skip, each later edit is judged again, in order, on the picture as it then is.
