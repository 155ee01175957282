# Notes

## Open questions
SPEC.md is a short brief, so these were decided without the owner.

- **What is a text image?** One character for each pixel, and one color of ink: `#` is ink, `@` is locked ink, and `.` or a space is blank. A byte order mark at the start is skipped. Any other character is an error, not a guess. Lines end with LF or CR LF.
- **Is the corner of a box a doubled corner?** Not unless the user asks, since boxes are nearly always meant.
- **How large can a local edit be?** Three pixels, unless the user asks for another number. A bend that would take more is taken as meant, and isn't reported.
- **Is a line still "exactly straight" where it meets other ink?** Its steps are left alone if they're straight apart from the junction or solid pixel that it ends on. A doubled corner at that end is erased, unless the line runs on through it into that ink. Two true lines that overlap can also make doubled corners between them. Those can't be told from any others, so they're treated, though that takes a pixel from one of the lines. Where the two merge into one stroke, its steps may be evened out too. The alternative is to leave doubled corners alone wherever two lines could explain them, but then many that were drawn by mistake would stay too.
- **When is a straight side of a longer stroke "a line" (rule 5)?** When it meets the next side at a sharp point, or at a bend where the two part by more than 8 pixels, which is more than a circle's straight pieces do. Two lines of 40 pixels do that from a turn of about 20 degrees. Shorter sides and gentler bends can't be told from a curve, so they may be evened out as one: that happens to about 1 in 5 pairs of 10-pixel lines. Locking them prevents it. A lower number would spare more polygons, and miss more flaws in curves.
- **Which file is "my own" when the image comes through a pipe?** Any file that ends with the text that came in. `--out` won't change such a file, even if it's only a duplicate. If the pipeline altered the text, its file isn't recognized. The alternative is never to replace a file when the image is piped, which would stop the same command from being run twice.

## Rules that must always hold
1. A run is called straight only if one exact line, with whole-number slope terms, accounts for all its pixels.
2. My endpoints, junctions and locked pixels stay where I drew them. So does the end of a stroke on a solid area.
3. No edit breaks a stroke, and none joins two strokes. That goes for a closed outline too, and for strokes that already meet somewhere else.
4. The cleaned copy differs from my picture by exactly the pixels that are listed.
5. A line that is already exactly straight is left alone. The open questions say what counts as one where lines meet.
6. No pixel ends up more than one cell from where I drew it.
7. My own file is never overwritten.

## Other rules
- Pixels that share a side or a corner are connected. A stroke goes around a corner and not across it where it could do either, so a doubled corner isn't a junction.
- Ink in a filled square of four pixels is solid. Strokes end there, and it's never edited.
- The runs in the report are those of the picture as it was drawn. Neighboring runs share a pixel, and a closed loop's begin at the left of its top row.
- A corner is square, and kept, if two more pixels are in line with it on each side, unless the second of them is a doubled corner itself.
- These are taken as deliberate: an S curve whose steps change at least twice on each side (3 2 1 2 3), a diagonal between two parallel lines (4 1 1 4), a sharp point, and the step at the top of an arch.
- Each side of a bend is evened out by itself, so a wobble in the last two or three steps before the bend may be left.
- A true line's repeating steps (2 3 2 3 2 3) aren't reversals, even where it runs into a curve.
- The first and last steps of a line or a curve may be cut short without being a flaw.
- A bump is flattened only if the stroke is straight for three pixels more than its width on each side. Where the stroke ends or turns a square corner sooner, one more than its width will do.
- No cell changes twice in one run of the command. An edit that would need that is refused, so a second run on a very rough stroke may find more.
- The cleaned copy keeps the image's byte order mark, line endings and row lengths, except that a row grows if a pixel moves past its end. A new blank is a dot if the image has any, or else a space.
