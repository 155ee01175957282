# Notes

## Open questions
SPEC.md is a short brief, so these were decided without the owner.

- **What is a text image?** One character for each pixel, and one color of ink: `#` is ink, `@` is locked ink, and `.` or a space is blank. Any other character is an error, not a guess.
- **Is the corner of a box a doubled corner?** Not unless the user asks, since boxes are nearly always meant.
- **How large can a local edit be?** Three pixels, unless the user asks for another number. A bend that would take more is taken as meant, and isn't reported.

## Rules that must always hold
1. A run is called straight only if one exact line, with whole-number slope terms, accounts for all its pixels.
2. My endpoints, junctions and locked pixels stay where I drew them.
3. No edit breaks a stroke, and none joins two strokes.
4. The cleaned copy differs from my picture by exactly the pixels that are listed.
5. A line that is already exactly straight is left alone.
6. No pixel ends up more than one cell from where I drew it.
7. My own file is never overwritten.
