# Notes

## Open questions
SPEC.md is a brief, so these were decided without the office. Each is worth trying with a reader.

- **Which embosser?** The page is taken to be an even grid of dots 2.5 mm apart, the spacing within a braille cell. Cells are then 7.5 mm apart, a little more than in a book.
- **What's too small to feel?** A fingertip is taken to cover 5 by 5 dots.
- **What gives way when two things need the same dots?** A route never does. A label or a symbol moves a little, or is left off and reported. Texture always gives way.

## Rules that must always hold
1. A label on the page has exactly the dots that I wrote, at their own size, with nothing else in or beside its cells.
2. Rooms that touch have different textures, or the report names the pair.
3. I can follow a route from its first point to its last without lifting my finger.
4. There's no texture in the blank margin beside a route.
5. Whatever is too small to feel, or was left off the page, is in the report.
6. The embosser raises exactly the dots that were drawn.
