# Notes

## Rules that must always hold
1. A label on the page has exactly the dots that I wrote, at their own size, with nothing else in or beside its cells.
2. Rooms that touch have different textures, or the report names the pair.
3. I can follow a route from its first point to its last without lifting my finger.
4. There's no texture in the blank margin beside a route.
5. Whatever is too small to feel, or was left off the page, is in the report.
6. The embosser raises exactly the dots that were drawn.
7. Every door in my plan can be felt as a way through, or the report names it.
8. A door at any slant leaves a partition whole, and a level or upright one never opens a wall on the far side of a room's floor.
9. If a route's margin opens a wall past a partition from its door, the report names the route.
10. A label or symbol is in the room that I put it in, and never moves through a wall, or the report says that it's left off.
11. If a room's own walls shut a finger out of a part where a fingertip fits, the report names the room.
12. Every room in the key has at least three dots of its texture on the page, unless it's smooth.
13. Each legend entry is whole on one sheet, with its exact braille and nothing else within two dots, or is reported as left off.
14. A texture's sample matches the rooms that it names, and no others, or the report says so.
15. Rooms that touch, and have different textures without my legend lines, have different ones with them.
16. With a `corner` line, the page and each legend sheet have the whole mark, or the report says that it's left off. Without the line there's no mark, and nothing makes room for one.

## Other rules
These add to what SPEC.md and README.md say.

### Rooms
- A fingertip covers 5 by 5 dots. Rooms touch if one fingertip can be on both floors, so that includes corners and thick walls.
- Where rooms overlap, the smaller has the floor, or the later of two that are the same size. All their walls are drawn.
- A room is too small if a fingertip fits nowhere between its walls. It's partly too narrow if 25 or more dots of its floor are out of a fingertip's reach, or else if its walls run together, with at most one dot between them, for ten rows or columns. A slanted arm is measured between its exact walls, rounded right or down, so one that's just at that limit can be reported while its mirror image isn't.
- A room is cut apart if a square of 2 by 2 dots can't slide, along rows and columns, from the first place where a fingertip fits on its floor to each of the others. Only its own outline counts, so a door or a route doesn't join its parts, and another room's wall doesn't part them, even if it closes an archway. An opening that closes up isn't reported if there's another way round, or if no fingertip fits behind it, unless that makes the room partly too narrow. It's reported once, at the middle of the first place in reading order that can't be reached, and after any line that calls it partly too narrow. A room that's too small isn't also called cut apart.

### Textures
- Texture always gives way. It stays one dot from a wall or a doorway, two from a route, two above and below a label or symbol, and four to its left and right. It's only laid where a whole fingertip fits. A room that's left with no such place is reported and isn't in the key, unless it's `smooth`.
- The search for textures isn't exhaustive. In a very crowded plan it may report a conflict that another choice would avoid, but a room that has the floor for every texture except `dots` shares one only if its neighbors have all four. A room that's left blank still counts as having a texture, and can be named in a conflict. The same plan always gives the same page.

### Doors and partitions
- A door is level or upright only if it's exactly so in the plan's units.
- A wall is a partition if it's at 45 degrees or more to the door, and is more than a jog of one dot. For a slanted door, and for a route's widening, so is a wall that slants from the door by 1 in 4 or more, if it makes a sharp corner of a room with the door's wall. A partition keeps the dot where it meets the wall's other face, but not one on the door's own line, between the posts.
- A slanted door opens nothing past a partition that's at one of its posts, and leaves it even the dot on its own line. A partition is at a post if it's so on the page, or is within a quarter of a dot of it in the plan, measured along the door.
- A floor between two walls stops a door even if it's a sliver with no dot of its own. A room whose walls merge into one line has no floor.
- A door is judged for being blocked before routes clear their margins, and for gaps of one dot after. There are two exceptions for narrow doors. One that has a route, but no dot between its posts, needs a wall at a post, and is judged at the posts once routes have widened their doors. One with a single dot between its posts is judged straight ahead once they have.
- A slanted door's four dots of clearance are measured both from its own line and from the dot of wall that's nearest to that, along the rows or columns that cross it. Straight ahead, the line through a dot of its opening is barred by any wall that would block a door in that wall's own row or column. A line that only touches the corner of a wall's last dot is clear. So is one that goes through an opening in another face and clips its post, or meets a post of a face that's within two dots of the door's line.
- A partition counts against a slanted door straight ahead. Along the grid, the dots that a slanted door left standing for it don't count, but the door is then too small if each line that's clear straight ahead is a gap of one dot. Its other dots do count, so a door may be called blocked for a partition along its columns that a voter would walk past.
- A way of one dot is enough past the end of a wall, through a second door that barely overlaps the first, or beside a partition that leans over the door.

### Routes
- A route never gives way. Its margin may widen each face of a door that it goes through or ends in, by up to seven dots from a post on, and one more for each dot that the face is behind the door. It may not widen a door that only another route uses.
- A partition stops that widening if it comes within a dot of any face of the door's wall, unless it's between the posts. That includes a face up to four dots away that the route goes through by a second door. The route may take the dot where the partition meets the wall, in any face.
- A route is too small if it stays within four dots of its start. It's also reported if it crosses, joins or comes within the margin of another route, or of itself other than at a turn, which is its last nine steps. Each of a route's problems is reported once, at the first place.

### Labels, symbols and the corner mark
- A symbol or label needs two blank dots between it and any wall or route. It may move up to eight dots each way, to the nearest such place in its room. The straight line from its point's dot to its new middle may cross a route, but can't cross or touch a wall, even at its very end or where a door opens it. If there's no such place, or rounding puts its point on a wall or past one, even a partition of its own room, it's left off and reported. Symbols are placed before labels, and each in the plan's order.
- Braille cells are 7.5 mm apart. Any run of spaces in a label is one blank cell. For more, write U+2800.
- The corner mark is worth less than anything else, so one that's in place never adds a problem. A room's outline keeps it off even where a door opens that. Symbols and labels keep two dots from its square, as from a wall, and the report lists their moves. If that would change which of them are left off, they stay where they'd be without it, and the mark is left off. A sheet's first entry moves down just far enough to keep the same two dots, with the same lines of braille.

### The legend
- Legend lines get textures of their own in the plan's order, and each as few as it can. A line that can't have them for all its rooms waits until the later lines have had their turn, and then gets one for some of its rooms if any is left. A room that names the same texture as a room of another name doesn't hold back the rest of its line. A line that's left off gets none, and neither does a room that's left blank. If no entry would be shared anyway, the legend lines change no texture. A room in a conflict takes a texture that the legend's choices have freed, even one that's in the legend if it has no other.
- A legend line never moves a conflict to another pair of rooms, even if that would free an entry that's shared.
- Only `draw` reports a room that's left blank. The legend doesn't, though the room feels like a `smooth` sample.
- A legend line that's left off isn't also reported as shared, and its symbol or route isn't reported as missing from the legend.
- A meaning doesn't break at U+2800, and blank cells count toward a word's width. `legend label` stands for the labels that have just its cells, and not for a word of a longer one.

### Files
- A line ends at LF or CR LF. A CR by itself is a space, and doesn't end a comment.
- The first mistake in a plan stops the command, and no page is written.
- The page isn't written over its plan, by any name or through standard input or output. A plan that comes through a pipe can't be protected, so `cat plan | fingertips draw - -o plan` replaces it.
