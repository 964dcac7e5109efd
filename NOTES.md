# Notes

## Rules that must always hold
1. A label on the page has exactly the dots that I wrote, at their own size, with nothing else in or beside its cells.
2. Rooms that touch have different textures, or the report names the pair.
3. I can follow a route from its first point to its last without lifting my finger.
4. There's no texture in the blank margin beside a route.
5. Whatever is too small to feel, or was left off the page, is in the report.
6. The embosser raises exactly the dots that were drawn.
7. Every door in my plan can be felt as a way through, or the report names it.
8. A level or upright door never opens a wall on the far side of a room's floor.
9. A label or symbol is in the room that I put it in, and never moves through a wall, or the report says that it's left off.
10. If a room's own walls shut a finger out of a part where a fingertip fits, the report names the room.
11. Every room in the key has at least three dots of its texture on the page, unless it's smooth.
12. Each legend entry is whole on one sheet, with its exact braille and nothing else within two dots, or is reported as left off.
13. A texture's sample matches the rooms that it names, and no others, or the report says so.
14. Rooms that touch, and have different textures without my legend lines, have different ones with them.
15. With a `corner` line, the page and each legend sheet have the whole mark, or the report says that it's left off.
16. Without a `corner` line, there's no mark, and nothing makes room for one.
17. A door at any slant leaves a partition whole.
18. If a route's margin opens a wall past a partition from its door, the report names the route.

## Other rules
- The page is an even grid of dots 2.5 mm apart, so braille cells are 7.5 mm apart. A fingertip covers 5 by 5 dots.
- When two things need the same dots, a route never gives way, and texture always does. A label or symbol moves a little, or is left off and reported.
- A slanted door may be called blocked for a partition that's along its columns, even if it's clear straight ahead.
- A way of one dot beside a partition that leans over a door is enough.
- Where rooms overlap, the smaller has the floor, or the later of two that are the same size. All their walls are drawn.
- Rooms touch if one fingertip can be on both floors, so that includes corners and thick walls.
- The search for textures isn't exhaustive. In a very crowded plan it may report a conflict that another choice would avoid, but a room that has the floor for every texture except `dots` shares one only if its neighbors have all four. A room that's left blank still counts as having a texture, and can be named in a conflict. The same plan always gives the same page.
- Legend lines get textures of their own in the plan's order, and each as few as it can. A line that can't have them for all its rooms waits until the later lines have had their turn, and then gets one for some of its rooms if any is left. A room that names the same texture as a room of another name doesn't hold back the rest of its line. A line that's left off gets none, and neither does a room that's left blank. If no entry would be shared anyway, the legend lines change no texture. A room in a conflict takes a texture that the legend's choices have freed, even one that's in the legend if it has no other.
- A legend line never moves a conflict to another pair of rooms, even if that would free an entry that's shared.
- Only `draw` reports a room that's left blank. The legend doesn't, though the room feels like a `smooth` sample.
- Texture stays one dot from a wall or a doorway, two from a route, two above and below a label or symbol, and four to its left and right. It's only laid where a whole fingertip fits. A room that's left with no such place is reported and isn't in the key, unless it's `smooth`.
- A room is too small if a fingertip fits nowhere between its walls. It's partly too narrow if 25 or more dots of its floor are out of a fingertip's reach, or else if its walls run together, with at most one dot between them, for ten rows or columns. A slanted arm is measured between its exact walls, rounded right or down, so one that's just at that limit can be reported while its mirror image isn't.
- A room is cut apart if a square of 2 by 2 dots can't slide, along rows and columns, from the first place where a fingertip fits on its floor to each of the others. Only its own outline counts, so a door or a route doesn't join its parts, and another room's wall doesn't part them, even if it closes an archway. An opening that closes up isn't reported if there's another way round, or if no fingertip fits behind it, unless that makes the room partly too narrow. It's reported once, at the middle of the first place in reading order that can't be reached, and after any line that calls it partly too narrow. A room that's too small isn't also called cut apart.
- A door is too small if its opening is under two dots and no route's margin takes the wall at one of its posts. So is a door whose only ways through are gaps of one dot in a face of its wall, once routes have cleared their margins. That happens beside a partition, and where a slanted face is partly beyond the door's reach.
- One clear dot behind a door is enough. A door is blocked only if every dot of its opening has a wall behind it, so one that's clear for a single dot, past the end of a wall or through a second door that barely overlaps it, isn't reported.
- A door in one face of a wall whose faces are five or more dots apart isn't reported, though it only leads to the space between them. They're counted along rows or columns, so at 45 degrees that's a wall three and a half dots thick.
- A slanted door is also blocked if the line at right angles to it, through each dot of its opening, meets a wall that would block a door in that wall's own row or column. A line that only touches the corner of a wall's last dot is clear. So is one that goes through an opening in another face and clips its post, or meets a post of a face that's within two dots of the door's line. A door of one dot is judged this way once routes have widened their doors.
- A partition that a slanted door leaves standing only counts against it along those lines, and not along rows or columns. Then the door is too small if each line that's clear is a gap of one dot.
- A door is judged for being blocked before routes clear their margins, and not if it's reported as too small or off its wall. A slanted one is measured both from its own line and from the dot of wall that's nearest to that, along the rows or columns that cross it. One that has a route, but no dot between its posts, is judged at the posts, and a wall that's widened for a route through another door doesn't block it.
- A door doesn't lie along a wall unless there's one at every step between its posts. One that has a route, but no dot between its posts, needs a wall at a post.
- A door is level or upright only if it's exactly so in the plan's units.
- A wall is a partition if it's at 45 degrees or more to the door, and is more than a jog of one dot. For a slanted door, and for a route's widening, so is a wall that slants from the door by 1 in 4 or more, if it makes a sharp corner of a room with the door's wall. A partition keeps the dot where it meets the wall's other face, but not one on the door's own line, between the posts.
- A slanted door opens nothing past a partition that's at one of its posts, and leaves it even the dot on its own line. A partition is at a post if it's so on the page, or is within a quarter of a dot of it in the plan, measured along the door.
- A floor between two walls stops a door even if it's a sliver with no dot of its own. A room whose walls merge into one line has no floor.
- A route's margin clears walls too. That widens each face of a door that it goes through or ends in, by up to seven dots from a post on, and one more for each dot that the face is behind the door. It stops at the first partition on each side, in either room, and may take the dot where that meets the wall, in any face. Anywhere else it's reported, even beside a door that another route uses.
- A partition stops a route's widening if it comes within a dot of any face of the door's wall. That includes a face up to four dots away that the route goes through by a second door. One that's between the posts doesn't stop it.
- A route is too small if it stays within four dots of its start. It's also reported if it crosses, joins or comes within the margin of another route, or of itself other than at a turn, which is its last nine steps. Each of a route's problems is reported once, at the first place.
- A symbol or label needs two blank dots between it and any wall or route. It may move up to eight dots each way, to the nearest such place in its room. The straight line from its point's dot to its new middle may cross a route, but can't cross or touch a wall, even at its very end or where a door opens it. If there's no such place, or rounding puts its point on a wall or past one, even a partition of its own room, it's left off and reported. Symbols are placed before labels, and each in the plan's order.
- The corner mark is worth less than a label, a symbol or a legend entry. They step aside for it, but it's left off rather than lose one, or stand in a route's margin. So a mark that's in place never adds a problem, though the report lists a label that moved for it, and the legend may need more sheets.
- A room's outline keeps the corner mark off the page even where a door opens it. A route does so only if it's within two dots of one of the mark's raised dots.
- Symbols and labels keep two dots from the corner mark's square, as from a wall. If that would change which of them are left off, they stay where they'd be without it, and the mark is left off.
- The first entry on a legend sheet moves down just far enough to keep two dots from the corner mark's square, with the same lines of braille. If it would then run off the bottom, it stays at the top, and only that sheet goes without the mark.
- Any run of spaces in a label is one blank cell. For more, write U+2800.
- A meaning doesn't break at U+2800, and blank cells count toward a word's width. `legend label` stands for the labels that have just its cells, and not for a word of a longer one.
- A legend line that's left off isn't also reported as shared, and its symbol or route isn't reported as missing from the legend.
- A line ends at LF or CR LF. A CR by itself is a space, and doesn't end a comment.
- The page isn't written over its plan, by any name or through standard input or output. A plan that comes through a pipe can't be protected, so `cat plan | fingertips draw - -o plan` replaces it.
- The first mistake in a plan stops the command, and no page is written.
