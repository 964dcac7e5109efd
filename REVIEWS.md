# Reviews

## 2027-01-07, after the corner mark
One small bug. The first question for the office matters more to a voter than the bug does.

### What I tried
- 12,000 random plans, each with and without `corner`, through `draw` and every legend sheet. None crashed, or put a label or symbol in the wrong room. The mark was always whole or reported, and never cost a label, a symbol or a dot of the legend.
- 56,000 buildings of four rooms and a door, at any angle, with walls up to 80 cm thick and sometimes a route. Where neither was reported, I slid a finger over the page to see which rooms the door joins. That found questions 1 and 2.
- Links, pipes, closed outputs, a page that's cut short or doubled, odd names, spaces and numbers, and every case in examples.jsonl and ticket.jsonl.
- 90,000 rooms with a legend line each took 1 second. The largest page, with a label that moves for the mark, took 9 seconds and 3.8 GB.

### Bug: `-o -` writes the page into its plan
    cp examples/school.plan plan
    fingertips draw plan -o - 1<> plan
    fingertips legend plan -o - >> plan    # on a fresh copy

Both should be refused with exit code 2. NOTES.md says that the page isn't written over its plan "by any name", and with `-o /dev/stdout` in place of `-o -` it's refused. Instead, the first overwrites the start of the plan with the page, and prints the usual report. The second adds the sheet to the plan and exits with 0, and the plan is then bad input: "line 47: this line isn't UTF-8". It takes a slip at the shell, so it will be rare.

### For the office to decide
These follow README.md or NOTES.md, but each could mislead a voter or staff. Where a plan has no `page` line, begin it with `page 42 42` and `extent 40 40`.

1. **Should a door that's shut all the way across be reported, if it's at the end of a thick, slanted wall?** This gives "0 problems", though b's door only leads to a's unbroken wall:

       room a 14,2 26,14 14,26 2,14
       room b 28,16 40,28 28,40 16,28
       door 28,16 24,20

   Its mirror image, `door 16,28 20,24`, is reported as blocked. Two settled rules meet here: a slanted door is measured along rows or columns, and one clear dot is enough. One column passes the corner of a, so it counts as clear. But rule 7 says that such a door is named, and README.md says "straight ahead or behind", so staff won't look for it. I saw it in walls as thin as 40 cm, at 25 cm to a dot.
2. **Should a slanted door be reported if it opens a way between two other rooms?** It clears the end of a partition. This door is in the outside wall, and 1 cm off level. It leaves the partition two dots short, so a and b feel joined, with "0 problems". A level door leaves it whole.

       page 42 24
       extent 1000 550
       room a 0,100 500,100 500,550 0,550
       room b 500,100 1000,101 1000,550 500,550
       door 485,100 600,101

3. **May a corner mark that's in place change a report?** The ticket says that it adds nothing, and NOTES.md already asks. `corner` with `label 34,3 ⠁⠃` adds "label ⠁⠃: moved 2 left", and 47 of my 12,000 legends changed their count of sheets. A route, a label or a tall legend entry can also keep the mark off, which the ticket doesn't list. That's always reported.
4. **Should a route's short detour be reported?** `route r 0,10 20,10 20,13 20,10 40,10` goes to a desk and back. It's drawn as a stub of three dots, with "0 problems".
5. **Should a CR by itself be a mistake in the plan?** It doesn't end a comment, so in a file with mixed line ends, the rooms between such a comment and the next LF are dropped without a word.
6. **Should a room's ordinary corners count as too narrow?** A hall shaped like a cross, with arms 30 dots wide, is reported as partly too narrow when it's turned by 45 degrees, since its eight corners hide 32 dots: `room h 25,4 46,25 67,4 88,25 67,46 88,67 67,88 46,67 25,88 4,67 25,46 4,25`, with `page 100 100` and `extent 98 98`.

The office has already settled two more, and both still give "0 problems": a booth that cuts a hall in two (`room hall 0,0 40,0 40,16 0,16` and `room booth 15,1 25,1 25,15 15,15`), and a door in one face of a wall that's five dots thick. The command also can't tell that `cat plan | fingertips draw - -o plan` replaces the plan, though NOTES.md's "through standard input" seems to cover it.

## 2027-01-07, a second look
One bug, in a route that passes a door and then goes through a wall. I changed no code, and didn't go over what README.md calls proved.

### What I tried
- 20,000 routes that leave a room by its door and enter the next room, which has none, at any angle and with walls up to 40 cm thick. That found the bug.
- 8,000 random plans, on pages from 3 to 270 dots wide, each rewritten in ways that shouldn't matter: the largest units, corners in the other order or with the first repeated, routes and doors reversed, and doors reordered or doubled. None crashed, and no page changed. Extra corners along a straight wall changed 38 pages. In the six that I looked at, a door took one more dot, as it may at a jog.
- The conflicts of 20,000 plans of up to 14 rooms, against trying every choice of textures. None could have been avoided altogether, but see question 9.
- Two commands writing one page at once, one stopped as it runs, a limit on the file's size, a dangling link, a folder, sheets that don't exist, and the school's plan cut at every byte. No page was torn, and nothing crashed.
- A hall with 2,000 doors in thick walls took 2 seconds. A room of 100,000 corners, 5,000 rooms that overlap, and a label of 500,000 cells each took under 1.

### Bug: a route goes through a solid wall into another room, with "0 problems"
    page 42 32
    extent 1000 750
    room a 0,0 500,0 500,375 0,375
    room b 500,0 1000,0 1000,375 500,375
    room hall 0,375 1000,375 1000,750 0,750
    door 375,375 500,375
    route r 400,100 400,550 575,550 575,100

The route leaves a by its door, turns in the hall, and goes into b, which has no door. `draw` should report "route r clears away a wall where there's no door", and exit with 1. It does so if both 575s are 550 or 600, or if the route comes along the hall without using a's door.

Instead it prints "0 problems" and exits with 0. The page has a gap of six dots in b's wall, which feels like a second door, so a voter is sent into a wall. The gap is within the seven dots by which NOTES.md lets a route widen its door, but it widens nothing: the door's post and the partition still stand between the two openings. NOTES.md says that a wall that's cleared anywhere else is reported.

It takes a door that ends at or near a partition. 136 of the 20,000 routes weren't reported, and in a slanted wall they crossed up to 160 cm past the partition, at 25 cm to a dot.

### For the office to decide
These follow NOTES.md, and are numbered on from the last review's.

7. **Should widening a door be reported if it opens the room next door?** Here the route only goes into a, but it sidesteps in the hall. Its margin takes five dots of b's wall, so b seems to have a door, with "0 problems". Unlike the bug, this is one opening with the door.

       page 42 32
       extent 40 30
       room a 0,0 20,0 20,15 0,15
       room b 20,0 40,0 40,15 20,15
       room hall 0,15 40,15 40,30 0,30
       door 14,15 19,15
       route r 22,26 22,17 16,17 16,5

8. **May a symbol move through a partition of its own room?** This desk is left of the partition in the plan, and right of it on the page, away from the route that passes it. The report says "moved 6 right" and "0 problems".

       page 42 22
       extent 40 20
       room a 0,0 20,0 20,14 20,0 40,0 40,20 0,20
       route r 14,3 14,12
       symbol desk 19,6

9. **Should rooms that are left blank give way in a conflict?** Here a and b are the only rooms with any texture on the page, and both get `stipple`, since the four blank rooms count as having the others. The pair is reported, but it needn't be one. It's rare: 5 of 40,000 plans of small rooms.

       page 42 42
       extent 40 40
       room a 0,0 11,0 11,14 0,14
       room c 0,14 11,14 11,17 0,17
       room d 0,17 8,17 8,22 0,22
       room e 8,17 11,17 11,22 8,22
       room b 11,0 24,0 24,16 11,16
       room f 11,16 18,16 18,22 11,22

## What became of these
Both bugs were fixed, and so were questions 1, 2, 7 and 8. The office keeps the corner mark as it was built (3), and wants no change for 4, 5, 6 or 9.
