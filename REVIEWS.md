# Reviews

## 2027-01-07, after the corner mark
One small bug. The first question for the office matters more to a voter than the bug does.

### What I tried
- 12,000 random plans, each with and without `corner`, through `draw` and every legend sheet. None crashed, or put a label or symbol in the wrong room. The mark was always whole or reported, and never cost a label, a symbol or a dot of the legend.
- 56,000 buildings of four rooms and a door, at any angle, with walls up to 80 cm thick and sometimes a route. Where neither was reported, I slid a finger over the page to see which rooms the door joins. That found questions 1 and 2.
- Links, pipes, closed outputs, a page that's cut short or doubled, odd names, spaces and numbers, and every case in examples.jsonl and ticket.jsonl.
- 90,000 rooms with a legend line each took 1 second. The largest page, with a label that moves for the mark, took 9 seconds and 3.8 GB.

### Bug: `-o -` writes the page into its plan
    cp examples/school.plan plan
    fingertips draw plan -o - 1<> plan
    fingertips legend plan -o - >> plan    # on a fresh copy

Both should be refused with exit code 2. NOTES.md says that the page isn't written over its plan "by any name", and with `-o /dev/stdout` in place of `-o -` it's refused. Instead, the first overwrites the start of the plan with the page, and prints the usual report. The second adds the sheet to the plan and exits with 0, and the plan is then bad input: "line 47: this line isn't UTF-8". It takes a slip at the shell, so it will be rare.

### For the office to decide
These follow README.md or NOTES.md, but each could mislead a voter or staff. Where a plan has no `page` line, begin it with `page 42 42` and `extent 40 40`.

1. **Should a door that's shut all the way across be reported, if it's at the end of a thick, slanted wall?** This gives "0 problems", though b's door only leads to a's unbroken wall:

       room a 14,2 26,14 14,26 2,14
       room b 28,16 40,28 28,40 16,28
       door 28,16 24,20

   Its mirror image, `door 16,28 20,24`, is reported as blocked. Two settled rules meet here: a slanted door is measured along rows or columns, and one clear dot is enough. One column passes the corner of a, so it counts as clear. But rule 7 says that such a door is named, and README.md says "straight ahead or behind", so staff won't look for it. I saw it in walls as thin as 40 cm, at 25 cm to a dot.
2. **Should a slanted door be reported if it opens a way between two other rooms?** It clears the end of a partition. This door is in the outside wall, and 1 cm off level. It leaves the partition two dots short, so a and b feel joined, with "0 problems". A level door leaves it whole.

       page 42 24
       extent 1000 550
       room a 0,100 500,100 500,550 0,550
       room b 500,100 1000,101 1000,550 500,550
       door 485,100 600,101

3. **May a corner mark that's in place change a report?** The ticket says that it adds nothing, and NOTES.md already asks. `corner` with `label 34,3 ⠁⠃` adds "label ⠁⠃: moved 2 left", and 47 of my 12,000 legends changed their count of sheets. A route, a label or a tall legend entry can also keep the mark off, which the ticket doesn't list. That's always reported.
4. **Should a route's short detour be reported?** `route r 0,10 20,10 20,13 20,10 40,10` goes to a desk and back. It's drawn as a stub of three dots, with "0 problems".
5. **Should a CR by itself be a mistake in the plan?** It doesn't end a comment, so in a file with mixed line ends, the rooms between such a comment and the next LF are dropped without a word.
6. **Should a room's ordinary corners count as too narrow?** A hall shaped like a cross, with arms 30 dots wide, is reported as partly too narrow when it's turned by 45 degrees, since its eight corners hide 32 dots: `room h 25,4 46,25 67,4 88,25 67,46 88,67 67,88 46,67 25,88 4,67 25,46 4,25`, with `page 100 100` and `extent 98 98`.

The office has already settled two more, and both still give "0 problems": a booth that cuts a hall in two (`room hall 0,0 40,0 40,16 0,16` and `room booth 15,1 25,1 25,15 15,15`), and a door in one face of a wall that's five dots thick. The command also can't tell that `cat plan | fingertips draw - -o plan` replaces the plan, though NOTES.md's "through standard input" seems to cover it.
