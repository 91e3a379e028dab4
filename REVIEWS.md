# Reviews

## 2027-01-09, of 5c54e6b (least heights)

I found one bug. Below, marks are solid, in one tier, numbered from 0 and given as width x height in cells. Options are the defaults unless they're named.

### Bug: a least height that a mark already meets can get the wall refused, or shrink it

It happens when some other mark on the wall is raised.

**Input.** `arrange_sections`, frame 600 x 450, in a tier that keeps its order. Two 1 x 1 marks with least heights of 250, a 10 x 1 mark with a least height of 11, and an 8 x 1 mark.

**Right answer.** The wall that the program gives if mark 2 asks for 0 or 10: both squares at 250 x 250 in the first row, then 290 x 29, then 264 x 33. Mark 2 is 29 high there, so that wall meets every least height. NOTES.md says "Least heights that a wall already meets change nothing", and README.md called that tested. The stated gaps don't cover this: these rows are the most even ones, and the least heights need only 261 of the 450 units, so they don't "only just fit".

**What it did.** It failed with `:no_room`. It does that for a least height of 15 or 20 too, and in a frame that's 499 high.

Dealt tiers have it too:
- Frame 1200 x 400, `gap_percent` 0. Marks 12 x 1, 10 x 1, 2 x 1 and 4 x 3, with least heights of 80, 85, 0 and 250. Mark 2 is drawn 240 x 120. Give it a least height of 94, and the wall is refused with `:no_room`.
- Frame 800 x 600. Marks 1 x 2, 3 x 4 with a least height of 360, 5 x 1 and 2 x 3. Mark 2 is drawn 370 x 74. Give it a least height of 64, and it shrinks to 320 x 64 and is said to be *raised*, while mark 0 drops from 117 x 234 to 70 x 140.

It's rare. I took random walls that had a raised mark, and gave other marks least heights of 30% to 90% of what they already had. With `gap_percent` 0, about 1 in 250 ordered walls and 1 in 5,000 dealt ones were then refused, and 1 in 60 dealt ones changed. With the default gap, 1 in 18,000 ordered walls was refused, and 1 in 300 dealt ones changed.

### For the owner to decide

README.md or NOTES.md names each of these, but they could hurt a user. The worst is first.

1. **A raised mark that spans the frame leaves the others as specks, with no flag.** Frame 400 x 300, a square and a 16 x 1 mark. With no least height, the square is 90 x 90. If the wide mark asks for 24, the square is 34 x 34, and at 25 it's 2 x 2, in a frame that's nine tenths empty. Add a 25 x 1 mark, and even a frame of 400 x 3000 is refused as `:too_thin`, naming that mark. With `gap_percent` 0 it fits, and the square is 82 x 82. The ticket says that the rest "fills the room that's left". Should a raised mark's gap give way at the frame's edge?
2. **Haze defeats a least height.** Take a 160 x 10 wordmark at the top of a 160 x 40 grid, with one cell of coverage 1 in a bottom corner, and a least height of 28. Beside a square in a frame of 300 x 60, with `gap_percent` 0, it gets 152 x 38 and isn't raised, so what people see is under 10 high. Only NOTES.md warns of haze.
3. **An ordered tier's even rows can cost most of a mark's size.** Take the bug's first input without mark 3. With no least height, mark 2 is 70 x 7, though 290 x 29 fits in a second row. With a least height of 20, the wall has `:no_room`.
4. **A twin is raised though it asked for nothing** (open question 1). Frame 400 x 300, `gap_percent` 0, two equal squares, of which one asks for 201: `:no_room`. If their coverage differs by 1, they're 201 and 199.
5. **A least height that equals `max_height` can be refused.** A 3 x 4 mark with both at 50 is `:too_thin` in any frame, since whole thicknesses make it 49 or 51 high.
6. **One long mark that's alone in a low tier shrinks the whole wall.** Frame 1200 x 600, marks 1 x 1, 2 x 1 and 3 x 1, and a 25 x 1 mark in tier 2. A `max_width` of 200 takes the square from 213 to 57. The only flag is on the long mark, with a shortfall of 0.
7. **A wider frame can give smaller marks.** Marks 4 x 1, 4 x 1, 1 x 1 and 9 x 1, with clear spaces of 50, 0, 100 and 100 units. The square is 33 in a frame of 650 x 350, and 23 in one of 700 x 350.
8. **A pattern that lists the three old fields of `Mark` no longer builds** (open question 2), though the ticket says that old programs still do.
9. **Least heights in an ordered tier are slower than README.md says.** It gives 2 to 5 seconds for ten thousand marks with least heights. In order, the slowest 10 of 41 random walls of that size took 20 to 30 seconds. No dealt wall, and none of 2,000 marks, took over 2.

### What I tried

All of it went through callers that aren't committed.
- README.md's three examples, in a new project that added the package. They print what it shows, and the demo builds and runs.
- 266,000 tiny or extreme walls, with empty frames, lengths up to a billion, the least and greatest tier numbers, and ordered tiers. None panicked.
- 93,000 walls with uneven ink, twins, limits, headings and least heights, against a separate calculation. One scale always explained every size and every `is_raised`, no shortfall was overstated, and empty borders changed nothing.
- 450,000 walls with one thing changed: a larger frame, a lower least height, or least heights that were already met. That showed the bug. No larger frame was refused. A lower least height was refused about once in 3,000 tries.
- Times for 300, 2,000 and 10,000 marks, dealt and in order.
