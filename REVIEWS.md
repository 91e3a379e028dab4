# Reviews

Each review describes the commit that it names. The four bugs below have since been fixed, as has the first review's question 1. The owner has kept the answers to the other questions as they were.

## 2027-01-09, of 5c54e6b (least heights)

I found one bug. Below, marks are solid, in one tier, numbered from 0 and given as width x height in cells. Options are the defaults unless they're named.

### Bug: a least height that a mark already meets can get the wall refused, or shrink it

It happens when some other mark on the wall is raised.

**Input.** `arrange_sections`, frame 600 x 450, in a tier that keeps its order. Two 1 x 1 marks with least heights of 250, a 10 x 1 mark with a least height of 11, and an 8 x 1 mark.

**Right answer.** The wall that the program gives if mark 2 asks for 0 or 10: both squares at 250 x 250 in the first row, then 290 x 29, then 264 x 33. Mark 2 is 29 high there, so that wall meets every least height. NOTES.md says "Least heights that a wall already meets change nothing", and README.md called that tested. The stated gaps don't cover this: these rows are the most even ones, and the least heights need only 261 of the 450 units, so they don't "only just fit".

**What it did.** It failed with `:no_room`. It does that for a least height of 15 or 20 too, and in a frame that's 499 high.

Dealt tiers have it too:
- Frame 1200 x 400, `gap_percent` 0. Marks 12 x 1, 10 x 1, 2 x 1 and 4 x 3, with least heights of 80, 85, 0 and 250. Mark 2 is drawn 240 x 120. Give it a least height of 94, and the wall is refused with `:no_room`.
- Frame 800 x 600. Marks 1 x 2, 3 x 4 with a least height of 360, 5 x 1 and 2 x 3. Mark 2 is drawn 370 x 74. Give it a least height of 64, and it shrinks to 320 x 64 and is said to be *raised*, while mark 0 drops from 117 x 234 to 70 x 140.

It's rare. I took random walls that had a raised mark, and gave other marks least heights of 30% to 90% of what they already had. With `gap_percent` 0, about 1 in 250 ordered walls and 1 in 5,000 dealt ones were then refused, and 1 in 60 dealt ones changed. With the default gap, 1 in 18,000 ordered walls was refused, and 1 in 300 dealt ones changed.

### For the owner to decide

README.md or NOTES.md names each of these, but they could hurt a user. The worst is first.

1. **A raised mark that spans the frame leaves the others as specks, with no flag.** Frame 400 x 300, a square and a 16 x 1 mark. With no least height, the square is 90 x 90. If the wide mark asks for 24, the square is 34 x 34, and at 25 it's 2 x 2, in a frame that's nine tenths empty. Add a 25 x 1 mark, and even a frame of 400 x 3000 is refused as `:too_thin`, naming that mark. With `gap_percent` 0 it fits, and the square is 82 x 82. The ticket says that the rest "fills the room that's left". Should a raised mark's gap give way at the frame's edge?
2. **Haze defeats a least height.** Take a 160 x 10 wordmark at the top of a 160 x 40 grid, with one cell of coverage 1 in a bottom corner, and a least height of 28. Beside a square in a frame of 300 x 60, with `gap_percent` 0, it gets 152 x 38 and isn't raised, so what people see is under 10 high. Only NOTES.md warns of haze.
3. **An ordered tier's even rows can cost most of a mark's size.** Take the bug's first input without mark 3. With no least height, mark 2 is 70 x 7, though 290 x 29 fits in a second row. With a least height of 20, the wall has `:no_room`.
4. **A twin is raised though it asked for nothing** (open question 1). Frame 400 x 300, `gap_percent` 0, two equal squares, of which one asks for 201: `:no_room`. If their coverage differs by 1, they're 201 and 199.
5. **A least height that equals `max_height` can be refused.** A 3 x 4 mark with both at 50 is `:too_thin` in any frame, since whole thicknesses make it 49 or 51 high.
6. **One long mark that's alone in a low tier shrinks the whole wall.** Frame 1200 x 600, marks 1 x 1, 2 x 1 and 3 x 1, and a 25 x 1 mark in tier 2. A `max_width` of 200 takes the square from 213 to 57. The only flag is on the long mark, with a shortfall of 0.
7. **A wider frame can give smaller marks.** Marks 4 x 1, 4 x 1, 1 x 1 and 9 x 1, with clear spaces of 50, 0, 100 and 100 units. The square is 33 in a frame of 650 x 350, and 23 in one of 700 x 350.
8. **A pattern that lists the three old fields of `Mark` no longer builds** (open question 2), though the ticket says that old programs still do.
9. **Least heights in an ordered tier are slower than README.md says.** It gives 2 to 5 seconds for ten thousand marks with least heights. In order, the slowest 10 of 41 random walls of that size took 20 to 30 seconds. No dealt wall, and none of 2,000 marks, took over 2.

### What I tried

All of it went through callers that aren't committed.
- README.md's three examples, in a new project that added the package. They print what it shows, and the demo builds and runs.
- 266,000 tiny or extreme walls, with empty frames, lengths up to a billion, the least and greatest tier numbers, and ordered tiers. None panicked.
- 93,000 walls with uneven ink, twins, limits, headings and least heights, against a separate calculation. One scale always explained every size and every `is_raised`, no shortfall was overstated, and empty borders changed nothing.
- 450,000 walls with one thing changed: a larger frame, a lower least height, or least heights that were already met. That showed the bug. No larger frame was refused. A lower least height was refused about once in 3,000 tries.
- Times for 300, 2,000 and 10,000 marks, dealt and in order.

## 2027-01-09, of db6c304 (what the first review left out)

I found three bugs. Marks are described as above. The first review's bug and questions are still open.

### Bug 1: an ordered tier is refused, or drawn tiny, though its most even rows fit

Unlike the bug above, this needs no least height, and the package did it before it had them.

**Input.** `arrange_sections`, frame 450 x 400, `gap_percent` 0, in a tier that keeps its order. Marks 9 x 1, 1 x 1, 1 x 4 and 1 x 4, with clear spaces of 40, 0, 100 and 100 units.

**Right answer.** 153 x 17 and 51 x 51 in the first row, and two of 25 x 100 in the second. The program gives just that wall if `gap_percent` is 50, which asks for more room. It's the only split into two rows that fits across at that size, so it's the most even. README.md and NOTES.md excuse a refusal where only uneven rows would fit, and that isn't so here.

**What it did.** It failed with `:too_thin(0)`, and with `:no_room` in a frame that's 399 high. The wall above is 397 high.

It can also return a tiny wall with no warning. Take a frame of 400 x 350, `gap_percent` 0, and ordered marks 9 x 1, 1 x 4 and 1 x 4 with clear spaces of 0, 80 and 80 units. Mark 0 is drawn 54 x 6. Give it a clear space of 4 units, and it's 234 x 26, in most even rows that would fit without that too. At 30 units it's 18 x 2. NOTES.md does let a wall stop growing where its even rows get too tall, but README.md puts the cost at a frame that's "not quite full".

It's rare. Of 42,000 refusals of small ordered walls with large clear spaces, 66 had most even rows that fit with a square at 12 units or more.

### Bug 2: in a dealt tier, the order of the list decides whether least heights have room

**Input.** Frame 650 x 290. Marks 2 x 1, 2 x 1, 4 x 1 and 4 x 1, each with a least height of 100, and a 3 x 1 mark with a least height of 20.

**Right answer.** The wall that the program gives if the 4 x 1 marks are listed first: two rows that each have a 400 x 100 and a 200 x 100, and then 72 x 24. The tier doesn't keep its order, so the order should only choose between walls, and not whether there is one. README.md warns of least heights that "only just fit", but in that order the program fits these in 600 x 220.

**What it did.** It failed with `:no_room`, as it does for 20 of the 120 orders.

The frame can be far larger than it needs to be. Take three squares, a 3 x 1 and a 2 x 1 with least heights of 200, and then 8 x 1, 6 x 1, 4 x 1 and 8 x 1 with least heights of 30. They're refused in 999 x 599. With the squares listed after the 3 x 1 and the 2 x 1, they fit in 800 x 430.

One shuffle made or cured a refusal for 97 of 79,000 small walls in which many marks had the same least height.

### Bug 3: with clear spaces in percent, marks get less than the two thirds that README.md promises

**Input.** Frame 1200 x 350, `gap_percent` 0. 28 marks of 4 x 1, of which the first four have a clear space of `:percent_of_height(100)`.

**Right answer.** Marks that are at least 33 high. They fit at 200 x 50, with those four in one row and the rest in four rows of six, and the program gives that wall if the clear space is written as `:units(50)`. README.md says that marks which would fit "in boxes of one size, in rows of one clear space each" get "at least two thirds of that size", and that marks with large clear spaces are kept together. It makes no exception for percents, though NOTES.md only describes packing for clear spaces in units and least heights.

**What it did.** It drew every mark 116 x 29, which is 58% of that size, with no flag. If the last mark asks for a clear space of 1 unit, they're all 196 x 49.

Of 22,000 walls that I built from such an answer, about 1 in 28 fell short, at worst with 56%. None of 18,000 with clear spaces in units did.

### For the owner to decide

1. **Least heights broke old callers in Rust and Python.** This is wider than question 8 above. A Rust program that writes `Mark { grid, tier, clear_space }` runs with ddbcde3, and now doesn't compile. A Python one that unpacks a `Placement` into seven names now raises ValueError. NOTES.md says that code which builds or reads them is unaffected, which is true of Stet. Does the ticket's "still build" cover other languages?
2. **A tier's 33rd mark can shrink the wall by a quarter,** since only tiers of up to 32 try more rows. Frame 1200 x 400, three 1 x 3 marks, and 29 of 6 x 1, which are drawn 162 x 27. With 30 of them, they're 120 x 20.
3. **With limits alone, a larger frame can cost more than README.md's "slight".** It's rare, at 58 of 150,000 walls, but the worst lost 19% when the frame got 50 units wider.

### What I tried

All of it went through callers that aren't committed, mostly in Python. I ran the first inputs of bugs 1 and 3 from Stet too.
- The ticket's eight cases give its sizes, flags and refusals, apart from case 1's variants, which I didn't run.
- 30,000 walls with plans, limits and clear spaces, but no least heights, are exactly as they were at ddbcde3.
- 3,000 walls with uneven ink, in frames of up to 800 million units, were the same from Python, from eight threads at once, and from JavaScript, which rejects fractions and negative lengths. The packages for C and Go build, but I didn't call them.
- Over 46,000 walls with random plans. Headings and spaces cost just their height. Other tier numbers and finer grids changed nothing, and limits that no mark reached never cost more than 3%. Shortfalls in tiers with no raised mark matched a separate calculation, and ordered rows were as even as a search of every split.
- 108,000 tight dealt walls, with one clear space lowered. None was then refused.
- Times for 10,000 tiers, 2,000 ordered tiers and 20 pictures of 4,096 x 4,096, each under 2 seconds. Ten thousand ordered marks with least heights took up to 24, as the first review found.
