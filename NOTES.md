# Notes

## Open questions
- **When may rows give up their balance?** Where clear spaces in units differ, keeping the large ones in the same rows can allow far larger marks, but those rows may be uneven and unmixed. Here that's done only if the wall would be refused, or if it makes the marks half as large again. So the marks drop by about a third in a frame that's just large enough for balanced rows. Asking for only a tenth more would soften that drop, but would pack about a quarter of logo-like walls with such clear spaces, where it's now 2%.
- **May a held-back mark look smaller than a lower tier's?** Here it may, and it's flagged. With max_height 100, two 4 x 1 blocks and a 1 x 4 block in tier 1, and a square in tier 2, the tall block is 25 x 100 and the square is 100 x 100. Stopping the wall sooner would prevent that, and shrink every other mark.
- **Should one mark at its limit stop the whole wall?** Here it does, if its tier has only one or two marks. With max_width 200, a 30 x 1 wordmark alone in tier 2 keeps tier 1's squares at 47 x 47 in any larger frame. Letting them grow would leave its whole tier too small.
- **Should rounding be flagged?** Thickness is a whole number of units, so a mark can be half a unit off its weight with no flag. That's a tenth at 5 units, and in a frame 790 wide a 400 x 1 line is a third lighter than the square beside it. Finer units cure it. The alternative is to flag or refuse marks that are only a few units thick.
- **Where does a size limit come from?** The spec flags marks that one holds back, but lists none among the inputs. Here it's an optional greatest width and height, the same for every mark. A limit for each mark could give identical artwork two sizes. The frame isn't such a limit: when it's tight, all the marks shrink together.
- **May two clear spaces overlap?** Here they may not, which is the stricter reading. Neighbors that ask for 10 and 20 are at least 30 apart.
- **Which comes first, a larger wall or mixed rows?** Two wordmarks and two tall marks can make two mixed rows, or three rows that are shorter in all, with the tall marks together. Here the larger wall wins, since otherwise widening a frame could shrink its marks by a fifth or more.
- **Which tier is higher?** Here it's the lower number, so tier 1 comes before tier 2.

## Rules that always hold
1. Every mark is on the wall exactly once, or the whole wall is refused with a reason.
2. No mark is stretched, and none of its ink is cut off.
3. Nothing enters a mark's clear space: not another mark, and not the frame's edge.
4. Identical artwork in one tier gets an identical size, however much empty border it came with.
5. Tiers never share a row, and a higher tier is always above a lower one.
6. The marks in a row have their centers of ink on one line.
7. No mark exceeds a size limit, and none looks smaller than the rest of its tier without being flagged, apart from rounding.
8. A mark that a refusal names is one that's at fault.

## Other rules
- Only a cell of 0 is empty. Faint ink counts, so a caller has to clear any haze around a scan.
- Tiers step down by rank: 1, 2, 3 and 1, 10, 50 give the same wall.
- The wall grows until it fills the frame, across or down, or until a size limit would leave half or more of some tier too small. So in a tier of one or two marks, none falls short, and the one that stopped the wall is flagged with a shortfall of 0.
- A shortfall is measured against the tier's median mark, at the sizes on the wall. Of two middle marks, that's the lighter.
- A mark that falls short may look smaller than those of a lower tier.
- A mark is wide if its ink is at least twice as wide as it's tall. Any other is compact.
- A tier takes as few rows as dealing its marks allows. If the wall is then too tall, each tier of up to 32 marks takes the number of rows that makes it shortest.
- Wide marks are dealt first, each mark to the emptiest row. That goes by their widths before rounding, and of two rows that are equally full, the one with more marks gets the next. The caller's order only breaks ties between marks.
- A wall with clear spaces in units is packed if dealt rows would be refused, or if packing makes its marks half as large again. Then, in each tier that it makes shorter, marks go in the first row with room, largest clear space first, and those left over with the least are dealt as usual.
- Neither way is an exhaustive search, so a wall may be refused though some tighter arrangement exists.
- The rows are centered in the frame's height. Each is centered across it, and then shifted by as much as its marks' centers of ink are off their middles, on average. Spare width widens a row's gaps, to at most double.
- A mark keeps half its tier's gap from the frame's edge, or its clear space if that's more.
- A clear space in percent is of the trimmed mark's height on the wall, rounded up.
- No marks make an empty wall, which isn't a failure.
- If several things are wrong, the first bad grid is named, or else the first mark that the limits leave under one unit thick.
