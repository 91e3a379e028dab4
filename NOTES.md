# Notes

## Rules that always hold
1. Every mark is on the wall exactly once, or the whole wall is refused with a reason.
2. No mark is stretched, and none of its ink is cut off.
3. Nothing enters a mark's clear space: not another mark or its clear space, and not the frame's edge. That holds where a gap gives way too.
4. Identical artwork in one tier gets an identical size, however much empty border it came with.
5. Tiers never share a row, and a higher tier is always above a lower one.
6. The marks in a row have their centers of ink on one line.
7. No mark exceeds a size limit, and none looks smaller than the rest of its tier without being flagged, apart from rounding and from marks that were raised.
8. A mark or a tier that a refusal names is one that's at fault.
9. Each mark, with its clear space, is inside its own tier's band and below its heading. Bands are inside the frame and never overlap, and each heading has exactly the size asked for.
10. A tier that keeps its order is read in that order, in any frame.
11. No mark on a wall is shorter than its least height.
12. Least heights that a wall already meets change nothing, whether or not other marks are raised.

## Other rules
- Only a cell of 0 is empty. Faint ink counts, so a caller has to clear any haze around a scan.
- A lower number is a higher tier, and tiers step down by rank: 1, 2, 3 and 1, 10, 50 give the same wall.
- A tier's own size is a percent of the nearest tier above it that has marks, and lower tiers step down from it. It's from 0 to 100, so no tier is sized larger than the one above it. It means nothing for the top tier.
- Settings for a tier that has no marks are ignored, and take no room.
- A size limit is a greatest width or height, the same for every mark. The frame isn't one: when it's tight, all the marks shrink together.
- The wall grows until it fills what the headings and spaces leave of the frame, across or down, or until a size limit would leave half or more of some tier too small. So in a tier of one or two marks, none falls short, and the one that stopped the wall is flagged with a shortfall of 0.
- A mark's thickness is a whole number of units. It isn't flagged for what that rounding takes off its weight.
- A least height is that of a mark's trimmed ink. A mark that its weight would leave shorter is raised to the least whole thickness that's tall enough, and may then look larger than its tier or a higher one.
- A raised mark's clear space and row go by its raised size, and its gap is still its tier's. The other marks are sized by weight, and fill the room that's left.
- A wall never outgrows a least height that had a say in its rows. So where raising a mark leads to better rows, the wall may stop with room to spare, and that mark still raised.
- A shortfall is measured against the tier's median mark, at the sizes on the wall. Of two middle marks, that's the lighter. A raised mark counts there at the size that its weight would have given it.
- A raised mark that's as large as a limit allows is flagged as held back too.
- A mark that falls short may look smaller than those of a lower tier. It's flagged, and the wall doesn't stop for it.
- A mark is wide if its ink is at least twice as wide as it's tall. Any other is compact.
- A tier is dealt unless it keeps its order, and takes as few rows as dealing allows. A larger wall comes before mixed rows, so if the wall is then too tall, each dealt tier of up to 32 marks takes the number of rows that makes it shortest.
- Wide marks are dealt first, each mark to the emptiest row. That goes by their widths before rounding, and of two rows that are equally full, the one with more marks gets the next. The caller's order only breaks ties between marks.
- A wall with clear spaces or raised marks is packed if dealt rows would be refused, or if packing makes its marks half as large again. Then, in each dealt tier that it makes shorter, marks go in the first row with room, largest clear space first, and those left over with the least are dealt as usual. A raised mark's whole height counts there as if it were clear space.
- If its clear spaces are all in percent, and under 60, and no mark is raised, it's only packed where that would pay even if each tier's marks were all as tall as its tallest.
- Before a wall is refused, its dealt tiers are searched for their shortest rows, with no regard for balance or for the order of the list. So that order may choose between walls, but not whether there is one.
- A tier that keeps its order reads as the caller listed it, left to right and row by row. It's never mixed or packed. It takes as few rows as it can, unless more give a larger wall. As with dealt rows, a wall counts as larger even if only its gaps have grown, unless it's beyond a size that doesn't fit.
- Its rows are as even in width as the order allows, counting what its marks keep clear. That means the least sum of the squares of their widths. Of equally even splits, the wider rows come first.
- Its even rows come before a full frame. The wall has the largest size that's found at which a most even split fits, even if none fits at some smaller size, and is refused if only an uneven one would fit.
- It tries one more row at a time, and gives up once a thousand more have saved no height, so that a huge tier takes seconds. If more rows in either of two such tiers would do, the higher tier takes them.
- Apart from the search of a small dealt tier's groupings, none of these is exhaustive, so a wall may be refused though some tighter arrangement exists.
- Each tier that has marks gets a section, whose band is as wide as the frame. It runs from the top of the heading, or else of the first row, to the bottom of the last row. A row's height includes what its marks keep clear.
- A heading is never scaled. It's at the top of its band, centered across the frame, and the first row starts right below it.
- Bands are exactly the given space apart, and the stack of them is centered in the frame's height. In centering a heading or the stack, an odd unit goes to the right or the bottom.
- Each row is centered across the frame, and then shifted by as much as its marks' centers of ink are off their middles, on average. Spare width widens a row's gaps, to at most double.
- A mark keeps half its tier's gap from the frame's edge, its band's edges and its heading, or its clear space if that's more.
- For a raised mark that half gap gives way, as far as its clear space. Across, it does if the mark is too wide for the frame with it. Down, it does if the wall would be too tall and the mark's row is at least four fifths of the height of its tier's rows, by no more on each side than the mark was raised. Gaps between a tier's marks never give way.
- A clear space in percent is of the trimmed mark's height on the wall, rounded up.
- No marks make an empty wall with no sections, which isn't a failure.
- If several things are wrong, the first bad grid is named, or else the first mark that the limits leave under one unit thick or under its own least height, or else the highest tier whose heading is wider than the frame. After those, a wall whose headings, spaces, clear spaces and least heights can't fit together has no room. If they fit but leave nothing for another mark, that mark is too thin.
