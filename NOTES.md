# Notes

## Open questions
- **What makes one split of an ordered tier more even than another?** Here it's the sum of the squares of the rows' widths, so every row counts. Going by the widest row alone would allow 3, 3 and 1 squares, and going by the widest and the narrowest would let the rows between them be ragged.
- **Which comes first for an ordered tier, even rows or a full frame?** Here even rows do, since the ticket makes no exception to them. So the wall stops growing where the most even split would become one that's too tall, though its present rows have room. That left the frame not quite full in about 1 of 500 random walls. A wall is also refused if only an uneven split would fit its clear spaces: three squares in order that ask for 100, 100 and 10 have no room in 418 x 399, though the first two could share a row.
- **May a tier look larger than the one above it?** Here it may not. A tier's size stands in for the wall's usual percent, so it has the same range, from 0 to 100.

## Rules that always hold
1. Every mark is on the wall exactly once, or the whole wall is refused with a reason.
2. No mark is stretched, and none of its ink is cut off.
3. Nothing enters a mark's clear space: not another mark or its clear space, and not the frame's edge.
4. Identical artwork in one tier gets an identical size, however much empty border it came with.
5. Tiers never share a row, and a higher tier is always above a lower one.
6. The marks in a row have their centers of ink on one line.
7. No mark exceeds a size limit, and none looks smaller than the rest of its tier without being flagged, apart from rounding.
8. A mark or a tier that a refusal names is one that's at fault.
9. Each mark, with its clear space, is inside its own tier's band and below its heading. Bands are inside the frame and never overlap, and each heading has exactly the size asked for.
10. A tier that keeps its order is read in that order, in any frame.

## Other rules
- Only a cell of 0 is empty. Faint ink counts, so a caller has to clear any haze around a scan.
- A lower number is a higher tier, and tiers step down by rank: 1, 2, 3 and 1, 10, 50 give the same wall.
- A tier's own size is a percent of the nearest tier above it that has marks, and lower tiers step down from it. It means nothing for the top tier.
- Settings for a tier that has no marks are ignored, and take no room.
- A size limit is a greatest width or height, the same for every mark. The frame isn't one: when it's tight, all the marks shrink together.
- The wall grows until it fills what the headings and spaces leave of the frame, across or down, or until a size limit would leave half or more of some tier too small. So in a tier of one or two marks, none falls short, and the one that stopped the wall is flagged with a shortfall of 0.
- A mark's thickness is a whole number of units. It isn't flagged for what that rounding takes off its weight.
- A shortfall is measured against the tier's median mark, at the sizes on the wall. Of two middle marks, that's the lighter.
- A mark that falls short may look smaller than those of a lower tier. It's flagged, and the wall doesn't stop for it.
- A mark is wide if its ink is at least twice as wide as it's tall. Any other is compact.
- A tier is dealt unless it keeps its order, and takes as few rows as dealing allows. A larger wall comes before mixed rows, so if the wall is then too tall, each dealt tier of up to 32 marks takes the number of rows that makes it shortest.
- Wide marks are dealt first, each mark to the emptiest row. That goes by their widths before rounding, and of two rows that are equally full, the one with more marks gets the next. The caller's order only breaks ties between marks.
- A wall with clear spaces in units is packed if dealt rows would be refused, or if packing makes its marks half as large again. Then, in each dealt tier that it makes shorter, marks go in the first row with room, largest clear space first, and those left over with the least are dealt as usual.
- A tier that keeps its order reads as the caller listed it, left to right and row by row. It's never mixed or packed. It takes as few rows as it can, unless more give a larger wall. As with dealt rows, a wall counts as larger even if only its gaps have grown.
- Its rows are as even in width as the order allows, counting what its marks keep clear. Of equally even splits, the wider rows come first.
- It tries one more row at a time, and gives up once a thousand more have saved no height, so that a huge tier takes seconds. If more rows in either of two such tiers would do, the higher tier takes them.
- None of these is an exhaustive search, so a wall may be refused though some tighter arrangement exists.
- Each tier that has marks gets a section, whose band is as wide as the frame. It runs from the top of the heading, or else of the first row, to the bottom of the last row. A row's height includes what its marks keep clear.
- A heading is never scaled. It's at the top of its band, centered across the frame, and the first row starts right below it.
- Bands are exactly the given space apart, and the stack of them is centered in the frame's height. In centering a heading or the stack, an odd unit goes to the right or the bottom.
- Each row is centered across the frame, and then shifted by as much as its marks' centers of ink are off their middles, on average. Spare width widens a row's gaps, to at most double.
- A mark keeps half its tier's gap from the frame's edge, its band's edges and its heading, or its clear space if that's more.
- A clear space in percent is of the trimmed mark's height on the wall, rounded up.
- No marks make an empty wall with no sections, which isn't a failure.
- If several things are wrong, the first bad grid is named, or else the first mark that the limits leave under one unit thick, or else the highest tier whose heading is wider than the frame. After those, a wall whose headings, spaces and clear spaces can't fit together has no room.
