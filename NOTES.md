# Notes

## Rules that always hold
1. Every mark is on the wall exactly once, or the whole wall is refused with a reason.
2. No mark is stretched, and none of its ink is cut off.
3. Nothing enters a mark's clear space: not another mark or its clear space, and not the frame's edge. That holds where a gap gives way too.
4. Identical artwork in one tier gets an identical size, however much empty border it came with.
5. Tiers never share a row, and a higher tier is always above a lower one.
6. The marks in a row have their centers of ink on one line.
7. No mark exceeds a size limit, and none looks smaller than the rest of its tier without being flagged, apart from rounding and from marks that were raised.
8. A mark or a tier that a refusal names is one that's at fault.
9. Each mark, with its clear space, is inside its own tier's band and below its heading. Bands are inside the frame and never overlap, and each heading has exactly the size asked for.
10. A tier that keeps its order is read in that order, in any frame.
11. No mark on a wall is shorter than its least height.
12. Least heights that a wall already meets change nothing, whether or not other marks are raised.

## Other rules

### Sizes
- Tiers step down by rank, so 1, 2, 3 and 1, 10, 50 give the same wall. A tier's own size is from 0 to 100 percent of the nearest tier above it that has marks, and lower tiers step down from it. It means nothing for the top tier.
- Settings for a tier that has no marks are ignored, and no marks at all make an empty wall, which isn't a failure.
- All the marks grow together until they fill the frame, across or down, or until a size limit would leave half or more of some tier too small. So in a tier of one or two marks, none falls short, and the one that stopped the wall is flagged with a shortfall of 0.
- Only a size limit flags a mark, and neither the frame nor rounding does. A raised mark can be flagged too. If both limits allow the same size, the flag names the greatest width.
- A shortfall goes by the sizes on the wall, and the median of two middle marks is the lighter. A raised mark counts there at the size that its weight would have given it. A mark that falls short may look smaller than those of a lower tier, and the wall doesn't stop for that.
- If the headings, spaces, clear spaces and least heights fit but leave nothing for another mark, that mark is too thin.

### Rows
- A mark is wide if its ink is at least twice as wide as it's tall, and otherwise it's compact. Wide marks are dealt first, each mark to the emptiest row. That goes by their widths before rounding, and of two rows that are equally full, the one with more marks gets the next. The caller's order only breaks ties.
- A dealt tier takes as few rows as dealing allows. A larger wall comes before mixed rows, so if the wall is then too tall, each dealt tier of up to 32 marks takes the number of rows that makes it shortest.
- A wall with clear spaces or raised marks is packed if dealt rows would be refused, or if packing makes its marks half as large again. If its clear spaces are all in percent and under 60, and no mark is raised, that has to pay even if each tier's marks were all as tall as its tallest.
- In each dealt tier that packing makes shorter, marks go in the first row with room, largest clear space first, and those left over with the least are dealt as usual. A raised mark's whole height counts there as if it were clear space.
- Before a wall is refused, its dealt tiers are searched for their shortest rows, with no regard for balance or for the order of the list.
- A tier that keeps its order is never mixed or packed. Its most even rows have the least sum of the squares of their widths, counting what its marks keep clear. The wall has the largest size that's found at which they fit, even if they don't at some smaller one. About 128 sizes are tried for that, and fewer beyond 32 marks. The tier adds one row at a time while the wall is too tall, and gives up once a thousand more have saved no height. If more rows in either of two such tiers would do, the higher takes them.
- In choosing how many rows a tier takes, a wall counts as larger even if only its gaps have grown, unless it's beyond a size that doesn't fit.

### Positions
- Each row is centered across the frame, and then shifted by as much as its marks' centers of ink are off their middles, on average. Spare width widens a row's gaps, to at most double.
- In centering a heading or the stack of bands, an odd unit goes to the right or the bottom.
- Above and below, a raised mark's gap gives way only if the wall would be too tall and the mark's row is at least four fifths of the height of its tier's rows. It gives no more on each side than the mark was raised by.
