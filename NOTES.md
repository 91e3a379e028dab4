# Notes

## Open questions
- **Where does a size limit come from?** The spec flags marks that one holds back, but lists none among the inputs. Here it's an optional greatest width and height, the same for every mark. A limit for each mark could give identical artwork two sizes. The frame isn't such a limit: when it's tight, all the marks shrink together.
- **May two clear spaces overlap?** Here they may not, which is the stricter reading. Neighbors that ask for 10 and 20 are at least 30 apart.
- **Which tier is higher?** Here it's the lower number, so tier 1 comes before tier 2.

## Rules that always hold
1. Every mark is on the wall exactly once, or the whole wall is refused with a reason.
2. No mark is stretched, and none of its ink is cut off.
3. Nothing enters a mark's clear space: not another mark, and not the frame's edge.
4. Identical artwork in one tier gets an identical size, however much empty border it came with.
5. Tiers never share a row, and a higher tier is always above a lower one.
6. The marks in a row have their centers of ink on one line.
7. No mark exceeds a size limit, and none looks smaller than the rest of its tier without being flagged.
