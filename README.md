# logowall

A sponsor wall looks unfair when a solid square and a thin wordmark are given the same height. This Stet package scales and arranges logos, which it calls marks, so that those in one tier look equally prominent.

You give it a frame, and each mark's ink, tier and clear space. It trims the empty borders, sizes the marks by their visual weight, and deals them into balanced rows that mix wide and compact shapes. It returns a rectangle for each mark, with the centers of ink in a row on one line. You do the drawing.

## Arrange a wall

In your project's folder, add the package:

    stet add PATH/TO/THIS/FOLDER local/logowall

Save this as wall.stet, and run it with `stet run wall.stet`:

```stet
import local/logowall { Frame, Grid, Mark, Options }

// A grid has a byte for each cell, from 0 (empty) to 255 (solid), like a picture's alpha channel.
fn solid(width: Int, height: Int) -> Grid {
  Grid { width, height, coverage: List.filled(width * height, u8(255)) }
}

fn main() {
  marks = [
    Mark { grid: solid(64, 64), tier: 1, clear_space: :units(20) },
    Mark { grid: solid(160, 10), tier: 1, clear_space: :percent_of_height(50) },
    Mark { grid: solid(40, 10), tier: 2 },
  ]

  frame = Frame { width: 800, height: 400 }
  for placed in logowall.arrange(marks, frame, Options { max_height: 100 }) {
    rect = placed.rect
    Console.print("mark {placed.mark}: {rect.width} x {rect.height} at {rect.x}, {rect.y}")
    if placed.held_back is some(held) {
      Console.print("  reached {held.limit}, {held.shortfall_percent}% short of its tier")
    }
  }
}
```

```text
mark 1: 400 x 25 at 100, 151
mark 0: 100 x 100 at 600, 114
  reached max_height, 0% short of its tier
mark 2: 140 x 35 at 330, 257
```

To draw a mark, scale the `crop` of its picture to fill its `rect`. In this folder, demo/main.stet does that for 16 logos under three headings:

    stet run demo/main.stet > wall.svg

A lower number is a higher tier. A clear space is in the frame's units, or is a percent of the trimmed mark's height on the wall, rounded up. Lengths are whole numbers up to a billion. Pixels suit a screen. For print, choose a fine unit, such as a hundredth of a millimeter.

| Option | Default | What it sets |
|-|-|-|
| `ink_percent` | 50 | How far weight goes by a mark's ink (100) or its box (0). At 50, it's the geometric mean of the two areas |
| `tier_percent` | 70 | How large each tier looks beside the one above |
| `gap_percent` | 50 | The least gap between marks, as a percent of the side of a solid square in their tier |
| `max_width`, `max_height` | none | Size limits, which are the same for every mark. A mark that reaches one has `held_back` set |

A mark keeps half a gap from the frame's edges, or its clear space if that's more.

`arrange` refuses a wall that it can't draw. It fails with `:wrong_cell_count` or `:no_ink` for a bad grid, and with `:too_thin` for a mark that would be under one unit thick. Each of those has the mark's position in your list. It fails with `:no_room` if it can't fit the clear spaces and least heights. logowall.stet describes every field.

## Add sections

`arrange_sections` also takes a plan. It returns the placements, and a section for each tier that has marks, with a band to paint as a panel and a box for the heading. You draw the words.

```stet
import local/logowall { Frame, Grid, Heading, Mark, Plan, TierOptions }

fn main() {
  square = Grid { width: 1, height: 1, coverage: [255] }
  marks = [1, 2, 2, 2].map(tier => Mark { grid: square, tier })

  heading = Heading { width: 200, height: 30 }
  tiers = Map.of_pairs([
    (1, TierOptions { heading }),
    (2, TierOptions { heading, size_percent: 50, keeps_order: true }),
  ])

  frame = Frame { width: 800, height: 440 }
  wall = logowall.arrange_sections(marks, frame, Plan { tiers, spacing: 20 })
  for section in wall.sections {
    Console.print("tier {section.tier}: a band {section.band.height} high at {section.band.y}")
    if section.heading is some(box) { Console.print("  its heading is at {box.x}, {box.y}") }
  }

  for placed in wall.placements {
    rect = placed.rect
    Console.print("mark {placed.mark}: {rect.width} x {rect.height} at {rect.x}, {rect.y}")
  }
}
```

```text
tier 1: a band 270 high at 0
  its heading is at 300, 0
tier 2: a band 150 high at 290
  its heading is at 300, 290
mark 0: 160 x 160 at 320, 70
mark 1: 80 x 80 at 200, 340
mark 2: 80 x 80 at 360, 340
mark 3: 80 x 80 at 520, 340
```

A band runs from the top of its heading to the bottom of its last row, including what the marks keep clear. They keep as far from the heading and the band's edges as from the frame's. `spacing` is the space between bands, which is 0 by default. `tiers` has these settings, by the tier's number:

| Setting | Default | What it sets |
|-|-|-|
| `heading` | none | A box at the top of the tier's band, which is never scaled |
| `size_percent` | none | How large the tier looks beside the one above, in place of `tier_percent` |
| `keeps_order` | false | Whether the tier reads as you listed it, in rows as even as that allows |

It fails with a `SectionProblem`, which has the cases of `arrange`'s `Problem`, and `:heading_too_wide` with the tier's number. Its `:no_room` counts the headings and spaces too.

## Give a mark a least height

If a brand guide says how small a logo may be drawn, give its mark a `least_height`. That's the height of its trimmed ink, in the frame's units. It's 0 by default, and works with or without sections.

```stet
import local/logowall { Frame, Grid, Mark, Options }

fn main() {
  square = Grid { width: 1, height: 1, coverage: [255] }
  wordmark = Grid { width: 16, height: 1, coverage: List.filled(16, u8(255)) }
  marks = [Mark { grid: square }, Mark { grid: wordmark, least_height: 28 }]

  frame = Frame { width: 500, height: 100 }
  for placed in logowall.arrange(marks, frame, Options { gap_percent: 0 }) {
    note = if placed.is_raised { ", raised" } else { "" }
    Console.print("mark {placed.mark}: {placed.rect.width} x {placed.rect.height}{note}")
  }
}
```

```text
mark 1: 448 x 28, raised
mark 0: 72 x 72
```

- A mark that its weight would leave shorter is raised to the smallest size that's tall enough, and has `is_raised` set. Its shorter side is a whole number of units, so an upright mark may end up a little taller than you asked.
- Its clear space and its row go by that size, and its gap is still its tier's. The other marks are sized by weight, and fill the room that's left. A raised mark may look larger than its tier or a higher one, and no other is held back for that.
- Identical artwork in one tier still gets one size, so it all goes by the greatest of its least heights.
- The wall is refused as `:too_thin` if `max_width` or `max_height` doesn't allow a mark its least height.
- If a raised mark is too wide or too tall to keep half a gap from an edge or a heading, that gap gives way, so that the other marks don't shrink for it. Its clear space never gives way, and nor do the gaps between a tier's marks.
- The edge between two bands gives way too, so raised marks in two tiers can touch. `spacing` or a clear space keeps them apart.

## What's proved

`stet prove` checks these for every input. A mark's thickness is the shorter side of its rectangle, and layout/rules.stet has the other terms.

For every wall that `arrange` or `arrange_sections` returns:
- Each mark is there exactly once, at least one unit thick, and within the size limits.
- No mark is shorter than its least height.
- A mark that has `is_raised` set has the smallest size that's tall enough for it and for any identical artwork in its tier.
- Each mark's crop has all of its ink and none of its empty border, and its rectangle has the crop's proportions, to half a unit on the long side.
- Each mark has at least the clear space that it asked for, inside the frame and apart from every other mark's, even where a gap gives way.
- Identical artwork in one tier gets the same size. Identical means cell for cell, once it's cropped, so a copy at another resolution doesn't count.
- Tiers never share a row, and each mark is wholly above those of lower tiers.
- `ink_center` is where the mark's ink balances when its crop fills its rectangle, to half a unit each way.
- The placements are in reading order, and those in a row have the same `ink_center.y`.
- `held_back` is set exactly when the mark couldn't be one unit thicker within the limits, and it names a limit that's in the way. Its `shortfall_percent` is only tested.

For every wall that `arrange_sections` returns:
- There's one section for each tier that has marks, from the highest down.
- The bands are as wide as the frame and inside it, never overlap, are exactly `spacing` apart, and are centered in its height.
- A section has a heading exactly if one was asked for. It has that size, and is centered at the top of its band.
- Each mark, with its clear space, is inside its own tier's band and below its heading.
- A tier that keeps its order is read in that order.

For every refusal:
- `:wrong_cell_count` and `:no_ink` are given exactly when some grid is bad. They name the first such mark, and what's wrong with it.
- If the grids are good, and the limits leave some mark no whole thickness at which it's visible and meets its own least height, `:too_thin` names the first such mark. Any other `:too_thin` names a mark that came out 0 units thick in the arrangement that was chosen.
- `:heading_too_wide` names the highest tier that has marks and a heading wider than the frame. It comes after bad grids and marks that the limits leave too thin, and before `:no_room`.
- `:no_room` is never given if the marks would fit one above another, at their least heights and with their clear spaces, along with any headings and spaces. Identical artwork in a tier counts at the greatest of its least heights.

The proofs don't say how large a mark is by its weight, or that every wall which would fit is accepted. Nor do they say that a call ends without a panic. Indexes and arithmetic that aren't proved are checked at run time. Two of the searches for rows aren't proved either, so every call checks that their rows fit the frame's width, and that an ordered tier's have marks.

## What's only tested

`stet test --scripts` tries these on chosen and random walls.

Sizes:
- A tier's marks weigh the same, apart from rounding and those that were raised. Tiers and gaps follow the options and the plan.
- `shortfall_percent` is what a mark lacks beside its tier's median. Raised marks don't add to it, and only a minority of a tier falls short.
- A wall with no size limits and no ordered tier fills its frame, which means that its rows wouldn't fit if every mark were one unit thicker. The known limits below have one exception.
- No mark is smaller in a larger frame. That's tried on small walls with no size limits, ordered tiers or least heights, and with clear spaces that are all in percent and under 60.
- A band is no taller than its heading and rows, and the marks are as large as in a frame that's shorter by the headings and spaces.

Rows:
- A dealt tier's rows are within about one mark's width of each other, and mix wide and compact marks. That needn't hold where raised marks or those with large clear spaces are packed together, or where nothing else would fit.
- A tier that keeps its order has the most even rows, the wider ones first, and no more of them than the wall's size calls for. It reaches a size at which those rows fit, if they also fit at the next three.

Least heights:
- Those that a wall already meets change nothing, whether or not other marks are raised.
- `is_raised` is set on just the marks that their weight would leave too short. That's proved of the function that sizes one mark, but not of the whole wall.
- A raised mark's gap to an edge gives way without shrinking the other marks, and the gaps between a tier's marks stay.

Refusals:
- A roomy frame isn't refused, and the order of a dealt tier of up to nine marks doesn't decide whether there's a wall.
- A mark that's refused as too thin for its frame really is under one unit. That's tried without a plan or least heights.
- Marks with equal clear spaces, or equal marks with one least height, are refused only if they can't fit. That's tried without a plan.
- Marks that would fit in boxes of one size, in rows of one clear space each, aren't refused, and get at least two thirds of that size. That doesn't hold for a tier that keeps its order, and isn't tried with least heights.

The answers for 1,460 random walls are also pinned in tests/pinned, so that none changes by accident.

## Known limits

The search doesn't try every arrangement, so a wall can be smaller than it might be, or be refused as `:no_room` or `:too_thin` though it would fit. The rates here are from random walls.

| What can happen | How often | What you can do |
|-|-|-|
| Balanced, mixed rows leave the marks much smaller than some other grouping would | | Try a frame of another shape, or group the marks yourself with `keeps_order` |
| A larger frame gives a smaller wall, if there are size limits, least heights or large clear spaces | With size limits alone, about 1 in 2,500, at worst by a fifth. In tight walls whose clear spaces in units differ widely, 3 in 100 when the frame is 50 units wider, typically by a third and at worst by half | Arrange the wall in the smaller frame, and center that in the larger |
| A tier that keeps its order has its most even rows, even if uneven ones would be larger or save it from refusal. So it may not fill the frame, and a wider frame can give a smaller wall | A wider frame does that to about 1 in 2,000 | Try a slightly different frame, or turn `keeps_order` off |
| Those even rows fit only in a narrow range of sizes, and the search misses it | In tight walls of 3 to 6 marks, about 1 in 37,000 is refused, 1 in 3,700 is smaller, and 1 in 9,000 is smaller by over a tenth | Make the frame a little taller |
| The gaps between several raised marks keep the rest small, with no flag. Two squares with least heights of 200 in a frame of 400 x 300 leave a 4 x 1 mark at 4 x 1 | In about 1 in 70 small walls with two or more raised, the rest are too thin, or have under a quarter of their size with no gaps | Lower `gap_percent`. At 0, that mark is 400 x 100 |
| A wall stops with room to spare where a mark is only just raised, since it never outgrows a least height that had a say in its rows | About 1 in 250 small walls with a raised mark | Ask for a little more height for that mark |
| In a dealt tier of more than nine marks, least heights that only just fit are refused, or are in some orders and not in others | In the lowest frame that one order fits, the order decides for under 1 in 3,000 tiers of 10 to 14 marks, 1 in 300 of 15 to 30, and 1 in 80 of 31 to 80 | Make the frame a little taller, or list the marks in another order |

There are four other things to know:
- **Weight is an estimate, which knows nothing of color.** If the light marks look too large or too small, change `ink_percent`.
- **Even the faintest cell is ink.** Haze around a scan counts toward a mark's size and its least height, so set it to 0 first.
- **A huge wall takes seconds.** Fifty marks take a few hundredths of a second. Ten thousand take 1 to 5 seconds in order and at worst 15, 2 to 10 with raised marks, and up to 90 with both. Divide such a wall among several frames.
- **Code that lists every field has to include `Mark.least_height` and `Placement.is_raised`.** That goes for a Stet pattern with no `..`, a Rust struct literal, and Python that unpacks a `Placement`.

## Change the package

NOTES.md has the rules that must always hold, and the finer ones that this page leaves out. The top of layout/fitting.stet lists the stages of the search, and is the place to start reading the code.
