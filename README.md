# logowall

A Stet package that scales and arranges logos so that those in one tier look equally prominent. Give it a coverage grid, a tier and a clear space for each mark, and a frame. It trims empty borders, sizes the marks by visual weight, deals them into balanced rows that mix wide and compact shapes, and returns rectangles aligned by their centers of ink. If large clear spaces would crowd out balanced rows, it keeps those marks together instead. A tier can also have a heading, a size of its own, or your order, and a mark can have a least height.

## Use it

    stet add PATH/TO/THIS/FOLDER local/logowall

```stet
import local/logowall { Frame, Grid, Mark, Options }

// A grid has a byte for each cell, from 0 (empty) to 255 (solid), like a picture's alpha channel.
fn solid(width: Int, height: Int) -> Grid {
  Grid { width, height, coverage: List.filled(width * height, u8(255)) }
}

fn main() {
  marks = [
    Mark { grid: solid(64, 64), tier: 1, clear_space: :units(20) },
    Mark { grid: solid(160, 10), tier: 1, clear_space: :percent_of_height(50) },
    Mark { grid: solid(40, 10), tier: 2 },
  ]

  frame = Frame { width: 800, height: 400 }
  for placed in logowall.arrange(marks, frame, Options { max_height: 100 }) {
    rect = placed.rect
    Console.print("mark {placed.mark}: {rect.width} x {rect.height} at {rect.x}, {rect.y}")
    if placed.held_back is some(held) {
      Console.print("  reached {held.limit}, {held.shortfall_percent}% short of its tier")
    }
  }
}
```

```text
mark 1: 400 x 25 at 100, 151
mark 0: 100 x 100 at 600, 114
  reached max_height, 0% short of its tier
mark 2: 140 x 35 at 330, 257
```

To draw a mark, scale the `crop` of its picture to fill its `rect`. demo/main.stet does that for 16 logos under three headings:

    stet build demo/main.stet -o tmp/demo && tmp/demo > tmp/wall.svg

Lengths are whole numbers up to a billion. Pixels suit a screen. For print, choose a fine unit, such as a hundredth of a millimeter.

| Option | Default | What it sets |
|-|-|-|
| `ink_percent` | 50 | How far weight goes by a mark's ink (100) or its box (0). At 50, it's the geometric mean of the two areas |
| `tier_percent` | 70 | How large each tier looks beside the one above |
| `gap_percent` | 50 | The least gap between marks, as a percent of the side of a solid square in their tier |
| `max_width`, `max_height` | none | Size limits. A mark that reaches one has `held_back` set |

`arrange` fails with `:wrong_cell_count`, `:no_ink` or `:too_thin` (under one unit, or kept below its least height by the limits), each with the mark's position, or with `:no_room` if it can't fit the clear spaces and least heights. logowall.stet describes every field.

## Sections

`arrange_sections` also takes a plan. It returns the placements, and a section for each tier that has marks, with a band to paint as a panel and a box for the heading. You draw the words.

```stet
import local/logowall { Frame, Grid, Heading, Mark, Plan, TierOptions }

fn main() {
  square = Grid { width: 1, height: 1, coverage: [255] }
  marks = [1, 2, 2, 2].map(tier => Mark { grid: square, tier })

  heading = Heading { width: 200, height: 30 }
  tiers = Map.of_pairs([
    (1, TierOptions { heading }),
    (2, TierOptions { heading, size_percent: 50, keeps_order: true }),
  ])

  frame = Frame { width: 800, height: 440 }
  wall = logowall.arrange_sections(marks, frame, Plan { tiers, spacing: 20 })
  for section in wall.sections {
    Console.print("tier {section.tier}: a band {section.band.height} high at {section.band.y}")
    if section.heading is some(box) { Console.print("  its heading is at {box.x}, {box.y}") }
  }

  for placed in wall.placements {
    rect = placed.rect
    Console.print("mark {placed.mark}: {rect.width} x {rect.height} at {rect.x}, {rect.y}")
  }
}
```

```text
tier 1: a band 270 high at 0
  its heading is at 300, 0
tier 2: a band 150 high at 290
  its heading is at 300, 290
mark 0: 160 x 160 at 320, 70
mark 1: 80 x 80 at 200, 340
mark 2: 80 x 80 at 360, 340
mark 3: 80 x 80 at 520, 340
```

`spacing` is the space between bands, which is 0 by default. `tiers` has these settings, by the tier's number:

| Setting | Default | What it sets |
|-|-|-|
| `heading` | none | A box at the top of the tier's band, which is never scaled |
| `size_percent` | none | How large the tier looks beside the one above, in place of `tier_percent` |
| `keeps_order` | false | Whether the tier reads as you listed it, in rows as even as that allows |

It fails with a `SectionProblem`, which has the cases of `arrange`'s `Problem`, and `:heading_too_wide` with the tier's number. Its `:no_room` counts the headings and spaces too.

## Least heights

If a brand guide says how small a logo may be drawn, give its mark a `least_height`. That's the height of its trimmed ink, in the frame's units. It's 0 by default, and works with or without sections.

```stet
import local/logowall { Frame, Grid, Mark, Options }

fn main() {
  square = Grid { width: 1, height: 1, coverage: [255] }
  wordmark = Grid { width: 16, height: 1, coverage: List.filled(16, u8(255)) }
  marks = [Mark { grid: square }, Mark { grid: wordmark, least_height: 28 }]

  frame = Frame { width: 500, height: 100 }
  for placed in logowall.arrange(marks, frame, Options { gap_percent: 0 }) {
    note = if placed.is_raised { ", raised" } else { "" }
    Console.print("mark {placed.mark}: {placed.rect.width} x {placed.rect.height}{note}")
  }
}
```

```text
mark 1: 448 x 28, raised
mark 0: 72 x 72
```

- A mark that its weight would leave shorter is raised to the smallest size that's tall enough, and has `is_raised` set. Its thickness is a whole number of units, so an upright mark may end up a little taller than you asked.
- Its clear space and its row go by that size. The other marks are sized by weight, and fill the room that's left. A raised mark may look larger than its tier or a higher one, and no other is held back for that.
- Identical artwork in one tier still gets one size, so it all goes by the greatest of its least heights.
- The wall is refused as `:too_thin` if `max_width` or `max_height` doesn't allow a mark its least height, and with `:no_room` if the least heights don't fit the frame.
- A least height that the wall already meets changes nothing.
- If a raised mark is too wide or too tall to keep half a gap from the frame's edges, or from its band's edges and heading, that gap gives way, as far as the mark's clear space. The other marks don't shrink for it. Above and below, that's for a mark whose row is at least four fifths of its tier's rows.
- The edge between two bands gives way too, so raised marks in two tiers can touch. `spacing` or a clear space keeps them apart.

The gaps between a tier's marks never give way, and they grow with its weight. So several raised marks can still keep the rest small, with no flag, if they have to share a row that they nearly fill across, or are in rows that nearly fill the frame down. Two squares with least heights of 200 in a frame of 400 x 300 leave a 4 x 1 mark at 4 x 1, where a `gap_percent` of 0 gives it 400 x 100.

`Mark.least_height` and `Placement.is_raised` are newer than the other fields. A caller that lists every field, in any language, may need to add them. That includes a Stet pattern with no `..`, a Rust struct literal, and Python that unpacks a `Placement`.

## What's proved

A mark's thickness is the shorter side of its rectangle. layout/rules.stet has the exact terms.

For every wall that `arrange` or `arrange_sections` returns:
- Each mark is there exactly once, at least one unit thick, and within the size limits.
- No mark is shorter than its least height.
- A mark that has `is_raised` set has the smallest size that's tall enough for it and for any identical artwork in its tier.
- Each mark's crop has all of its ink and none of its empty border, and its rectangle has the crop's proportions, to half a unit on the long side. Even the faintest cell is ink, so haze around a scan counts toward a least height.
- Each mark has at least the clear space that it asked for, inside the frame and apart from every other mark's, even where a gap gives way.
- Identical artwork in one tier gets the same size. Identical means cell for cell, once it's cropped.
- Tiers never share a row, and each mark is wholly above those of lower tiers.
- `ink_center` is where the mark's ink balances when its crop fills its rectangle, to half a unit each way.
- The placements are in reading order, and those in a row have the same `ink_center.y`.
- `held_back` is set exactly when the mark couldn't be one unit thicker within the limits, and it names a limit that's in the way. Its `shortfall_percent` is only tested.

For every wall that `arrange_sections` returns:
- There's one section for each tier that has marks, from the highest down.
- The bands are as wide as the frame and inside it, never overlap, are exactly `spacing` apart, and are centered in its height.
- A section has a heading exactly if one was asked for. It has that size, and is centered at the top of its band.
- Each mark, with its clear space, is inside its own tier's band and below its heading.
- A tier that keeps its order is read in that order.

For every refusal:
- `:wrong_cell_count` and `:no_ink` are given exactly when some grid is bad. They name the first such mark, and what's wrong with it.
- If the grids are good, and the limits leave some mark no whole thickness at which it's visible and meets its own least height, `:too_thin` names the first such mark. Any other `:too_thin` names a mark that came out 0 units thick in the arrangement that was chosen.
- `:heading_too_wide` names the highest tier that has marks and a heading wider than the frame. It comes after bad grids and marks that the limits leave too thin, and before `:no_room`.
- `:no_room` is never given if the marks would fit one above another, at their least heights and with their clear spaces, along with any headings and spaces. Identical artwork in a tier counts at the greatest of its least heights.

What the proofs leave out:
- **That a wall which would fit is accepted.** Marks that have to share rows may get `:no_room` though they'd fit, and a mark may be called `:too_thin` in a frame with room to spare.
- **That the marks look equally prominent, or fill the frame.** No proof says how large a mark is by its weight.
- **That a call ends, and doesn't panic.** Indexes and arithmetic that aren't proved are checked at run time. The searches for an ordered tier's rows and for a dealt tier's tightest aren't proved either, so every call checks that each of those rows fits the frame's width, and that an ordered one has marks.

## What's only tested

- That least heights which a wall already meets change nothing, whether or not other marks are raised.
- That a raised mark's gap to an edge gives way without shrinking the other marks, and that the gaps between a tier's marks stay.
- That the order of a dealt tier of up to nine marks doesn't decide whether there's a wall.
- That an ordered tier reaches a size at which its most even rows fit, if they also fit at the next three.
- That 1,460 random walls, with and without least heights, have the answers that are pinned in tests/pinned.
- That `is_raised` is set on just the marks that their weight would leave too short. That's proved of the function that sizes one mark, but not of the whole wall.
- That a tier's marks weigh the same, apart from rounding and those that were raised, and that tiers and gaps follow the options and the plan. The weight is an estimate, which knows nothing of color.
- That `shortfall_percent` is what a mark lacks beside its tier's median, that raised marks don't add to it, and that only a minority of a tier falls short.
- That a tier's rows are within about one mark's width of each other, and mix wide and compact marks. That needn't hold where raised marks or those with large clear spaces are kept together, where nothing else would fit, or in a tier that keeps its order.
- That a tier that keeps its order has the most even rows, the wider ones first, and no more of them than the wall's size calls for.
- That a band is no taller than its heading and rows, and that the marks are as large as in a frame that's shorter by the headings and spaces.
- That a wall with no limits and no ordered tier fills its frame: its rows wouldn't fit if every mark were one unit thicker. A wall may also stop where a mark is only just raised, which about 1 in 250 small ones with a raised mark do.
- That no mark is smaller in a larger frame, for small walls with no limits, no ordered tier, no least heights, and clear spaces only in percent and under 60.
- That a mark that's refused as too thin for its frame really is under one unit, that equal clear spaces or equal marks with one least height are refused only if they can't fit, and that a roomy frame isn't refused. The first two are only tried without a plan, and the first without least heights.
- That marks aren't refused if they'd fit in boxes of one size, in rows of one clear space each, and that they get at least two thirds of that size, with clear spaces in units or in percent. That doesn't hold for a tier that keeps its order, and isn't tried with least heights.

## What isn't promised

The wall isn't always the largest possible. Marks are dealt into balanced, mixed rows, and some other grouping may allow much larger ones.

With limits, least heights or large clear spaces, a larger frame can give a smaller wall. With limits alone that's rare and slight. Where clear spaces differ widely, the marks drop by about a third once the frame has room for balanced rows. In tight random walls of that kind, in units, 50 more units of width shrank the marks 3% of the time, at worst by half.

A tier that keeps its order always has its most even rows, even if uneven ones would allow a larger wall, or fit clear spaces that are otherwise refused. So it can leave a frame not quite full, and a wider frame can give a smaller wall, which happened to about 1 in 2,000 random ones. Ten thousand marks in order usually take 1 to 5 seconds, and the slowest that were tried took 15.

A wall with raised marks is searched several times over. Fifty marks take a few hundredths of a second. Ten thousand take 2 to 10 seconds, or up to 90 if they're in order.

The search isn't exhaustive, so a wall that fits can still be refused or drawn small in these ways:

| What can happen | How often, in random walls |
|-|-|
| The gaps between several raised marks keep the rest small | In about 1 in 70 small walls with two or more raised, the rest had under a quarter of their size at a `gap_percent` of 0, or were too thin |
| In a dealt tier of more than nine marks, least heights that only just fit are refused, or are in some orders and not in others | In the lowest frame that one order fit, the order decided for none of 3,000 tiers of 10 to 14 marks, 1 in 300 of 15 to 30, and 1 in 80 of 31 to 80 |
| An ordered tier's most even rows fit only in a narrow range of sizes, and that's missed. The search tries about 128 sizes for up to 32 marks, and fewer for more | Of 37,000 tight walls of 3 to 6 marks that had such rows, 1 was refused and 10 were drawn smaller, 4 of them by over a tenth |

A met least height changed none of 17,000 walls, and none of 60,000 with clear spaces in percent got under two thirds.
