# logowall

A Stet package that scales and arranges logos so that those in one tier look equally prominent. Give it a coverage grid, a tier and a clear space for each mark, and a frame. It trims empty borders, sizes the marks by visual weight, deals them into balanced rows that mix wide and compact shapes, and returns rectangles aligned by their centers of ink. If large clear spaces would crowd out balanced rows, it keeps those marks together instead.

## Use it

    stet add PATH/TO/THIS/FOLDER local/logowall

```stet
import local/logowall { Frame, Grid, Mark, Options }

// A grid has a byte for each cell, from 0 (empty) to 255 (solid), like a picture's alpha channel.
fn solid(width: Int, height: Int) -> Grid {
  Grid { width, height, coverage: List.filled(width * height, u8(255)) }
}

fn main() {
  marks = [
    Mark { grid: solid(64, 64), tier: 1, clear_space: :units(20) },
    Mark { grid: solid(160, 10), tier: 1, clear_space: :percent_of_height(50) },
    Mark { grid: solid(40, 10), tier: 2 },
  ]

  frame = Frame { width: 800, height: 400 }
  for placed in logowall.arrange(marks, frame, Options { max_height: 100 }) {
    rect = placed.rect
    Console.print("mark {placed.mark}: {rect.width} x {rect.height} at {rect.x}, {rect.y}")
    if placed.held_back is some(held) {
      Console.print("  reached {held.limit}, {held.shortfall_percent}% short of its tier")
    }
  }
}
```

```text
mark 1: 400 x 25 at 100, 151
mark 0: 100 x 100 at 600, 114
  reached max_height, 0% short of its tier
mark 2: 140 x 35 at 330, 257
```

To draw a mark, scale the `crop` of its picture to fill its `rect`. demo/main.stet does that for 16 logos:

    stet build demo/main.stet -o tmp/demo && tmp/demo > tmp/wall.svg

Lengths are whole numbers up to a billion. Pixels suit a screen. For print, choose a fine unit, such as a hundredth of a millimeter.

| Option | Default | What it sets |
|-|-|-|
| `ink_percent` | 50 | How far weight goes by a mark's ink (100) or its box (0). At 50, it's the geometric mean of the two areas |
| `tier_percent` | 70 | How large each tier looks beside the one above |
| `gap_percent` | 50 | The least gap between marks, as a percent of the side of a solid square in their tier |
| `max_width`, `max_height` | none | Size limits. A mark that reaches one has `held_back` set |

`arrange` fails with `:wrong_cell_count`, `:no_ink` or `:too_thin` (under one unit), each with the mark's position, or with `:no_room` if it can't fit the clear spaces. logowall.stet describes every field.

## What's proved

For every wall that `arrange` returns, in the terms of layout/rules.stet:
- Each mark is there exactly once, at least one unit thick, and within the size limits.
- Its crop has all of its ink and none of its empty border, and its rectangle has the crop's proportions, to half a unit on the long side.
- It has the clear space that it asked for, inside the frame and apart from every other mark's.
- Marks in one tier whose crops have the same cells get the same size.
- Tiers never share a row, and each mark is wholly above those of lower tiers.
- `ink_center` is where the mark's ink balances when its crop fills its rectangle, to half a unit each way.
- The placements are in reading order, and those in a row have the same `ink_center.y`.
- `held_back` is set exactly when the mark couldn't be one unit thicker within the limits, and it names a limit that's in the way. The proof stops short of `shortfall_percent`.

For every refusal:
- `:wrong_cell_count` and `:no_ink` are given exactly when some grid is bad. They name the first such mark, and what's wrong with it.
- If the limits leave any mark under one unit thick, `:too_thin` names one of those. Otherwise it names a mark that rounds to nothing on the wall that the search found. Another arrangement might still show it.
- `:no_room` is never given if the clear spaces in units would fit in the frame in one column. The proof says nothing of those that need several columns.

No proof says how large the marks are, or that a wall which would fit isn't refused as too thin. These are all about calls that come to an end. It isn't proved that `arrange` never panics, and the indexes and arithmetic that aren't proved are checked at run time.

## What's only tested

- That a tier's marks weigh the same, apart from rounding, and that tiers and gaps follow the options. The weight is an estimate, which knows nothing of color.
- That `shortfall_percent` is what a mark lacks beside its tier's median, and that only a minority of a tier falls short.
- That a tier's rows are within about one mark's width of each other, and mix wide and compact marks. That needn't hold where marks with large clear spaces are kept together.
- That a wall with no limits fills its frame: its rows wouldn't fit if every mark were one unit thicker.
- That no mark is smaller in a larger frame, for small walls with no limits and no clear spaces in units.
- That a mark that's refused as too thin for its frame really is under one unit, that equal clear spaces are refused only if they can't fit, and that a roomy frame isn't refused.
- That marks aren't refused if they'd fit in boxes of one size, in rows of one clear space each, and that they get at least two thirds of that size.

## What isn't promised

The wall isn't always the largest possible. Marks are dealt into balanced, mixed rows, and some other grouping may allow much larger ones.

With limits or clear spaces in units, a larger frame can give a smaller wall. With limits alone that's rare and slight. Where clear spaces in units differ widely, the marks drop by about a third once the frame has room for balanced rows. In tight random walls of that kind, 50 more units of width shrank the marks 3% of the time, at worst by half.
