# logowall

A Stet package that scales and arranges logos so that those in one tier look equally prominent. Give it a coverage grid, a tier and a clear space for each mark, and a frame. It trims empty borders, sizes the marks by visual weight, deals them into balanced rows that mix wide and compact shapes, and returns rectangles aligned by their centers of ink.

## Use it

    stet add PATH/TO/THIS/FOLDER local/logowall

```stet
import local/logowall { Frame, Grid, Mark, Options }

// A grid has a byte for each cell, from 0 (empty) to 255 (solid), like a picture's alpha channel.
fn solid(width: Int, height: Int) -> Grid {
  Grid { width, height, coverage: List.filled(width * height, u8(255)) }
}

fn main() {
  marks = [
    Mark { grid: solid(64, 64), tier: 1, clear_space: :units(20) },
    Mark { grid: solid(160, 10), tier: 1, clear_space: :percent_of_height(50) },
    Mark { grid: solid(40, 10), tier: 2 },
  ]

  frame = Frame { width: 800, height: 400 }
  for placed in logowall.arrange(marks, frame, Options { max_height: 100 }) {
    rect = placed.rect
    Console.print("mark {placed.mark}: {rect.width} x {rect.height} at {rect.x}, {rect.y}")
    if placed.held_back is some(held) {
      Console.print("  reached {held.limit}, {held.shortfall_percent}% short of its tier")
    }
  }
}
```

```text
mark 1: 400 x 25 at 100, 151
mark 0: 100 x 100 at 600, 114
  reached max_height, 0% short of its tier
mark 2: 140 x 35 at 330, 257
```

To draw a mark, scale the `crop` of its picture to fill its `rect`. demo/main.stet does that for 16 logos:

    stet build demo/main.stet -o tmp/demo && tmp/demo > tmp/wall.svg

Lengths are whole numbers up to a billion. Pixels suit a screen. For print, choose a fine unit, such as a hundredth of a millimeter.

| Option | Default | What it sets |
|-|-|-|
| `ink_percent` | 50 | How far weight goes by a mark's ink (100) or its box (0). At 50, it's the geometric mean of the two areas |
| `tier_percent` | 70 | How large each tier looks beside the one above |
| `gap_percent` | 50 | The least gap between marks, as a percent of the side of a solid square in their tier |
| `max_width`, `max_height` | none | Size limits. A mark that reaches one has `held_back` set |

`arrange` fails with `:wrong_cell_count`, `:no_ink` or `:too_thin` (under one unit), each with the mark's position, or with `:no_room` if it can't fit the clear spaces. logowall.stet describes every field.

## What's proved

For every wall that `arrange` returns, in the terms of layout/rules.stet:
- Each mark is there exactly once, at least one unit thick, and within the size limits.
- Its crop has all of its ink and none of its empty border, and its rectangle has the crop's proportions, to half a unit on the long side.
- It has the clear space that it asked for, inside the frame and apart from every other mark's.
- Marks in one tier whose crops have the same cells get the same size.
- Tiers never share a row, and each mark is wholly above those of lower tiers.
- The placements are in reading order, and those in a row have the same `ink_center.y`.

## What's only tested

- That `ink_center` really is the center of the ink, to half a unit.
- That a tier's marks weigh the same, apart from rounding, and that the `held_back` flags are right. The weight is an estimate, which knows nothing of color.
- That rows are balanced and mixed, and that the wall fills its frame. The search may miss a slightly larger arrangement.
- That a wall with enough room isn't refused, and that `arrange` doesn't panic. Indexes and arithmetic that aren't proved are checked at run time.
