// Artwork and tiles for the tests.

import ../logowall { Grid, Rect }
import ./rows
import ./sizing { Sizing }
import ./tiles { Tile }

// In a sketch, # is solid ink, + is a fifth of that, and anything else is empty.
pub fn sketch(lines: [Str]) -> Grid {
  var coverage = List<u8>()
  for line in lines {
    for c in line.bytes {
      coverage.push(if c == '#' { 255 } else if c == '+' { 51 } else { 0 })
    }
  }

  Grid { width: lines[0].size, height: lines.size, coverage }
}

pub fn block(width: Int, height: Int, coverage: u8 = 255) -> Grid {
  Grid { width, height, coverage: List.filled(width * height, coverage) }
}

pub type BorderWidth = Int where 0 <= it <= 5
pub data Border { left: BorderWidth, top: BorderWidth, right: BorderWidth, bottom: BorderWidth }

pub fn bordered(grid: Grid, border: Border) -> Grid {
  width = border.left + grid.width + border.right
  var larger = block(width, border.top + grid.height + border.bottom, 0)
  for at, amount in grid.coverage {
    larger.coverage[(border.top + at / grid.width) * width + border.left + at % grid.width] = amount
  }

  larger
}

pub type Side = Int where 1 <= it <= 16
pub type Ink = u8 where it > 0

// Artwork that a test can generate: a repeating pattern, which starts with ink so that it has some.
pub data Doodle { width: Side, height: Side, first: Ink, rest: List<u8> }

pub fn Doodle.grid(self) -> Grid {
  var pattern: List<u8> = [@first]
  pattern.extend(@rest)
  coverage = List.filled_by(@width * @height, at => pattern[at % pattern.size])
  Grid { width: @width, height: @height, coverage }
}

pub fn tile(width: Int, height: Int, tier: Int = 1, margin: Int = 0) -> Tile {
  Tile {
    mark: 0,
    tier,
    crop: Rect { x: 0, y: 0, width, height },
    size: Sizing { width, height },
    unraised: Sizing { width, height },
    center_x: width / 2,
    center_y: height / 2,
    clear_space: margin,
    margin,
    bulk: width + 2 * margin,
  }
}

// The slow models measure their rows with these.
pub fn row_width(row: [Tile]) -> Int { row.sum(each => each.outer_width()) }
pub fn stacked_height(hands: [List<Tile>]) -> Int { hands.sum(hand => rows.height(hand)) }
