// Finds the ink in a grid, and measures it.

import ../logowall { Grid, Length, Rect }
import ./rules { cells_in, coverage_at, edges_have_ink, is_trimmed, row_has_ink }

const solid = 255

// All that the layout needs to know about a piece of artwork. It says nothing of the empty border,
// so no size can depend on that.
pub data Shape {
  width: Length,
  height: Length,
  // The share of the box that ink covers, from 0 to 1.
  density: F64,
  // The center of ink, as shares of the width and the height.
  center_x: F64,
  center_y: F64,
} where width > 0 and height > 0

pub fn Shape.short_side(self) -> Length { min(@width, @height) }
pub fn Shape.long_side(self) -> Length { max(@width, @height) }

pub fn is_complete(grid: Grid) -> Bool { grid.coverage.size == grid.width * grid.height }

fn cell(grid: Grid, x: Int, y: Int) -> u8 { grid.coverage[y * grid.width + x] }

// Returns the smallest rectangle that holds all the ink, or none if there's no ink.
pub fn bounds(grid: Grid) -> Rect? {
  require is_complete(grid)
  claim if result is some(crop) { is_trimmed(grid, crop) }
  claim if result is none {
    every y in 0..grid.height { not row_has_ink(grid, y) }
  }

  var left: Int = grid.width, top: Int = grid.height, right = 0, bottom = 0
  for y in 0..grid.height {
    invariant every v in 0..y {
      every u in 0..grid.width {
        if coverage_at(grid, u, v) > 0 { left <= u < right and top <= v < bottom }
      }
    }

    invariant if right == 0 {
      left == grid.width and top == grid.height
    } else {
      edges_have_ink(grid, left, top, right, bottom)
    }

    for x in 0..grid.width {
      prove cell(grid, x, y) == coverage_at(grid, x, y)
      if cell(grid, x, y) == 0 { continue }
      left = min(left, x)
      top = min(top, y)
      right = max(right, x + 1)
      bottom = y + 1
    }
  }

  if right == 0 { return none }
  Rect { x: left, y: top, width: right - left, height: bottom - top }
}

pub fn cropped(grid: Grid, crop: Rect) -> Grid {
  claim result.width == crop.width and result.height == crop.height
  claim result.coverage == cells_in(grid, crop, crop.height)

  var coverage = List<u8>()
  for y in crop.y..crop.y + crop.height {
    start = y * grid.width + crop.x
    coverage.extend(grid.coverage[start..start + crop.width])
  }

  Grid { width: crop.width, height: crop.height, coverage }
}

// Measures artwork that has been cropped to its ink.
pub fn measure(artwork: Grid) -> Shape {
  require is_complete(artwork), artwork.width > 0, artwork.height > 0

  var ink = 0.0, moment_x = 0.0, moment_y = 0.0
  for y in 0..artwork.height {
    for x in 0..artwork.width {
      amount = F64(cell(artwork, x, y))
      ink += amount
      moment_x += amount * (F64(x) + 0.5)
      moment_y += amount * (F64(y) + 0.5)
    }
  }

  Shape {
    width: artwork.width,
    height: artwork.height,
    // A single division rounds the same way at any resolution.
    density: ink / F64(solid * artwork.coverage.size),
    center_x: moment_x / ink / F64(artwork.width),
    center_y: moment_y / ink / F64(artwork.height),
  }
}
