// Finds the ink in a grid, and measures it.

import ../logowall { Grid, Length, Rect }
import ./rules { cells_in, coverage_at, edges_have_ink, is_trimmed, row_has_ink }

const solid = 255

// All that the layout needs to know about a piece of artwork. It says nothing of the empty border,
// so no size can depend on that.
pub data Shape {
  width: Length,
  height: Length,
  // The share of the box that ink covers, from 0 to 1.
  density: F64,
  // The total of the cells' coverage.
  ink: i128,
  // The same, with each cell counted once for every half cell from the left or the top to its
  // middle. They're whole numbers so that the center of ink is exact.
  moment_x: i128,
  moment_y: i128,
} where width > 0 and height > 0 and ink > 0 and moment_x >= 0 and moment_y >= 0

pub fn Shape.short_side(self) -> Length { min(@width, @height) }
pub fn Shape.long_side(self) -> Length { max(@width, @height) }

pub fn is_complete(grid: Grid) -> Bool { grid.coverage.size == grid.width * grid.height }

fn cell(grid: Grid, x: Int, y: Int) -> u8 { grid.coverage[y * grid.width + x] }

// Returns the smallest rectangle that holds all the ink, or none if there's no ink.
pub fn bounds(grid: Grid) -> Rect? {
  require is_complete(grid)
  claim if result is some(crop) { is_trimmed(grid, crop) }
  claim if result is none {
    every y in 0..grid.height { not row_has_ink(grid, y) }
  }

  var left: Int = grid.width, top: Int = grid.height, right = 0, bottom = 0
  for y in 0..grid.height {
    invariant every v in 0..y {
      every u in 0..grid.width {
        if coverage_at(grid, u, v) > 0 { left <= u < right and top <= v < bottom }
      }
    }

    invariant if right == 0 {
      left == grid.width and top == grid.height
    } else {
      edges_have_ink(grid, left, top, right, bottom)
    }

    for x in 0..grid.width {
      prove cell(grid, x, y) == coverage_at(grid, x, y)
      if cell(grid, x, y) == 0 { continue }
      left = min(left, x)
      top = min(top, y)
      right = max(right, x + 1)
      bottom = y + 1
    }
  }

  if right == 0 { return none }
  Rect { x: left, y: top, width: right - left, height: bottom - top }
}

pub fn cropped(grid: Grid, crop: Rect) -> Grid {
  claim result.width == crop.width and result.height == crop.height
  claim result.coverage == cells_in(grid, crop, crop.height)

  var coverage = List<u8>()
  for y in crop.y..crop.y + crop.height {
    start = y * grid.width + crop.x
    coverage.extend(grid.coverage[start..start + crop.width])
  }

  Grid { width: crop.width, height: crop.height, coverage }
}

// Measures artwork that has been cropped to its ink.
pub fn measure(artwork: Grid) -> Shape {
  require is_complete(artwork), artwork.width > 0, artwork.height > 0
  spec cells = artwork.coverage

  claim result.width == artwork.width and result.height == artwork.height
  claim result.ink == rules.ink_in(cells, artwork.width, artwork.height)
  claim result.moment_x == rules.moment_x(cells, artwork.width, artwork.height)
  claim result.moment_y == rules.moment_y(cells, artwork.width, artwork.height)

  var ink: i128 = 0, moment_x: i128 = 0, moment_y: i128 = 0
  for y in 0..artwork.height {
    invariant ink == rules.ink_in(cells, artwork.width, y)

    var row_ink = 0, row_moment: i128 = 0
    for x in 0..artwork.width {
      invariant row_ink == rules.row_ink(cells, y * artwork.width, x)
      invariant row_moment == rules.row_moment(cells, y * artwork.width, x)

      amount = Int(cell(artwork, x, y))
      moment = amount * (2 * x + 1)
      row_ink += amount
      row_moment += moment
    }

    ink += row_ink
    moment_x += row_moment
    moment_y += i128(row_ink) * (2 * y + 1)
  }

  Shape {
    width: artwork.width,
    height: artwork.height,
    // A single division rounds the same way at any resolution.
    density: F64(Int(ink)) / F64(solid * artwork.coverage.size),
    ink,
    moment_x,
    moment_y,
  }
}

// Returns the center of ink, from the top left corner, when the shape is drawn at this size.
pub fn Shape.center(self, width: Length, height: Length) -> (Length, Length) {
  claim rules.is_center(result.0, width, @width, @ink, @moment_x)
  claim rules.is_center(result.1, height, @height, @ink, @moment_y)

  (center_along(width, @width, @ink, @moment_x), center_along(height, @height, @ink, @moment_y))
}

fn center_along(length: Length, cells: Length, ink: i128, moment: i128) -> Length {
  Int((length * moment + cells * ink) / (2 * cells * ink))
}
