// The terms that the package's claims are written in. They call none of the code that they judge.

import ../logowall { Grid, Rect }

pub spec fn coverage_at(grid: Grid, x: Int, y: Int) -> u8 {
  grid.coverage.get(y * grid.width + x) else 0
}

pub spec fn row_has_ink(grid: Grid, y: Int) -> Bool {
  0 <= y < grid.height and any x in 0..grid.width { coverage_at(grid, x, y) > 0 }
}

spec fn column_has_ink(grid: Grid, x: Int) -> Bool {
  0 <= x < grid.width and any y in 0..grid.height { coverage_at(grid, x, y) > 0 }
}

pub spec fn edges_have_ink(grid: Grid, left: Int, top: Int, right: Int, bottom: Int) -> Bool {
  row_has_ink(grid, top)
    and row_has_ink(grid, bottom - 1)
    and column_has_ink(grid, left)
    and column_has_ink(grid, right - 1)
}

// The crop holds all of the ink, and has some on each of its four edges.
pub spec fn is_trimmed(grid: Grid, crop: Rect) -> Bool {
  right = crop.x + crop.width
  bottom = crop.y + crop.height
  holds_all = every y in 0..grid.height {
    every x in 0..grid.width {
      if coverage_at(grid, x, y) > 0 { crop.x <= x < right and crop.y <= y < bottom }
    }
  }

  holds_all and edges_have_ink(grid, crop.x, crop.y, right, bottom)
}

// The cells in the first `rows` rows of a crop.
pub spec fn cells_in(grid: Grid, crop: Rect, rows: Int) -> [u8] {
  if rows <= 0 { return [] }
  cells_in(grid, crop, rows - 1) + row_in(grid, crop, crop.y + rows - 1)
}

pub spec fn row_in(grid: Grid, crop: Rect, y: Int) -> [u8] {
  range_list(0, crop.width).map(x => coverage_at(grid, crop.x + x, y))
}
