// Gives each tile in the rows a position in the frame.

import ../logowall { Frame, Length, Placement, Point, Rect }
import ./rows { Row }
import ./tiles { Tile }

// Stacks the rows in the middle of the frame. Returns none if they don't fit.
pub fn place(stack: [Row], frame: Frame) -> List<Placement>? {
  spare = frame.height - stack.sum(row => height(row))
  if spare < 0 { return none }

  var placements = List<Placement>(), top = spare / 2
  for number, row in stack {
    placements.append(try place_row(row.tiles, number, top + ascent(row), frame.width))
    top += height(row)
  }

  placements
}

fn ascent(row: Row) -> Int { row.tiles.map(tile => tile.ascent()).max() else 0 }
fn descent(row: Row) -> Int { row.tiles.map(tile => tile.descent()).max() else 0 }
fn height(row: Row) -> Int { ascent(row) + descent(row) }

// Sets tiles side by side, with their centers of ink at the height `line`.
fn place_row(row: [Tile], number: Size, line: Int, width: Length) -> List<Placement>? {
  spare = width - row.sum(tile => tile.outer_width())
  if spare < 0 { return none }

  // The row is centered by its ink, as far as the frame allows.
  var placements = List<Placement>(), left = (spare / 2 - lean(row)).clamp(0, spare)
  for tile in row {
    placements.push(place_tile(tile, number, left, line))
    left += tile.outer_width()
  }

  placements
}

// How far the tiles' centers of ink are to the right of their middles, on average.
fn lean(row: [Tile]) -> Int {
  if row.is_empty() { return 0 }
  row.sum(tile => 2 * tile.center_x - tile.size.width) / (2 * row.size)
}

fn place_tile(tile: Tile, row: Size, left: Int, line: Int) -> Placement {
  x = left + tile.margin
  Placement {
    mark: tile.mark,
    crop: tile.crop,
    rect: Rect { x, y: line - tile.center_y, width: tile.size.width, height: tile.size.height },
    row,
    ink_center: Point { x: x + tile.center_x, y: line },
    clear_space: tile.clear_space,
    held_back: tile.size.held_back,
  }
}
