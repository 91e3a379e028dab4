// Gives each tile in the rows a position in the frame.

import ../logowall { Frame, Length, Placement, Point, Rect }
import ./rows { Row }
import ./tiles { Tile }

// Stacks the rows in the middle of the frame. Returns none if they don't fit.
pub fn place(stack: [Row], frame: Frame) -> List<Placement>? {
  spare = frame.height - stack.sum(row => height(row))
  if spare < 0 { return none }

  var placements = List<Placement>(), top = spare / 2
  for number, row in stack {
    placements.append(try place_row(row.tiles, number, top + ascent(row), frame.width))
    top += height(row)
  }

  placements
}

fn ascent(row: Row) -> Int { row.tiles.map(tile => tile.ascent()).max() else 0 }
fn descent(row: Row) -> Int { row.tiles.map(tile => tile.descent()).max() else 0 }
fn height(row: Row) -> Int { ascent(row) + descent(row) }

// Sets tiles side by side, with their centers of ink at the height `line`.
fn place_row(row: [Tile], number: Size, line: Int, width: Length) -> List<Placement>? {
  spare = width - row.sum(tile => tile.outer_width())
  if spare < 0 { return none }

  extra = extra_gap(row, spare)
  slack = spare - extra * (row.size - 1)

  // The row is centered by its ink, as far as the frame allows.
  var placements = List<Placement>(), left = (slack / 2 - lean(row)).clamp(0, slack)
  for tile in row {
    placements.push(place_tile(tile, number, left, line))
    left += tile.outer_width() + extra
  }

  placements
}

// Wordmarks that are close together read as one phrase, so spare width goes into the gaps. No gap
// more than doubles, or a short row would fall apart.
fn extra_gap(row: [Tile], spare: Length) -> Length {
  least_margin = row.map(tile => tile.margin).min() else 0
  min(spare / (row.size + 1), 2 * least_margin)
}

// How far the tiles' centers of ink are to the right of their middles, on average.
fn lean(row: [Tile]) -> Int {
  if row.is_empty() { return 0 }
  row.sum(tile => 2 * tile.center_x - tile.size.width) / (2 * row.size)
}

fn place_tile(tile: Tile, row: Size, left: Int, line: Int) -> Placement {
  x = left + tile.margin
  Placement {
    mark: tile.mark,
    crop: tile.crop,
    rect: Rect { x, y: line - tile.center_y, width: tile.size.width, height: tile.size.height },
    row,
    ink_center: Point { x: x + tile.center_x, y: line },
    clear_space: tile.clear_space,
    held_back: tile.size.held_back,
  }
}
