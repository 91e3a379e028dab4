// Tries walls whose clear spaces differ widely, seeing only what a user would.

import logowall { Frame, Mark, Placement, arrange }
import ../layout/samples { block }

fn spaced(entries: [(Int, Int, Int)]) -> List<Mark> {
  entries.map(((width, height, units)) => Mark {
    grid: block(width, height),
    clear_space: :units(units),
  })
}

fn rows_of(wall: [Placement]) -> List<List<Int>> {
  wall.chunks_by(placed => placed.row).map(row => row.map(placed => Int(placed.mark)).sorted())
}

// In two balanced rows, these clear spaces are 400 tall. In one row, they're 420 wide.
const squares = spaced([(1, 1, 100), (1, 1, 100), (1, 1, 10)])

test "large clear spaces share a row, before a wall is refused or shrinks to specks" {
  (width, side) = each((418, 9), (420, 10), (423, 11))
  wall = arrange(squares, Frame { width, height: 399 })
  expect rows_of(wall) == [[0, 1], [2]]
  expect wall.all(placed => placed.rect.width == side)
}

test "marks that fit in one frame aren't refused by a wider one" {
  marks = spaced([(9, 1, 50), (4, 1, 50), (4, 1, 100), (9, 1, 50), (1, 1, 100)])
  wall = arrange(marks, Frame { width: each(650, 700), height: 350 })
  expect wall.all(placed => placed.rect.height >= 11)
}
