import ../logowall { Grid }
import ./samples { block, sketch }

fn tiles_of(marks: [Mark]) -> List<Tile> {
  at_scale(measure_all(marks), 100.0, Options {}) else panic("the scale is small")
}

test "a bad grid is refused by its position" {
  good = Mark { grid: block(1, 1) }
  expect measure_all([good, Mark { grid: block(2, 2, 0) }]) fails :no_ink(1)
  ragged = Grid { width: 2, height: 2, coverage: List.filled(each(0, 3, 5), u8(255)) }
  expect measure_all([good, good, Mark { grid: ragged }]) fails :wrong_cell_count(2)
}

test "each tier is one step smaller, however far apart their numbers are" {
  marks = [40, -3, 7, 40].map(tier => Mark { grid: block(1, 1), tier })
  expect tiles_of(marks).map(tile => tile.size.width) == [49, 100, 70, 49]
}

test "the margin is the clear space or half the gap, whichever is more" {
  spaces: List<ClearSpace> = [:units(10), :units(40), :percent_of_height(61)]
  tiles = tiles_of(spaces.map(clear_space => Mark { grid: block(4, 1), clear_space }))
  expect tiles.map(tile => (tile.clear_space, tile.margin)) == [(10, 25), (40, 40), (31, 31)]
}

test "the center of ink is scaled with the mark" {
  tile = tiles_of([Mark { grid: sketch(["++", "#+"]) }])[0]
  expect (tile.size.width, tile.center_x, tile.center_y) == (126, 47, 79)
}
