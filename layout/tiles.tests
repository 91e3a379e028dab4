import ../logowall { Grid }
import ./samples { block, sketch }

fn tiles_of(marks: [Mark], scale: F64 = 100.0, options: Options = Options {}) -> List<Tile> {
  at_scale(measure_all(marks), scale, Plan {}, options) else panic("the scale is small")
}

test "a bad grid is refused by its position" {
  good = Mark { grid: block(1, 1) }
  expect measure_all([good, Mark { grid: block(2, 2, 0) }]) fails :no_ink(1)
  ragged = Grid { width: 2, height: 2, coverage: List.filled(each(0, 3, 5), u8(255)) }
  expect measure_all([good, good, Mark { grid: ragged }]) fails :wrong_cell_count(2)
}

test "each tier is one step smaller, however far apart their numbers are" {
  marks = [40, -3, 7, 40].map(tier => Mark { grid: block(1, 1), tier })
  expect tiles_of(marks).map(tile => tile.size.width) == [49, 100, 70, 49]
}

test "the margin is the clear space or half the gap, whichever is more" {
  spaces: List<ClearSpace> = [:units(10), :units(40), :percent_of_height(61)]
  tiles = tiles_of(spaces.map(clear_space => Mark { grid: block(4, 1), clear_space }))
  expect tiles.map(tile => (tile.clear_space, tile.margin)) == [(10, 25), (40, 40), (31, 31)]
  expect tiles.all(tile => tile.given == Given {})
}

test "the center of ink is scaled with the mark" {
  tile = tiles_of([Mark { grid: sketch(["++", "#+"]) }])[0]
  expect (tile.size.width, tile.center_x, tile.center_y) == (126, 47, 79)
}

test "bulk doesn't change with the scale, or with rounding" {
  spaces: List<ClearSpace> = [:units(0), :percent_of_height(150)]
  marks = spaces.map(clear_space => Mark { grid: block(9, 1), clear_space })
  expect tiles_of(marks, each(1.0, 4.4, 100.0, 222.2)).map(tile => tile.bulk) == [3_500, 4_000]
}

test "bulk counts the gap, clear spaces in units, and what a limit takes off" {
  marks = [Mark { grid: block(4, 1), clear_space: :units(40) }]
  expect tiles_of(marks)[0].bulk == 2_800
  expect tiles_of(marks, options: Options { max_width: 100 })[0].bulk == 1_800
  expect tiles_of(marks, options: Options { gap_percent: 200 })[0].bulk == 4_000
  expect tiles_of(marks, 0.0)[0].bulk == 80_000
}

test "a raised mark's bulk goes by its raised size" {
  marks = [Mark { grid: block(4, 1), clear_space: :percent_of_height(50), least_height: 100 }]
  expect tiles_of(marks)[0].bulk == 5_000
}
