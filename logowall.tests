import ./layout/samples { Border, block, bordered, sketch }
import ./tests/helpers { gapless, held_back, sizes }

const emblem = Mark { grid: block(8, 8) }
const wordmark = Mark { grid: block(32, 2) }

test "a square and a wordmark get equal weight, and fill the frame" {
  wall = arrange([emblem, wordmark], Frame { width: 500, height: 100 }, gapless)
  expect wall.map(each => (each.mark, each.rect)) == [
    (1, Rect { x: 0, y: 37, width: 400, height: 25 }),
    (0, Rect { x: 400, y: 0, width: 100, height: 100 }),
  ]
}

test "the number of rows suits the frame" {
  (width, height, row_count) = each((600, 100, 1), (300, 200, 2), (200, 300, 3), (100, 600, 6))
  wall = arrange(List.filled(6, emblem), Frame { width, height }, gapless)
  expect wall[5].row == row_count - 1
  expect sizes(wall).all(size => size == (100, 100))
}

test "twins get one size, even if only one of them is squeezed by its clear space" {
  padded = bordered(wordmark.grid, Border { left: 5, top: 0, right: 1, bottom: 4 })
  twin = Mark { grid: padded, clear_space: :units(120) }
  expect sizes(arrange([wordmark, twin], Frame { width: 400, height: 900 }))
    == [(160, 10), (160, 10)]
}

const vast = Frame { width: 5_000, height: 5_000 }

test "an outlier is held back and flagged, and the rest of its tier keeps growing" {
  wall = arrange([wordmark, emblem, wordmark], vast, Options { max_height: 50, max_width: 400 })
  expect sizes(wall) == [(400, 25), (50, 50), (400, 25)]
  expect wall[1].held_back == HeldBack { limit: :max_height, shortfall_percent: 50 }
}

test "a mark that weighs as much as its tier isn't said to fall short" {
  marks = [wordmark, emblem, wordmark]
  wall = if each(true, false) {
    arrange(marks, vast, Options { max_width: 160, max_height: 40 })
  } else {
    arrange(marks, Frame { width: 160, height: 5_000 }, Options { ..gapless, max_height: 40 })
  }

  expect sizes(wall) == [(160, 10), (40, 40), (160, 10)]
  expect held_back(wall)[1] == HeldBack { limit: :max_height, shortfall_percent: 0 }
}

test "a shortfall of less than one unit of thickness is still reported" {
  wall = arrange([emblem, wordmark, emblem], vast, Options { max_width: 160, max_height: 41 })
  expect sizes(wall) == [(41, 41), (160, 10), (41, 41)]
  expect held_back(wall)[1] == HeldBack { limit: :max_width, shortfall_percent: 3 }
}

test "a mark doesn't outgrow the only other one in its tier, when that reaches a limit" {
  expect sizes(arrange([wordmark, emblem], vast, Options { max_width: 160 }))
    == [(160, 10), (40, 40)]
}

test "a limit doesn't push a square and a wordmark to the same height" {
  wall = arrange([wordmark, emblem], vast, Options { max_height: 100 })
  expect sizes(wall) == [(400, 25), (100, 100)]
  expect wall[0].held_back is none
  expect wall[1].held_back == HeldBack { limit: :max_height, shortfall_percent: 0 }
}

test "a lower tier doesn't catch up with a lone top sponsor that's at its limit" {
  marks = [1, 2, 2, 2].map(tier => Mark { ..emblem, tier })
  expect sizes(arrange(marks, vast, Options { max_width: 100 }))
    == [(100, 100), (70, 70), (70, 70), (70, 70)]
}

test "a mark that reaches both limits is held back by the greatest width" {
  options = Options { max_width: 100, max_height: 100 }
  wall = arrange([emblem], Frame { width: 1_000, height: 1_000 }, options)
  expect wall.map(placed => placed.rect) == [Rect { x: 450, y: 450, width: 100, height: 100 }]
  expect held_back(wall) == [HeldBack { limit: :max_width, shortfall_percent: 0 }]
}

test "no marks make an empty wall" {
  expect arrange([], Frame { width: each(0, 100), height: 0 }).is_empty()
}

test "the largest frame is filled" {
  frame = Frame { width: max_length, height: max_length }
  expect sizes(arrange([emblem], frame, gapless)) == [(max_length, max_length)]
  faint = Mark { grid: sketch(["+........+"]) }
  expect sizes(arrange([faint], frame, gapless)) == [(max_length, max_length / 10)]
}

test "a wall is refused before it would lose a mark or a clear space" {
  demanding = Mark { ..emblem, clear_space: :units(50) }
  expect sizes(arrange([demanding], Frame { width: 101, height: 101 })) == [(1, 1)]
  expect arrange([demanding], Frame { width: 101, height: 100 }) fails :too_thin(0)
  expect arrange([demanding], Frame { width: 99, height: 101 }) fails :no_room
  expect arrange([emblem, wordmark], Frame { width: 15, height: 500 }) fails :too_thin(1)
}

test "a mark that can't be drawn within the limits is named, and not one that it keeps small" {
  hairline = Mark { grid: block(100, 1, 1), tier: 2 }
  sound = Mark { grid: block(9, 1) }
  expect arrange([sound, hairline], vast, Options {
    max_width: 99,
    ink_percent: 100,
  }) fails :too_thin(1)

  expect sizes(arrange([hairline], vast, Options { max_width: 100 })) == [(100, 1)]
}

test "a problem names the mark at fault" {
  expect "{Problem.wrong_cell_count(1)}" == "the grid of mark 1 doesn't have width * height cells"
  expect "{Problem.no_ink(2)}" == "mark 2 has no ink"
  expect "{Problem.too_thin(3)}"
    == "mark 3 would be less than one unit thick, or below its least height"
}

// This stops compiling if `arrange` gains a way to fail, as its callers' code would.
test "a caller can match every problem with four arms" {
  ragged = Mark { grid: Grid { ..emblem.grid, width: 9 } }
  (mark, expected) = each((ragged, "ragged 1"), (Mark { grid: block(1, 1, 0) }, "blank 1"))
  _ = arrange([emblem, mark], vast) catch problem {
    expect expected == match problem {
      :wrong_cell_count(at) => "ragged {at}"
      :no_ink(at) => "blank {at}"
      :too_thin(at) => "thin {at}"
      :no_room => "full"
    }

    return
  }

  panic("a bad grid was accepted")
}
