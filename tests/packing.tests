// Tries walls whose clear spaces differ widely, seeing only what a user would.

import logowall { ClearSpace, Frame, Mark, Options, Placement, arrange }
import random
import ../layout/samples { block }
import ./helpers { gapless, row_members, sizes, solid, spaced, square }

// In two balanced rows, these clear spaces are 400 tall. In one row, they're 420 wide.
const squares = spaced([(1, 1, 100), (1, 1, 100), (1, 1, 10)])

test "large clear spaces share a row, before a wall is refused or shrinks to specks" {
  (width, side) = each((418, 9), (420, 10), (423, 11))
  wall = arrange(squares, Frame { width, height: 399 })
  expect row_members(wall) == [[0, 1], [2]]
  expect wall.all(placed => placed.rect.width == side)
}

test "marks that fit in one frame aren't refused by a wider one" {
  marks = spaced([(9, 1, 50), (4, 1, 50), (4, 1, 100), (9, 1, 50), (1, 1, 100)])
  wall = arrange(marks, Frame { width: each(650, 700), height: 350 })
  expect wall.all(placed => placed.rect.height >= 11)
}

// Each of these has the weight of a square of side 2.
const shapes = [(4, 1), (2, 2), (1, 4)]

// Marks, and a frame that's known to hold them with each cell `scale` units long.
data Puzzle { marks: List<Mark>, frame: Frame, scale: Int }

// Lays out rows by hand, each of one tier and one clear space, and makes the frame just that tall.
// A row's clear space is written in percent with this chance, and otherwise in units.
fn drawn_puzzle(edit rng: random.Rng, percent_chance: F64) -> Puzzle {
  scale = rng.between(3, 20)
  kinds = rng.sample(shapes, rng.between(1, 3))
  widest = scale * (kinds.map(kind => kind.0).max() else panic("there's a kind"))
  tallest = scale * (kinds.map(kind => kind.1).max() else panic("there's a kind"))

  var marks = List<Mark>(), frame = Frame { width: rng.between(500, 1_500), height: 0 }
  for _ in 0..rng.between(1, 5) {
    tier = rng.below(2)
    units = rng.below(if rng.chance(0.5) { 200 } else { 20 })
    clear_space: ClearSpace = if rng.chance(percent_chance) {
      :percent_of_height(u16(100 * units / tallest))
    } else {
      :units(units)
    }

    for _ in 0..rng.between(1, frame.width / (widest + 2 * units)) {
      (width, height) = kinds[rng.below(kinds.size)]
      marks.push(Mark { grid: block(width, height), tier, clear_space })
    }

    frame.height += tallest + 2 * units
  }

  rng.shuffle(edit marks)
  Puzzle { marks, frame, scale }
}

test "marks that are known to fit aren't refused, or drawn at under two thirds of that size" (
  seed: u64,
) {
  var rng = random.new(seed)
  puzzle = drawn_puzzle(edit rng, each(0.0, 0.5, 1.0))
  for placed in arrange(puzzle.marks, puzzle.frame, Options { gap_percent: 0, tier_percent: 100 }) {
    cells = min(placed.crop.width, placed.crop.height)
    expect min(placed.rect.width, placed.rect.height) >= 2 * puzzle.scale * cells / 3
  }
}

test "rows stay balanced unless packing makes the marks half as large again" {
  // One row has (width - 420) / 3 for each square, and two rows have (width - 400) / 2.
  packed = arrange(squares, Frame { width: 570, height: 399 }, gapless)
  expect row_members(packed) == [[0, 1], [2]] and packed[0].rect.width == 85
  balanced = arrange(squares, Frame { width: 600, height: 399 }, gapless)
  expect row_members(balanced) == [[0, 1, 2]] and balanced[0].rect.width == 60
}

test "marks that are left over from packed rows are still dealt evenly" {
  marks = spaced([(1, 1, 100), (1, 1, 100)] + List.filled(15, (1, 1, 10)))
  wall = arrange(marks, Frame { width: 420, height: 399 })
  expect row_members(wall).map(row => row.size) == [2, 8, 7]
}

test "raised marks share a row, before a wall is refused or shrinks to specks" {
  tall = Mark { grid: block(1, 1), least_height: 200 }
  wide = Mark { grid: block(4, 1), least_height: each(0, 40) }
  wall = arrange([tall, wide, tall, wide], Frame { width: 400, height: 250 }, gapless)
  expect row_members(wall) == [[0, 2], [1, 3]]
  expect wall.map(placed => placed.rect.height) == [200, 200, 50, 50]
}

test "large clear spaces in percent share a row too" {
  marks = List.filled_by(28, at => Mark {
    grid: block(4, 1),
    clear_space: :percent_of_height(if at < 4 { 100 } else { 0 }),
  })

  wall = arrange(marks, Frame { width: 1_200, height: 350 }, gapless)
  height = wall[0].rect.height
  expect height >= 33
  for placed in wall {
    expect (placed.rect.width, placed.rect.height) == (4 * height, height)
    expect placed.clear_space == if placed.mark < 4 { height } else { 0 }
  }
}

fn beside_wordmarks(percent: u16) -> List<Placement> {
  emblem = Mark { ..square, clear_space: :percent_of_height(percent) }
  arrange([emblem, emblem, solid(4, 1), solid(4, 1)], Frame { width: 600, height: 300 }, gapless)
}

test "a clear space of 60 percent is packed where one of 59 isn't" {
  expect row_members(beside_wordmarks(59)) == [[0, 1, 2, 3]]
  expect sizes(beside_wordmarks(59)) == [(71, 71), (71, 71), (144, 36), (144, 36)]
  expect row_members(beside_wordmarks(60)) == [[0, 1], [2, 3]]
  expect sizes(beside_wordmarks(60)) == [(111, 111), (111, 111), (220, 55), (220, 55)]
}

test "packed rows are found by growing them, though they don't fit where they'd first pay" {
  marks = spaced([(3, 1, 10), (8, 1, 70), (7, 1, 10), (1, 6, 0)])
  wall = arrange(marks, Frame { width: 300, height: 200 })
  expect row_members(wall) == [[1, 3], [0, 2]]
  expect sizes(wall) == [(72, 24), (120, 15), (112, 16), (17, 102)]
}

test "packed rows are found where they'd first pay, though growing them stops short of that" {
  marks = spaced([(6, 1, 0), (1, 1, 100), (1, 6, 0), (5, 1, 20)])
  wall = arrange(marks, Frame { width: 700, height: 550 }, gapless)
  expect row_members(wall) == [[3], [0], [1, 2]]
  expect sizes(wall) == [(378, 63), (155, 155), (63, 378), (345, 69)]
}
