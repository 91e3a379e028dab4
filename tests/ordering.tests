// Tries tiers that keep the caller's order, seeing only what a user would.

import logowall { Frame, Mark, Options, Plan, TierOptions, Wall, arrange, arrange_sections }
import ../layout/samples { block }

const gapless = Options { gap_percent: 0 }
const in_order = Plan { tiers: Map.of_pairs([(1, TierOptions { keeps_order: true })]) }

fn blocks(sides: [(Int, Int)], tier: Int = 1) -> List<Mark> {
  sides.map(((width, height)) => Mark { grid: block(width, height), tier })
}

fn rows_of(wall: Wall) -> List<List<Int>> {
  wall.placements.chunks_by(placed => placed.row).map(row => row.map(placed => Int(placed.mark)))
}

fn sizes(wall: Wall) -> List<(Int, Int)> {
  wall.placements.map(placed => (placed.rect.width, placed.rect.height))
}

test "rows are as even as the order allows, and the wider ones come first" {
  marks = blocks(List.filled(7, (1, 1)))
  wall = arrange_sections(marks, Frame { width: 300, height: 300 }, in_order, gapless)
  expect rows_of(wall) == [[0, 1, 2], [3, 4], [5, 6]]
  expect sizes(wall) == List.filled(7, (100, 100))
}

test "order comes before mixing shapes" {
  marks = blocks([(4, 1), (4, 1), (1, 1), (1, 1)])
  wall = arrange_sections(marks, Frame { width: 400, height: 150 }, in_order, gapless)
  expect rows_of(wall) == [[0, 1], [2, 3]]
  expect sizes(wall) == [(200, 50), (200, 50), (100, 100), (100, 100)]
}

test "order comes before keeping large clear spaces together" {
  marks = [100, 10, 100].map(units => Mark { grid: block(1, 1), clear_space: :units(units) })
  tight = Frame { width: 418, height: 399 }
  expect rows_of(arrange_sections(marks, tight, Plan {})) == [[0, 2], [1]]
  expect arrange_sections(marks, tight, in_order) fails :no_room
  expect rows_of(arrange_sections(marks, Frame { ..tight, height: 420 }, in_order)) == [[0, 1], [2]]
}

test "the other tiers are still dealt" {
  sides = [(4, 1), (4, 1), (1, 1), (1, 1)]
  marks = blocks(sides, tier: 0) + blocks(sides)
  wall = arrange_sections(marks, Frame { width: 600, height: 900 }, in_order, Options {
    ..gapless,
    max_height: 100,
  })

  expect rows_of(wall) == [[0, 2, 1, 3], [4, 5, 6, 7]]
}
