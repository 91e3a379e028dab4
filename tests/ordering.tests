// Tries tiers that keep the caller's order, seeing only what a user would.

import logowall { Frame, Mark, Options, Plan, TierOptions, Wall, arrange_sections }
import random
import ../layout/samples { block }
import ./helpers { blocks, gapless, in_order, row_members, rows_of, sizes, spaced }

test "rows are as even as the order allows, and the wider ones come first" {
  marks = blocks(List.filled(7, (1, 1)))
  wall = arrange_sections(marks, Frame { width: 300, height: 300 }, in_order, gapless)
  expect rows_of(wall.placements) == [[0, 1, 2], [3, 4], [5, 6]]
  expect sizes(wall.placements) == List.filled(7, (100, 100))
}

test "order comes before mixing shapes" {
  marks = blocks([(4, 1), (4, 1), (1, 1), (1, 1)])
  wall = arrange_sections(marks, Frame { width: 400, height: 150 }, in_order, gapless)
  expect rows_of(wall.placements) == [[0, 1], [2, 3]]
  expect sizes(wall.placements) == [(200, 50), (200, 50), (100, 100), (100, 100)]
}

test "order comes before keeping large clear spaces together" {
  marks = [100, 10, 100].map(units => Mark { grid: block(1, 1), clear_space: :units(units) })
  tight = Frame { width: 418, height: 399 }
  expect rows_of(arrange_sections(marks, tight, Plan {}).placements) == [[0, 2], [1]]
  expect arrange_sections(marks, tight, in_order) fails :no_room
  expect rows_of(arrange_sections(marks, Frame { ..tight, height: 420 }, in_order).placements)
    == [[0, 1], [2]]
}

test "rows stay even, though an uneven split would fit clear spaces that are refused" {
  marks = [100, 100, 10].map(units => Mark { grid: block(1, 1), clear_space: :units(units) })
  expect arrange_sections(marks, Frame { width: 418, height: 399 }, in_order) fails :no_room
  expect rows_of(arrange_sections(marks, Frame { width: 418, height: 450 }, in_order).placements)
    == [[0], [1, 2]]
}

test "the other tiers are still dealt" {
  sides = [(4, 1), (4, 1), (1, 1), (1, 1)]
  marks = blocks(sides, tier: 0) + blocks(sides)
  wall = arrange_sections(marks, Frame { width: 600, height: 900 }, in_order, Options {
    ..gapless,
    max_height: 100,
  })

  expect rows_of(wall.placements) == [[0, 2, 1, 3], [4, 5, 6, 7]]
}

test "more rows are taken only if they give a larger wall" {
  marks = blocks([(9, 1), (1, 9), (1, 9), (9, 1)])
  frame = Frame { width: 1_000, height: 990 }
  wall = arrange_sections(marks, frame, in_order, gapless)
  expect rows_of(wall.placements) == [[0], [1, 2], [3]] and sizes(wall.placements)[0] == (810, 90)

  limited = arrange_sections(marks, frame, in_order, Options { ..gapless, max_width: 495 })
  expect rows_of(limited.placements) == [[0, 1], [2, 3]]
    and sizes(limited.placements)[0] == (495, 55)
}

test "a long tier takes more rows too, however many that is" {
  marks = blocks(List.filled(100, [(9, 1), (1, 9), (1, 9), (9, 1)]).flat_map(four => copy four))
  wall = arrange_sections(marks, Frame { width: 1_000, height: 99_000 }, in_order, gapless)
  rows = rows_of(wall.placements)
  expect rows.size == 300 and rows[0] == [0] and sizes(wall.placements)[0] == (810, 90)
}

test "a tier doesn't take more rows if another tier's are enough" {
  // Three rows save the upper tier 2 units of height for each 1 of a wordmark's, and the lower 7.
  upper = blocks([(9, 1), (9, 16), (9, 16), (9, 1)])
  lower = blocks([(9, 1), (1, 9), (1, 9), (9, 1)], tier: 2)
  plan = Plan { tiers: Map.of([1, 2], tier => (tier, TierOptions { keeps_order: true })) }
  options = Options { ..gapless, tier_percent: 100, max_width: 324 }
  (height, counts) = each((936, (2, 2)), (935, (3, 2)), (863, (2, 3)), (683, (3, 3)))
  wall = arrange_sections(upper + lower, Frame { width: 410, height }, plan, options)
  rows = rows_of(wall.placements)
  expect (rows.count(row => row[0] < 4), rows.count(row => row[0] >= 4)) == counts
}

test "an ordered tier doesn't take more rows so that a dealt one can have fewer" {
  dealt = blocks([(9, 1), (9, 16), (9, 16), (9, 1)], tier: 0)
  ordered = blocks([(9, 1), (1, 9), (1, 9), (9, 1)])
  options = Options { ..gapless, tier_percent: 100, max_width: 324 }
  wall = arrange_sections(dealt + ordered, Frame { width: 410, height: 935 }, in_order, options)
  expect row_members(wall.placements) == [[0], [3], [1, 2], [4, 5], [6, 7]]
}

// The rows' widths, for every way to split `widths` into `count` rows that fit. Wider first rows
// come first.
fn splits(widths: [Int], count: Int, most: Int) -> List<List<Int>> {
  if count == 0 {
    return if widths.is_empty() { [[]] } else { [] }
  }

  var found = List<List<Int>>()
  for end in reverse 1..widths.size + 1 {
    first = widths[..end].sum()
    if first > most { continue }
    for rest in splits(widths[end..], count - 1, most) { found.push([first] + rest) }
  }

  found
}

test "as drawn, no split in as many rows is more even, whatever the clear spaces and limits" (
  seed: u64,
) {
  var rng = random.new(seed)
  for _ in 0..5 {
    marks = List.filled_by(rng.between(1, 10), _ => Mark {
      grid: block(rng.between(1, 9), rng.between(1, 4)),
      clear_space: :units(if rng.chance(0.5) { rng.below(40) } else { 0 }),
    })

    frame = Frame { width: rng.between(400, 1_500), height: rng.between(900, 1_500) }
    options = Options { ..gapless, max_height: rng.between(100, 900) }
    wall = arrange_sections(marks, frame, in_order, options)
    widths = wall.placements.map(placed => placed.rect.width + 2 * placed.clear_space)
    drawn = rows_of(wall.placements).map(row => row.sum(mark => widths[mark]))
    expect drawn
      == splits(widths, drawn.size, frame.width).min_by(rows => rows.sum(row => row * row))
  }
}

test "a tier isn't refused if its most even rows only fit once its marks are larger" {
  marks = spaced([(9, 1, 40), (1, 1, 0), (1, 4, 100), (1, 4, 100)])
  options = each(gapless, Options {})
  wall = arrange_sections(marks, Frame { width: 450, height: each(400, 399) }, in_order, options)
  expect rows_of(wall.placements) == [[0, 1], [2, 3]]
  expect sizes(wall.placements) == [(153, 17), (51, 51), (25, 100), (25, 100)]
}

test "a tier doesn't stop small if its most even rows fit again at a larger size" {
  (units, least) = each((0, 234), (30, 162))
  marks = spaced([(9, 1, units), (1, 4, 80), (1, 4, 80)])
  wall = arrange_sections(marks, Frame { width: 400, height: 350 }, in_order, gapless)
  expect rows_of(wall.placements) == [[0], [1, 2]] and wall.placements[0].rect.width >= least
}

// The width and height that each solid mark takes with its clear space, beside a square this large.
fn boxes_at(side: Int, entries: [(Int, Int, Int)]) -> List<(Int, Int)> {
  entries.map(((width, height, units)) => {
    // One of a mark's sides is 1 cell, and the other is the square of a whole number.
    thickness = (2 * side / (width * height).isqrt() + 1) / 2
    (thickness * width + 2 * units, thickness * height + 2 * units)
  })
}

// The height of the most even rows, in whichever number makes them shortest.
fn even_height(boxes: [(Int, Int)], width: Int) -> Int? {
  heights = List.filled_by(boxes.size, at => at + 1).filter_map(count => {
    evenest =
      try splits(boxes.map(box => box.0), count, width).min_by(rows => rows.sum(row => row * row))
    var rest = copy boxes, total = 0
    for row in evenest {
      var used = 0, tallest = 0
      while used < row {
        (box_width, box_height) = rest.remove(0)
        used += box_width
        tallest = max(tallest, box_height)
      }

      total += tallest
    }

    total
  })

  heights.min()
}

// The search tries sizes a few units apart, so it needn't find rows that fit at just one of them.
test "an ordered tier reaches any run of sizes at which its most even rows fit" (seed: u64) {
  var rng = random.new(seed)
  for _ in 0..10 {
    entries = List.filled_by(rng.between(3, 5), _ => if rng.chance(0.5) {
      (1, rng.between(1, 2).pow(2), rng.between(60, 100))
    } else {
      (rng.between(1, 3).pow(2), 1, rng.below(40))
    })

    side = rng.between(20, 80)
    width = rng.between(400, 600)
    run = [side, side + 1, side + 2, side + 3].map(each => boxes_at(each, entries))
    heights = run.filter_map(boxes => even_height(boxes, width))
    if heights.size < run.size { continue }

    frame = Frame { width, height: heights.max() else panic("there's a run") }
    wall = arrange_sections(spaced(entries), frame, in_order, gapless)
    expect wall.placements.all(
      placed => placed.rect.width + 2 * placed.clear_space >= run[0][placed.mark].0
    )
  }
}
