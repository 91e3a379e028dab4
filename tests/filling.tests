// Tries the rule that a wall grows until it fills its frame, seeing only what a user would.

import logowall { Frame, Mark, Options, Placement, arrange }
import random
import ../layout/samples { block }
import ./helpers { blocks, row_members, spaced }

fn width_of(mark: Int, wall: [Placement]) -> Int {
  wall.first_where(placed => placed.mark == mark)?.rect.width else panic("no mark is missing")
}

test "a wall doesn't stop growing where another deal would be too tall" {
  marks = blocks([(1, 4), (9, 1), (4, 1), (1, 4)])
  for width in 1_500..=2_600 by 50 {
    expect width_of(2, arrange(marks, Frame { width, height: 1_100 })) == 660
  }
}

test "rows keep growing when clear spaces in units would change the deal" {
  marks = spaced([(3, 1, 0), (6, 1, 50), (1, 3, 100), (2, 1, 100)])
  frame = Frame { width: 900, height: 600 }
  wall = arrange(marks, frame)
  expect width_of(0, wall) == 243 and not has_room_to_grow(wall, frame, Options {})
}

test "a mark that's held back doesn't stop the wall, however large it would have been" {
  faint = Mark { grid: block(1, 1, 1) }
  side = logowall.max_length / 4
  frame = Frame { width: 3 * side, height: side }
  options = Options { ink_percent: 100, gap_percent: 0, max_height: side }
  wall = arrange([faint] + blocks([(1, 1), (1, 1)]), frame, options)
  expect wall.all(placed => placed.rect.width == side)
}

test "tall marks get a row of their own only if that makes the wall larger" {
  marks = blocks([(9, 1), (9, 1), (1, 9), (1, 9)])
  frame = Frame { width: each(720, 900, 1_100), height: 1_033 }
  expect row_members(arrange(marks, frame)) == [[0], [1], [2, 3]]
  expect width_of(0, arrange(marks, frame)) == 594
  expect row_members(arrange(marks, frame, Options { max_width: 432 })) == [[0, 2], [1, 3]]
}

// Short lists of small whole sides make many ties, which are what a search can trip over.
fn marks_with_ties(edit rng: random.Rng, most_space: Int) -> List<Mark> {
  tier_count = 1 + rng.below(2)
  List.filled_by(1 + rng.below(10), _ => {
    long = 1 + rng.below(9)
    Mark {
      grid: if rng.below(2) == 0 { block(long, 1) } else { block(2, long) },
      tier: rng.below(tier_count),
      clear_space: :units(rng.below(most_space + 1)),
    }
  })
}

fn drawn_frame(edit rng: random.Rng) -> Frame {
  Frame { width: 800 + rng.below(1_500), height: 800 + rng.below(1_000) }
}

// A mark's width and height if it were one unit thicker, rounded up.
fn thicker(placed: Placement) -> (Int, Int) {
  thickness = min(placed.rect.width, placed.rect.height) + 1
  cells = min(placed.crop.width, placed.crop.height)
  (
    (thickness * placed.crop.width).ceil_div(cells),
    (thickness * placed.crop.height).ceil_div(cells),
  )
}

// Whether a wall of solid blocks would still fit if each was one unit thicker, with gaps to match.
fn has_room_to_grow(wall: [Placement], frame: Frame, options: Options) -> Bool {
  var wall_height = 0
  for row in wall.chunks_by(placed => placed.row) {
    sizes = row.map(thicker)
    area = sizes.map(((width, height)) => width * height).min() else panic("a row has a mark")
    half_gap = ((area.isqrt() + 1) * options.gap_percent).ceil_div(200)

    var row_width = 0, row_height = 0
    for at, (width, height) in sizes {
      margin = max(row[at].clear_space, half_gap)
      row_width += width + 2 * margin
      row_height = max(row_height, height + 2 * margin)
    }

    if row_width > frame.width { return false }
    wall_height += row_height
  }

  wall_height <= frame.height
}

test "a wall fills its frame, across or down" (seed: u64) {
  var rng = random.new(seed)
  for _ in 0..10 {
    marks = marks_with_ties(edit rng, 70 * rng.below(2))
    frame = drawn_frame(edit rng)
    options = Options { gap_percent: u16(50 * rng.below(3)) }
    expect not has_room_to_grow(arrange(marks, frame, options), frame, options)
  }
}

test "no mark is smaller in a larger frame" (seed: u64) {
  var rng = random.new(seed)
  marks = marks_with_ties(edit rng, 0)
    .map(mark => Mark { ..mark, clear_space: :percent_of_height(u16(rng.below(60))) })

  var frame = drawn_frame(edit rng), before = arrange(marks, frame)
  for _ in 0..10 {
    if rng.below(4) == 0 { frame.height += rng.below(100) } else { frame.width += rng.below(300) }
    wall = arrange(marks, frame)
    expect before.all(placed => placed.rect.width <= width_of(placed.mark, wall))
    before = wall
  }
}

// The side of a square in the top tier that weighs as much as this mark, if it were `extra`
// thicker.
fn weight(placed: Placement, extra: F64, marks: [Mark]) -> F64 {
  (width, height) = (placed.crop.width, placed.crop.height)
  thickness = F64(min(placed.rect.width, placed.rect.height)) + extra
  step = if marks.any(mark => mark.tier < marks[placed.mark].tier) { 0.7 } else { 1.0 }
  thickness * (F64(max(width, height)) / F64(min(width, height))).sqrt() / step
}

// Whether the marks that go by weight have caught up with a raised one, to within their rounding.
fn has_caught_up(wall: [Placement], marks: [Mark]) -> Bool {
  lightest = wall
      .filter(placed => not placed.is_raised)
      .map(placed => weight(placed, 0.5, marks))
      .min_by(each => each)
    else return false
  wall.any(placed => placed.is_raised and weight(placed, -0.5, marks) <= lightest + 1e-6)
}

test "a wall doesn't outgrow a least height that led it to better rows" {
  var marks = blocks([(8, 1), (2, 8), (3, 1), (2, 7)])
  marks[0].least_height = 61
  (frame, options) = (Frame { width: 1_295, height: 854 }, Options { gap_percent: 100 })
  wall = arrange(marks, frame, options)
  expect wall[0].rect.height == 61 and wall[0].is_raised
  expect has_room_to_grow(wall, frame, options) and has_caught_up(wall, marks)
}

test "a wall with least heights fills its frame too, or stops where a mark is only just raised" (
  seed: u64,
) {
  var rng = random.new(seed)
  for _ in 0..5 {
    marks = marks_with_ties(edit rng, 0).map(mark => Mark { ..mark, least_height: rng.below(75) })
    frame = drawn_frame(edit rng)
    options = Options { gap_percent: u16(50 * rng.below(3)) }
    wall = arrange(marks, frame, options)
    expect not has_room_to_grow(wall, frame, options) or has_caught_up(wall, marks)
  }
}
