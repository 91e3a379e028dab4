// Tries bands, headings and tiers' sizes, seeing only what a user would.

import logowall {
  Frame, Heading, HeldBack, Mark, Options, Plan, Rect, SectionProblem, TierOptions, Wall,
  arrange_sections,
}
import ../layout/samples { block }
import ./helpers { card, gapless, headed, square }

fn squares_in(tiers: [Int]) -> List<Mark> { tiers.map(tier => Mark { ..square, tier }) }

fn rect(width: Int, height: Int, x: Int, y: Int) -> Rect { Rect { x, y, width, height } }
fn rects(wall: Wall) -> List<Rect> { wall.placements.map(placed => placed.rect) }
fn bands(wall: Wall) -> List<Rect> { wall.sections.map(section => section.band) }
fn headings(wall: Wall) -> List<Rect?> { wall.sections.map(section => section.heading) }

test "a band holds all of its tier's rows, and the marks fill what the spaces leave" {
  options = Options { ..gapless, tier_percent: 50 }
  frame = Frame { width: 150, height: 280 }
  wall = arrange_sections(squares_in([7, 3, 3]), frame, Plan { spacing: 30 }, options)
  expect wall.sections.map(section => section.tier) == [3, 7]
  expect bands(wall) == [rect(150, 200, 0, 0), rect(150, 50, 0, 230)]
  expect rects(wall) == [rect(100, 100, 25, 0), rect(100, 100, 25, 100), rect(50, 50, 50, 230)]
}

test "there's no space above the first section or below the last" {
  wall = arrange_sections([square], Frame { width: 90, height: 90 }, Plan { spacing: 500 }, gapless)
  expect rects(wall) == [rect(90, 90, 0, 0)]
}

test "spaces that are taller than the frame leave no room" {
  frame = Frame { width: 90, height: 90 }
  expect arrange_sections(squares_in([1, 2, 3]), frame, Plan { spacing: 46 }) fails :no_room
}

test "a mark keeps from its heading what it keeps from the frame's edge" {
  (units, gap_percent, expected) = each(
    (0, 0, rect(260, 260, 70, 40)),
    (30, 0, rect(200, 200, 100, 70)),
    (0, 50, rect(174, 174, 113, 83)),
  )

  marks = [Mark { ..square, clear_space: :units(units) }]
  options = Options { gap_percent: u16(gap_percent) }
  wall = arrange_sections(marks, card, headed([1], 200, 40), options)
  expect bands(wall) == [rect(400, 300, 0, 0)]
  expect headings(wall) == [rect(200, 40, 100, 0)]
  expect rects(wall) == [expected]
}

test "each section starts with its heading, and is the given space from the next" {
  frame = Frame { width: 1_000, height: 400 }
  options = Options { ..gapless, tier_percent: 50 }
  wall = arrange_sections(squares_in([1, 2]), frame, headed([1, 2], 200, 30, spacing: 40), options)
  expect bands(wall) == [rect(1_000, 230, 0, 0), rect(1_000, 130, 0, 270)]
  expect headings(wall) == [rect(200, 30, 400, 0), rect(200, 30, 400, 270)]
  expect rects(wall) == [rect(200, 200, 400, 30), rect(100, 100, 450, 300)]
}

test "a heading of no size still gets a box, and takes no room" {
  wall = arrange_sections([square], card, headed([1], 0, 0), gapless)
  expect headings(wall) == [rect(0, 0, 200, 0)]
  expect bands(wall) == [rect(400, 300, 0, 0)]
  expect rects(wall) == [rect(300, 300, 50, 0)]
}

test "in centering a heading or the stack, an odd unit goes to the right or the bottom" {
  options = Options { ..gapless, max_height: 100 }
  wall =
    arrange_sections([square], Frame { width: 400, height: 301 }, headed([1], 201, 40), options)
  expect bands(wall) == [rect(400, 140, 0, 80)]
  expect headings(wall) == [rect(201, 40, 99, 80)]
  expect rects(wall) == [rect(100, 100, 150, 120)]
  expect wall.placements[0].held_back == HeldBack { limit: :max_height, shortfall_percent: 0 }
}

test "a tier's size is a percent of the tier above it on the wall, and lower ones step down from it" {
  unused = TierOptions { size_percent: 20, heading: Heading { width: 5_000, height: 5_000 } }
  tiers = Map.of_pairs([
    (1, TierOptions { size_percent: 10 }),
    (3, unused),
    (5, TierOptions { size_percent: 50 }),
  ])

  frame = Frame { width: 1_000, height: 370 }
  wall = arrange_sections(squares_in([1, 5, 9]), frame, Plan { tiers }, gapless)
  expect rects(wall).map(each => (each.width, each.height)) == [(200, 200), (100, 100), (70, 70)]
  expect bands(wall).map(band => band.y) == [0, 200, 300]
  expect headings(wall) == [none, none, none]
}

test "a size of 0 leaves a tier too thin, unless it's the top one" {
  plan = Plan { tiers: Map.of_pairs([(2, TierOptions { size_percent: 0 })]) }
  expect arrange_sections(squares_in([1, 2]), card, plan) fails :too_thin(1)
  expect rects(arrange_sections(squares_in([2]), card, plan, gapless)) == [rect(300, 300, 50, 0)]
}

test "the highest tier whose heading is wider than the frame is named" {
  marks = squares_in([1, 2])
  expect arrange_sections(marks, card, headed([2], 401, 10), gapless) fails :heading_too_wide(2)
  expect headings(arrange_sections(marks, card, headed([2], 400, 10), gapless))[1]?.x == 0

  // Tier 0 has no marks, and the headings are far too tall as well.
  plan = headed([9, 5, 0], 401, 900)
  expect arrange_sections(squares_in([9, 1, 5]), card, plan) fails :heading_too_wide(5)
}

test "a bad grid, or a mark that the limits leave too thin, is named before a wide heading" {
  plan = headed([2], 401, 10)
  lower = Mark { ..square, tier: 2 }
  blank = Mark { grid: block(1, 1, 0) }
  expect arrange_sections([blank, lower], card, plan, gapless) fails :no_ink(0)
  line = Mark { grid: block(9, 1) }
  expect arrange_sections([lower, line], card, plan, Options { max_width: 8 }) fails :too_thin(1)
}

test "headings, spaces and clear spaces have to fit together" {
  marks = squares_in([1, 2])
  expect arrange_sections(marks, card, headed([1, 2], 200, 140, 21), gapless) fails :no_room
  expect arrange_sections(marks, card, headed([1, 2], 200, 140, 20), gapless) fails :too_thin(0)

  spaced = [Mark { ..square, clear_space: :units(100) }]
  expect arrange_sections(spaced, card, headed([1], 200, 101), gapless) fails :no_room
  wall = arrange_sections(spaced, card, headed([1], 200, 99), gapless)
  expect rects(wall) == [rect(1, 1, 199, 199)]
}

test "no marks make no sections, whatever the plan" {
  frame = each(card, Frame { width: 0, height: 0 })
  expect arrange_sections([], frame, headed([1], 200, 40, spacing: 50))
    == Wall { placements: [], sections: [] }
}

test "a problem names the tier or the mark at fault" {
  expect "{SectionProblem.heading_too_wide(2)}" == "the heading of tier 2 is wider than the frame"
  expect "{SectionProblem.no_ink(3)}" == "mark 3 has no ink"
}
