// Tries least heights, seeing only what a user would.

import logowall {
  Frame, Heading, HeldBack, Mark, Options, Placement, Plan, Problem, Rect, SectionProblem,
  TierOptions, arrange, arrange_sections,
}
import random
import ../layout/samples { Border, block, bordered, sketch }
import ./helpers {
  as_listed, card, gapless, headed, held_back, in_order, sizes_and_raised, solid, square,
}

fn padded(mark: Mark) -> Mark {
  Mark { ..mark, grid: bordered(mark.grid, Border { left: 1, top: 2, right: 3, bottom: 4 }) }
}

test "a mark is raised only if its ink would be too short" {
  (least, expected) = each((40, (640, 40, true)), (25, (400, 25, false)))
  wordmark = each(solid(16, 1, least), padded(solid(16, 1, least)))
  wall = arrange([square, wordmark], Frame { width: 1_000, height: 100 }, gapless)
  expect sizes_and_raised(wall) == [(100, 100, false), expected]
}

test "the rest of the wall fills the room that a raised mark leaves" {
  wall = arrange([square, solid(16, 1, 28)], Frame { width: 500, height: 100 }, gapless)
  expect sizes_and_raised(wall) == [(72, 72, false), (448, 28, true)]
  expect wall[0].row != wall[1].row and held_back(wall) == [none, none]
}

test "an upright mark is raised to a whole thickness" {
  marks = [square, solid(1, 3, 100, tier: 2)]
  wall =
    arrange(marks, Frame { width: 1_000, height: 300 }, Options { ..gapless, tier_percent: 25 })
  expect sizes_and_raised(wall) == [(198, 198, false), (34, 102, true)]
}

test "a clear space and a section go by the raised size" {
  marks = [square, Mark { ..solid(4, 1, 80, tier: 2), clear_space: :percent_of_height(25) }]
  plan = headed([2], 200, 30)
  options = Options { ..gapless, tier_percent: 50 }
  wall = arrange_sections(marks, Frame { width: 1_000, height: 300 }, plan, options)
  expect wall.sections[1].heading == Rect { x: 400, y: 150, width: 200, height: 30 }
  expect wall.placements.map(placed => (placed.rect, placed.is_raised, placed.clear_space)) == [
    (Rect { x: 425, y: 0, width: 150, height: 150 }, false, 0),
    (Rect { x: 340, y: 200, width: 320, height: 80 }, true, 20),
  ]
}

test "an ordered tier's rows go by the raised size" {
  marks = [square, solid(8, 1, 50), solid(4, 1)]
  wall = arrange_sections(marks, Frame { width: 400, height: 200 }, in_order, gapless).placements
  expect wall.map(placed => (placed.mark, placed.row)) == [(0, 0), (1, 1), (2, 2)]
  expect sizes_and_raised(wall) == [(100, 100, false), (400, 50, true), (200, 50, false)]
}

const roomy = Frame { width: 1_000, height: 1_000 }
const narrow = Options { ..gapless, max_width: 400 }

test "a least height that the limits don't allow is refused" {
  expect arrange([square, solid(16, 1, 26)], roomy, narrow) fails :too_thin(1)
  wall = arrange([square, solid(16, 1, 25)], roomy, narrow)
  expect sizes_and_raised(wall) == [(100, 100, false), (400, 25, false)]
  expect held_back(wall) == [none, HeldBack { limit: :max_width, shortfall_percent: 0 }]
}

test "a least height that's within the limit is refused if no whole thickness is" {
  options = Options { max_height: 101 }
  expect arrange([solid(1, 3, 100)], roomy, options) fails :too_thin(0)
  expect sizes_and_raised(arrange([solid(1, 3, 99)], roomy, options)) == [(33, 99, false)]
}

test "the first mark that the limits rule out is named, whichever kind it is" {
  (a, b) = (solid(16, 1, 26), solid(401, 1))
  marks: List<Mark> = each([square, a, b], [square, b, a])
  expect arrange(marks, roomy, narrow) fails :too_thin(1)

  // That comes after a bad grid, and before a wide heading or a lack of room.
  expect arrange(marks + [Mark { grid: block(1, 1, 0) }], roomy, narrow) fails :no_ink(3)
  plan = headed([1], 9, 9)
  expect arrange_sections(marks, Frame { width: 8, height: 8 }, plan, narrow) fails :too_thin(1)
}

test "a least height that's too wide for the frame has no room" {
  expect arrange([solid(16, 1, each(26, logowall.max_length))], card, gapless) fails :no_room
  expect sizes_and_raised(arrange([solid(16, 1, 25)], card, gapless)) == [(400, 25, false)]
}

test "least heights have to fit together" {
  top = solid(1, 1, 200)
  expect arrange([top, solid(2, 1, 101, tier: 2)], card, gapless) fails :no_room
  expect sizes_and_raised(arrange([top, solid(2, 1, 100, tier: 2)], card, gapless))
    == [(200, 200, false), (200, 100, true)]
}

test "least heights that fill the frame leave another mark too thin" {
  expect arrange([solid(1, 1, 300), solid(2, 1, tier: 2)], card, gapless) fails :too_thin(1)
}

test "a least height shows a mark whose tier has no size" {
  wall = arrange([square, solid(2, 1, 50, tier: 2)], card, Options { ..gapless, tier_percent: 0 })
  expect sizes_and_raised(wall) == [(250, 250, false), (100, 50, true)]
}

test "a lack of room mentions the least heights" {
  expect "{Problem.no_room}".contains("least heights")
  expect "{SectionProblem.no_room}".contains("least heights")
}

test "marks aren't refused for the very heights that they get without asking" {
  marks = [solid(1, 2, 318), solid(4, 1, 112), solid(5, 3, 174), solid(1, 3, 387)]
  wall = arrange(marks, Frame { width: 900, height: 500 }, gapless)
  expect as_listed(wall).map(placed => placed.rect.height) == [318, 112, 174, 387]
}

test "least heights that a wall already meets change nothing" (seed: u64) {
  var rng = random.new(seed)
  for _ in 0..5 {
    var marks = List.filled_by(rng.between(2, 7), _ => solid(rng.between(1, 9), rng.between(1, 4)))
    frame = Frame { width: rng.between(200, 1_200), height: rng.between(200, 800) }
    plan = if rng.chance(0.5) { in_order } else { Plan {} }
    options = Options { gap_percent: u16(50 * rng.below(2)) }
    wall = arrange_sections(marks, frame, plan, options)
    for placed in wall.placements {
      if rng.chance(0.6) { marks[placed.mark].least_height = placed.rect.height }
    }

    expect arrange_sections(marks, frame, plan, options) == wall
  }
}

test "a wall is the same whatever least heights its unraised marks meet" (seed: u64) {
  var rng = random.new(seed)
  for _ in 0..3 {
    count = if rng.chance(0.1) { rng.between(10, 40) } else { rng.between(3, 9) }
    var marks = List.filled_by(count, _ => Mark {
      ..solid(rng.between(1, 12), rng.between(1, 4), tier: if rng.chance(0.8) { 1 } else { 2 }),
      clear_space: :units(if rng.chance(0.1) { rng.below(30) } else { 0 }),
    })

    frame = Frame { width: rng.between(400, 1_200), height: rng.between(400, 800) }
    plan = if rng.chance(0.3) { in_order } else { Plan {} }
    options = Options { gap_percent: u16(50 * rng.below(2)) }
    for placed in arrange_sections(marks, frame, plan, options).placements {
      if rng.chance(0.3) {
        marks[placed.mark].least_height = placed.rect.height * rng.between(80, 160) / 100
      }
    }

    wall = arrange_sections(marks, frame, plan, options) catch :no_room | :too_thin(_) { continue }
    for placed in wall.placements {
      height = placed.rect.height
      if not placed.is_raised {
        marks[placed.mark].least_height = if rng.chance(0.5) { height } else { rng.below(height) }
      }
    }

    expect arrange_sections(marks, frame, plan, options) == wall
  }
}

test "a least height that's already met doesn't get an ordered wall refused" {
  frame = Frame { width: 600, height: 450 }
  var marks = [solid(1, 1, 250), solid(1, 1, 250), solid(10, 1), solid(8, 1)]
  wall = arrange_sections(marks, frame, in_order)
  expect sizes_and_raised(wall.placements)[..3]
    == [(250, 250, true), (250, 250, true), (290, 29, false)]

  marks[2].least_height = each(11, 15, 20, 29)
  expect arrange_sections(marks, frame, in_order) == wall
}

test "a least height that's already met doesn't get a dealt wall refused" {
  frame = Frame { width: 1_200, height: 400 }
  var marks = [solid(12, 1, 80), solid(10, 1, 85), solid(2, 1), solid(4, 3, 250)]
  wall = arrange(marks, frame, gapless)
  expect as_listed(wall)[2].rect.height >= 120

  marks[2].least_height = 94
  expect arrange(marks, frame, gapless) == wall
}

test "a least height that's already met doesn't shrink its mark" {
  frame = Frame { width: 800, height: 600 }
  var marks = [solid(1, 2), solid(3, 4, 360), solid(5, 1), solid(2, 3)]
  wall = arrange(marks, frame)
  expect as_listed(wall)[2].rect.height >= 74

  marks[2].least_height = 64
  expect arrange(marks, frame) == wall
}

test "twins are raised together, to the greatest of their least heights" {
  marks = [solid(16, 1, each(0, 30)), square, padded(solid(16, 1, 40))]
  wall = arrange(each(marks, marks.reversed()), Frame { width: 1_380, height: 100 }, gapless)
  expect sizes_and_raised(wall) == [(640, 40, true), (100, 100, false), (640, 40, true)]
}

test "a least height isn't shared with another tier, or with other artwork that measures the same" {
  plus = Mark { grid: sketch([".#.", "#.#", ".#."]), least_height: 200 }
  cross = Mark { grid: sketch(["#.#", "...", "#.#"]) }
  lower = Mark { grid: plus.grid, tier: 2 }
  options = Options { ..gapless, tier_percent: 100 }
  expect sizes_and_raised(arrange([plus, cross, lower], Frame { width: 300, height: 300 }, options))
    == [(200, 200, true), (100, 100, false), (100, 100, false)]
}

test "a least height isn't shared with the same artwork at another resolution" {
  marks = [square, solid(16, 1, 40), solid(32, 2)]
  expect sizes_and_raised(arrange(marks, Frame { width: 1_380, height: 100 }, gapless))
    == [(100, 100, false), (640, 40, true), (400, 25, false)]
}

test "twins that can't both be raised have no room" {
  expect arrange([solid(1, 1, 201), square], card, gapless) fails :no_room
}

test "of two twins, the one that asked for more than the limits allow is named" {
  expect arrange([solid(16, 1), solid(16, 1, 26)], roomy, narrow) fails :too_thin(1)
}

test "a mark at its limit isn't said to fall short of marks that were raised" {
  marks = [square, solid(16, 1, 40), solid(25, 1, 40), solid(1, 1, tier: 2)]
  options = Options { ..gapless, tier_percent: 100, max_height: 100 }
  wall = arrange(marks, roomy, options)
  expect sizes_and_raised(wall)
    == [(100, 100, false), (640, 40, true), (1_000, 40, true), (100, 100, false)]
  at_limit = HeldBack { limit: :max_height, shortfall_percent: 0 }
  expect held_back(wall) == [at_limit, none, none, at_limit]
}

test "a mark still falls short of what its tier weighs without being raised" {
  marks = [square, solid(16, 1, 40), solid(25, 1, 40), solid(16, 1, tier: 2)]
  options = Options { ..gapless, tier_percent: 100, max_height: 50 }
  wall = arrange(marks, Frame { width: 1_000, height: 115 }, options)
  expect sizes_and_raised(wall)
    == [(50, 50, false), (640, 40, true), (1_000, 40, true), (400, 25, false)]
  expect held_back(wall)[0] == HeldBack { limit: :max_height, shortfall_percent: 50 }
}

test "a mark that's raised to a limit is flagged, with no shortfall" {
  wall = arrange([square, solid(16, 1, 25)], Frame { width: 1_000, height: 50 }, narrow)
  expect sizes_and_raised(wall) == [(50, 50, false), (400, 25, true)]
  expect held_back(wall) == [none, HeldBack { limit: :max_width, shortfall_percent: 0 }]
}

test "one faint cell counts toward a least height" {
  var grid = block(160, 40, 0)
  for at in 0..160 * 10 { grid.coverage[at] = 255 }
  frame = Frame { width: 300, height: 60 }
  expect arrange([square, Mark { grid, least_height: 28 }], frame, gapless) fails :no_room

  grid.coverage[160 * 40 - 1] = 1
  expect sizes_and_raised(arrange([square, Mark { grid, least_height: 28 }], frame, gapless))
    == [(54, 54, false), (152, 38, false)]
}
