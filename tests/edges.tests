// Tries raised marks that nearly span the frame or their band, seeing only what a user would.

import logowall {
  Frame, Heading, Mark, Options, Placement, Plan, TierOptions, arrange, arrange_sections,
}
import random
import ../layout/samples { block }
import ./helpers { as_listed, card, gapless, headed, sizes_and_raised, solid, square }

const column = Frame { width: 400, height: 1_000 }

fn is_raised_to(placed: Placement, width: Int, height: Int) -> Bool {
  placed.is_raised and placed.rect.width == width and placed.rect.height == height
}

test "a raised mark that's nearly as wide as the frame doesn't shrink the others" {
  (least, units) = each((23, 0), (24, 0), (25, 0), (24, 8))
  wall = as_listed(arrange([square, solid(16, 1, least, units: units)], column))
  expect is_raised_to(wall[1], 16 * least, least) and wall[1].rect.x >= units
  expect wall[0].rect.width >= 90
}

test "a clear space doesn't give way" {
  expect arrange([square, solid(16, 1, 24, units: 9)], column) fails :no_room
}

test "marks that span the frame keep the gap between them" {
  wall = as_listed(arrange([square, solid(16, 1, 25), solid(16, 1, 25)], column))
  expect is_raised_to(wall[1], 400, 25) and is_raised_to(wall[2], 400, 25)
  expect (wall[2].rect.y - wall[1].rect.y).abs() - 25 >= 44
  expect wall[0].rect.width >= 90
}

test "a mark that spans the frame doesn't leave another too thin" {
  marks = [square, solid(16, 1, 25), solid(25, 1)]
  wall = as_listed(arrange(marks, Frame { width: 400, height: 3_000 }))
  expect wall[0].rect.width >= 72 and wall[2].rect.width >= 350
}

test "a raised mark that's as tall as the frame, or reaches its heading, doesn't shrink the others" {
  (height, plan) = each((100, Plan {}), (130, headed([1], 200, 30)))
  frame = Frame { width: 1_000, height }
  wall = as_listed(arrange_sections([solid(1, 1, 100), solid(4, 1)], frame, plan).placements)
  expect is_raised_to(wall[0], 100, 100) and wall[0].rect.y == height - 100
  expect wall[1].rect.width >= 132
}

// No two of these marks are twins, and none is upright, so each can be raised to any height.
fn marks_without_twins(edit rng: random.Rng) -> List<Mark> {
  List.filled_by(rng.between(2, 7), at => Mark {
    grid: block((at + 1) * rng.between(1, 12), at + 1),
    tier: rng.below(3),
    clear_space: :units(if rng.chance(0.3) { rng.below(10) } else { 0 }),
  })
}

fn drawn_plan(edit rng: random.Rng) -> Plan {
  var plan = Plan { spacing: 10 * rng.below(2) }
  for tier in 0..rng.below(4) {
    heading = Heading { width: 100, height: rng.below(30) }
    plan.tiers[tier] = TierOptions { heading, keeps_order: rng.chance(0.5) }
  }

  plan
}

// A solid mark that isn't raised shows what its tier weighs, to within its rounding.
fn least_half_gap(gauge: Placement, options: Options) -> Int {
  thickness = F64(gauge.rect.height) - 0.5
  weight = thickness * (F64(gauge.crop.width) / F64(gauge.crop.height)).sqrt()
  (weight * F64(options.gap_percent) / 200.0 - 1e-9).round().to_int_clamped()
}

// The raised marks have cost the others nothing, and only their own gaps to an edge have shrunk.
fn expect_no_harm(marks: [Mark], frame: Frame, plan: Plan, options: Options, before: [Placement]) {
  wall = arrange_sections(marks, frame, plan, options)
  for placed in as_listed(wall.placements) {
    rect = placed.rect
    expect rect.height >= max(before[placed.mark].rect.height, marks[placed.mark].least_height)
    if placed.is_raised { continue }

    tier = marks[placed.mark].tier
    half_gap = least_half_gap(placed, options)
    section = wall.sections.first_where(each => each.tier == tier) else panic("it has a section")
    expect rect.y - section.band.y - (section.heading?.height else 0) >= half_gap
    expect section.band.y + section.band.height - rect.y - rect.height >= half_gap

    peers = wall.placements.filter(other => marks[other.mark].tier == tier).map(other => other.rect)
    for at, a in peers {
      side = min(a.x, frame.width - a.x - a.width)
      expect side >= min(half_gap, (frame.width - a.width) / 2)
      for b in peers[at + 1..] {
        expect max(b.x - a.x - a.width, b.y - a.y - a.height) >= 2 * half_gap
      }
    }
  }
}

test "with height to spare, marks can be raised to span the frame at no cost to the others" (
  seed: u64,
) {
  var rng = random.new(seed)
  var marks = marks_without_twins(edit rng)
  plan = drawn_plan(edit rng)
  frame = Frame { width: rng.between(300, 1_200), height: 50_000 }
  options = Options { gap_percent: u16(rng.between(1, 100)) }
  before = as_listed(arrange_sections(marks, frame, plan, options).placements)
  for placed in before {
    widest = frame.width - 2 * placed.clear_space
    tallest = widest * placed.crop.height / placed.crop.width
    if rng.chance(0.4) { marks[placed.mark].least_height = tallest - rng.below(3) }
  }

  expect_no_harm(marks, frame, plan, options, before)
}

test "with width to spare, marks can be raised to span their bands at no cost to the others" (
  seed: u64,
) {
  var rng = random.new(seed)
  var marks = marks_without_twins(edit rng)
  plan = drawn_plan(edit rng)
  frame = Frame { width: 100_000, height: rng.between(300, 800) }
  options = Options { gap_percent: u16(rng.between(1, 100)) }
  wall = arrange_sections(marks, frame, plan, options)
  for section in wall.sections {
    room = section.band.height - (section.heading?.height else 0)
    for placed in wall.placements {
      if marks[placed.mark].tier == section.tier and rng.chance(0.4) {
        marks[placed.mark].least_height = room - 2 * placed.clear_space - rng.below(3)
      }
    }
  }

  expect_no_harm(marks, frame, plan, options, as_listed(wall.placements))
}

test "a gap gives way no further than it has to" {
  wall = as_listed(arrange([square, solid(16, 1, 23)], column))
  expect wall[1].rect.x == 16

  // The square was raised by 2, and the gap above it was 17.
  low = as_listed(arrange([solid(1, 1, 70), solid(4, 1)], Frame { width: 1_000, height: 100 }))
  expect low[0].rect.y == 15 and low[1].rect.width == 136
}

test "a raised mark keeps its gap to the edges of a band that it doesn't span" {
  marks = [square, solid(8, 1, 45)]
  wall = arrange(marks, Frame { width: 420, height: 245 })
  expect wall.map(placed => (placed.rect.y, placed.rect.height)) == [(25, 45), (120, 100)]
}

test "a raised mark that nearly fills the frame gives way on the side that has no other row" {
  // The 100 units that are left hold a mark of 4 x 1, half a gap above it and a gap below.
  wall = arrange([solid(1, 1, 400), solid(4, 1)], Frame { width: 400, height: 500 })
  [wide, raised] = wall else panic("there are two marks")
  expect (wide.rect.y, wide.rect.height) == (20, 40)
  expect is_raised_to(raised, 400, 400) and raised.rect.y == 100
}

test "the edge between two bands gives way, and only the spacing keeps their raised marks apart" {
  marks = [solid(1, 1, 100), solid(4, 1), solid(1, 1, 100, tier: 2), solid(4, 1, tier: 2)]
  spacing = each(0, 30)
  frame = Frame { width: 1_000, height: 200 + spacing }
  wall = as_listed(arrange_sections(marks, frame, Plan { spacing }).placements)
  expect sizes_and_raised(wall)
    == [(100, 100, true), (160, 40, false), (100, 100, true), (112, 28, false)]
  expect (wall[0].rect.y, wall[2].rect.y) == (0, 100 + spacing)
}

test "a clear space in percent doesn't give way either" {
  wordmark = Mark { ..solid(16, 1, 24), clear_space: :percent_of_height(33) }
  wall = as_listed(arrange([square, wordmark], column))
  expect sizes_and_raised(wall) == [(94, 94, false), (384, 24, true)]
  expect (wall[1].rect.x, wall[1].clear_space) == (8, 8)

  wider = Mark { ..wordmark, clear_space: :percent_of_height(34) }
  expect arrange([square, wider], column) fails :no_room
}

test "the gap between two raised marks can keep the rest small, with no flag" {
  (options, width, height) = each((Options {}, 4, 1), (gapless, 400, 100))
  wall = as_listed(arrange([solid(1, 1, 200), solid(1, 1, 200), solid(4, 1)], card, options))
  expect sizes_and_raised(wall)[2] == (width, height, false) and wall[2].held_back is none
}
