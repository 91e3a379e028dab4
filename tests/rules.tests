// Tries the rules in NOTES.md on generated walls, seeing only what a user of the package would.

import logowall {
  ClearSpace, Frame, Grid, Heading, Mark, Options, Percent, Placement, Plan, Rect, TierOptions,
  Wall, arrange, arrange_sections,
}
import ../layout/samples { Border, Doodle, bordered }
import ./helpers { Tier, as_listed }

type Space = Int where 0 <= it <= 60
type Extent = Int where 5_000 <= it <= 20_000

data Sponsor { doodle: Doodle, border: Border, tier: Tier, space: Space, is_relative: Bool }

fn Sponsor.mark(self) -> Mark {
  clear_space: ClearSpace = if @is_relative {
    :percent_of_height(u16(@space))
  } else {
    :units(@space)
  }

  Mark { grid: bordered(@doodle.grid(), @border), tier: @tier, clear_space }
}

// The area of a mark's ink, and its center, once it has been drawn in the frame.
data Drawn { area: F64, x: F64, y: F64 }

fn drawn(grid: Grid, placed: Placement) -> Drawn {
  cell_width = F64(placed.rect.width) / F64(placed.crop.width)
  cell_height = F64(placed.rect.height) / F64(placed.crop.height)
  var area = 0.0, x = 0.0, y = 0.0
  for at, coverage in grid.coverage {
    if coverage == 0 { continue }
    column = at % grid.width - placed.crop.x
    line = at / grid.width - placed.crop.y
    expect 0 <= column < placed.crop.width and 0 <= line < placed.crop.height
    ink = F64(coverage) / 255.0 * cell_width * cell_height
    area += ink
    x += ink * (F64(column) + 0.5) * cell_width
    y += ink * (F64(line) + 0.5) * cell_height
  }

  Drawn { area, x: F64(placed.rect.x) + x / area, y: F64(placed.rect.y) + y / area }
}

fn distance(a: Rect, b: Rect) -> Int {
  across = max(b.x - a.x - a.width, a.x - b.x - b.width)
  max(across, max(b.y - a.y - a.height, a.y - b.y - b.height))
}

fn is_enough(gap: Int, mark: Mark, rect: Rect) -> Bool {
  match mark.clear_space {
    :units(units) => gap >= units
    :percent_of_height(percent) => gap * 100 >= rect.height * percent
  }
}

fn expect_rules(marks: [Mark], frame: Frame, wall: [Placement]) {
  expect wall.map(placed => placed.mark).sorted() == List.filled_by(marks.size, at => at)
  for at, placed in wall {
    mark = marks[placed.mark]
    rect = placed.rect
    crop = placed.crop
    stretch = rect.width * crop.height - rect.height * crop.width
    expect 2 * stretch.abs() <= min(crop.width, crop.height)
    expect rect.height >= mark.least_height

    ink = drawn(mark.grid, placed)
    expect (ink.x - F64(placed.ink_center.x)).abs() < 0.501
    expect (ink.y - F64(placed.ink_center.y)).abs() < 0.501

    expect is_enough(min(rect.x, frame.width - rect.x - rect.width), mark, rect)
    expect is_enough(min(rect.y, frame.height - rect.y - rect.height), mark, rect)
    for other in wall {
      expect other.mark == placed.mark or is_enough(distance(rect, other.rect), mark, rect)
    }

    for later in wall[at + 1..] {
      if later.row == placed.row {
        expect marks[later.mark].tier == mark.tier and later.ink_center.y == placed.ink_center.y
      } else {
        expect marks[later.mark].tier >= mark.tier and later.rect.y >= rect.y + rect.height
      }
    }

    expect if at == 0 { placed.row == 0 } else { placed.row - wall[at - 1].row is 0..=1 }
  }
}

test "a roomy frame gets a wall that keeps the rules" (
  sponsors: List<Sponsor>,
  width: Extent,
  height: Extent,
) {
  marks = sponsors.map(sponsor => sponsor.mark())
  frame = Frame { width, height }
  expect_rules(marks, frame, arrange(marks, frame))
}

test "extreme frames, tiers and options are refused or keep the rules" (
  entries: List<(Doodle, Int, ClearSpace)>,
  frame: Frame,
  options: Options,
) {
  marks =
    entries.map(((doodle, tier, clear_space)) => Mark { grid: doodle.grid(), tier, clear_space })
  wall = arrange(marks, frame, options) catch :no_room | :too_thin(_) { return }
  expect_rules(marks, frame, wall)
  if options.max_width is some(most) { expect wall.all(placed => placed.rect.width <= most) }
  if options.max_height is some(most) { expect wall.all(placed => placed.rect.height <= most) }
}

fn is_wide(placed: Placement) -> Bool { placed.crop.width >= 2 * placed.crop.height }

test "a tier's rows are within one mark of each other, and share and spread its wide marks" (
  doodles: List<Doodle>,
  width: Extent,
  height: Extent,
) {
  marks = doodles.map(doodle => Mark { grid: doodle.grid() })
  wall = arrange(
    marks,
    Frame { width: 1_000 * width, height: 1_000 * height },
    Options { gap_percent: 0 },
  )
  widest = wall.map(placed => placed.rect.width).max() else return
  rows = wall.chunks_by(placed => placed.row)
  widths = rows.map(row => row.sum(placed => placed.rect.width))

  // Marks are dealt by thousandths of a solid square, and none here is under a quarter as wide.
  slack = wall.size * widest / 250
  expect widths.all(a => widths.all(b => a - b <= widest + slack))
  expect rows.count(row => row.any(is_wide)) == min(rows.size, wall.count(is_wide))
  for row in rows {
    runs = row.chunks_by(is_wide).size
    expect runs >= 2 * min(row.count(is_wide), row.count(placed => not is_wide(placed)))
  }
}

const poster = Frame { width: 900_000, height: 600_000 }

test "a twin with another border and clear space gets the same size" (
  sponsor: Sponsor,
  others: List<Sponsor>,
  border: Border,
  space: Space,
) {
  sponsors = others + [sponsor, Sponsor { ..sponsor, border, space }]
  wall = arrange(sponsors.map(each => each.mark()), poster)
  [a, b] = wall.filter(placed => placed.mark >= others.size) else panic("there are two twins")
  expect (a.rect.width, a.rect.height) == (b.rect.width, b.rect.height)
}

test "empty borders move nothing on the wall" (sponsors: List<Sponsor>) {
  marks = sponsors.map(sponsor => sponsor.mark())
  bare = sponsors.map(sponsor => Mark { ..sponsor.mark(), grid: sponsor.doodle.grid() })
  expect arrange(marks, poster).map(placed => placed.rect)
    == arrange(bare, poster).map(placed => placed.rect)
}

fn drawn_weight(grid: Grid, placed: Placement, ink_percent: Percent) -> F64 {
  share = F64(ink_percent) / 100.0
  box = F64(placed.rect.width * placed.rect.height)
  (drawn(grid, placed).area.pow(share) * box.pow(1.0 - share)).sqrt()
}

// The share of its size that a mark may gain or lose by being rounded to whole units.
fn rounding(placed: Placement) -> F64 { 1.0 / F64(min(placed.rect.width, placed.rect.height)) }

test "as drawn, a tier's marks weigh the same, and more than a lower tier's" (
  sponsors: List<Sponsor>,
  ink_percent: Percent,
) {
  marks = sponsors.map(sponsor => sponsor.mark())
  wall = as_listed(arrange(marks, poster, Options { ink_percent }))
  weights = wall.map(placed => drawn_weight(marks[placed.mark].grid, placed, ink_percent))
  for a in wall {
    for b in wall {
      ratio = weights[a.mark] / weights[b.mark]
      if marks[a.mark].tier == marks[b.mark].tier { expect ratio < 1.0 + rounding(a) + rounding(b) }
      if marks[a.mark].tier > marks[b.mark].tier { expect ratio < 0.7 + rounding(a) + rounding(b) }
    }
  }
}

type TierPercent = Int where 30 <= it <= 100
type GapPercent = u16 where it <= 300

test "tiers step down by tier_percent, and their marks are gap_percent apart" (
  sponsors: List<Sponsor>,
  tier_percent: TierPercent,
  gap_percent: GapPercent,
) {
  marks = sponsors.map(sponsor => sponsor.mark())
  wall = arrange(marks, poster, Options { tier_percent, gap_percent })
  top = wall.first() else return
  tiers = Set.of(marks.map(mark => mark.tier))
  for placed in wall {
    tier = marks[placed.mark].tier
    step = (F64(tier_percent) / 100.0).pow(F64(tiers.count(other => other < tier)))
    weight = drawn_weight(marks[placed.mark].grid, placed, 50)
    ratio = weight / drawn_weight(marks[top.mark].grid, top, 50)
    expect (ratio / step - 1.0).abs() < rounding(placed) + rounding(top)

    // Each of two margins may be rounded down by half a unit.
    gap = weight * (1.0 - rounding(placed)) * F64(gap_percent) / 100.0 - 1.0
    for other in wall {
      if other.mark != placed.mark and marks[other.mark].tier == tier {
        expect F64(distance(placed.rect, other.rect)) >= gap
      }
    }
  }
}

type MaxLength = Int where 16 <= it <= 400

// A mark's weight is worked out here from its rectangle, so no rounding has to be allowed for.
fn expect_true_flags(marks: [Mark], wall: [Placement], options: Options) {
  for placed in wall {
    peers = wall.filter(other => marks[other.mark].tier == marks[placed.mark].tier)
    expect 2 * peers.count(other => shortfall(other) > 0) < peers.size

    weights = peers.map(other => drawn_weight(marks[other.mark].grid, other, options.ink_percent))
    median = weights.sorted_by(weight => weight)[(peers.size - 1) / 2]
    weight = drawn_weight(marks[placed.mark].grid, placed, options.ink_percent)
    if placed.held_back is some(held) {
      lack = max(100.0 * (1.0 - weight / median), 0.0)
      expect lack - 1e-6 <= F64(held.shortfall_percent) < lack + 1.0 - 1e-10
    } else {
      for at, other in peers {
        expect weights[at] / weight < 1.0 + 1.5 * (rounding(placed) + rounding(other))
      }
    }
  }
}

test "under limits, a mark that's lighter than its tier is flagged with what it lacks" (
  sponsors: List<Sponsor>,
  max_width: Extent,
  max_height: Extent,
) {
  marks = sponsors.map(sponsor => sponsor.mark())
  options = Options { max_width, max_height }
  wall = arrange(marks, poster, options)
  expect_rules(marks, poster, wall)
  expect_true_flags(marks, wall, options)
  for placed in wall {
    expect placed.rect.width <= max_width and placed.rect.height <= max_height
    peers = wall.filter(other => marks[other.mark].tier == marks[placed.mark].tier)
    whole = peers.filter(other => shortfall(other) == 0)
    full_weight = drawn_weight(marks[whole[0].mark].grid, whole[0], 50)
    lack = 1.0 - drawn_weight(marks[placed.mark].grid, placed, 50) / full_weight
    error = (lack - F64(shortfall(placed)) / 100.0).abs()
    expect error < 0.01 + rounding(placed) + rounding(whole[0])
  }
}

test "the flags are just as true of marks that are only a few units thick" (
  sponsors: List<Sponsor>,
  max_width: MaxLength,
  max_height: MaxLength,
  ink_percent: Percent,
) {
  marks = sponsors.map(sponsor => sponsor.mark())
  options = Options { max_width, max_height, ink_percent }
  wall = arrange(marks, poster, options) catch :too_thin(_) { return }
  expect_true_flags(marks, wall, options)
}

fn shortfall(placed: Placement) -> Int { placed.held_back?.shortfall_percent else 0 }

fn expect_sections(marks: [Mark], frame: Frame, plan: Plan, wall: Wall) {
  expect wall.sections.map(section => section.tier)
    == Set.of(marks.map(mark => mark.tier)).keys().sorted()

  var bottom = wall.sections.first()?.band.y else return
  for at, section in wall.sections {
    asked = plan.tiers.get(section.tier) else TierOptions {}
    band = section.band
    expect band.x == 0 and band.width == frame.width
    expect band.y == bottom + if at == 0 { 0 } else { plan.spacing }
    bottom = band.y + band.height

    expect section.heading?.width == asked.heading?.width
    expect section.heading?.height == asked.heading?.height
    if section.heading is some(box) {
      expect box.y == band.y and box.x >= 0 and frame.width - box.width - 2 * box.x is 0..=1
    }

    own = wall.placements.filter(placed => marks[placed.mark].tier == section.tier)
    if asked.keeps_order { expect own.map(placed => placed.mark).is_sorted() }
    for placed in own {
      rect = placed.rect
      above = rect.y - band.y - (asked.heading?.height else 0)
      expect is_enough(min(above, bottom - rect.y - rect.height), marks[placed.mark], rect)
    }
  }

  top = wall.sections[0].band.y
  expect top >= 0 and frame.height - bottom - top is 0..=1
}

data Setting { heading: (Space, Space)?, size_percent: TierPercent?, keeps_order: Bool }

fn plan_of(settings: [Setting], spacing: Space) -> Plan {
  var plan = Plan { spacing }
  for at, setting in settings {
    plan.tiers[at + 1] = TierOptions {
      heading: setting.heading.map(((width, height)) => Heading { width, height }),
      size_percent: setting.size_percent.map(percent => percent),
      keeps_order: setting.keeps_order,
    }
  }

  plan
}

test "with any plan, a roomy frame gets a wall that keeps the rules, and true flags" (
  sponsors: List<Sponsor>,
  settings: [Setting; 3],
  spacing: Space,
  max_height: Extent?,
) {
  marks = sponsors.map(sponsor => sponsor.mark())
  plan = plan_of(settings, spacing)
  options = Options { max_height: max_height.map(most => most) }
  wall = arrange_sections(marks, poster, plan, options)
  expect_rules(marks, poster, wall.placements)
  expect_sections(marks, poster, plan, wall)
  expect_true_flags(marks, wall.placements, options)
}

test "extreme plans are refused or keep the rules" (
  sponsors: List<Sponsor>,
  settings: [TierOptions; 3],
  spacing: logowall.Length,
  frame: Frame,
  options: Options,
) {
  marks = sponsors.map(sponsor => sponsor.mark())
  plan = Plan { tiers: Map.of([1, 2, 3], tier => (tier, settings[tier - 1])), spacing }
  wall = arrange_sections(marks, frame, plan, options) catch :no_room
      | :too_thin(_)
      | :heading_too_wide(_) {
    return
  }

  expect_rules(marks, frame, wall.placements)
  expect_sections(marks, frame, plan, wall)
}

test "each tier steps down by its own size, or else by the usual percent" (
  sponsors: List<Sponsor>,
  settings: [Setting; 3],
) {
  marks = sponsors.map(sponsor => sponsor.mark())
  wall = arrange_sections(marks, poster, plan_of(settings, 0))
  top = wall.placements.first() else return
  for placed in wall.placements {
    var step = 1.0
    for section in wall.sections[1..] {
      percent: Int = settings[section.tier - 1].size_percent else 70
      if section.tier <= marks[placed.mark].tier { step *= F64(percent) / 100.0 }
    }

    weight = drawn_weight(marks[placed.mark].grid, placed, 50)
    ratio = weight / drawn_weight(marks[top.mark].grid, top, 50)
    expect (ratio / step - 1.0).abs() < rounding(placed) + rounding(top)
  }
}

test "headings and spaces leave the marks as large as in a frame that's that much shorter" (
  sponsors: List<Sponsor>,
  heights: [Extent; 3],
  spacing: Extent,
) {
  marks = sponsors.map(sponsor => sponsor.mark())
  tiers = Map.of(
    [1, 2, 3],
    tier => (tier, TierOptions { heading: Heading { width: 9, height: heights[tier - 1] } }),
  )
  wall = arrange_sections(marks, poster, Plan { tiers, spacing })
  taken = wall.sections.sum(section => heights[section.tier - 1] + spacing) - spacing
  plain = arrange(marks, Frame { ..poster, height: poster.height - taken })
  expect wall.placements.map(placed => (placed.mark, placed.row, placed.rect.x, placed.rect.width))
    == plain.map(placed => (placed.mark, placed.row, placed.rect.x, placed.rect.width))
}

// The height that a mark would have if it were this thick, before rounding.
fn height_at(thickness: Int, crop: Rect) -> F64 {
  F64(thickness * crop.height) / F64(min(crop.width, crop.height))
}

test "a mark is raised just far enough, and only if its weight leaves it too short" (
  sponsors: List<Sponsor>,
  heights: [Extent; 3],
  settings: [Setting; 3],
) {
  // Each tier gets a square that asks for nothing, to show what the tier weighs.
  gauges = [1, 2, 3].map(tier => Mark { grid: samples.block(17, 17), tier })

  // So that no twin has a greater least height, each tier has just one.
  marks = gauges + sponsors.first_items(12)
    .map(sponsor => Mark { ..sponsor.mark(), least_height: heights[sponsor.tier - 1] })

  frame = Frame { width: 350_000, height: 550_000 }
  plan = plan_of(settings, 0)
  wall = arrange_sections(marks, frame, plan)
  expect_rules(marks, frame, wall.placements)
  expect_sections(marks, frame, plan, wall)

  listed = as_listed(wall.placements)
  for placed in listed {
    mark = marks[placed.mark]
    gauge = listed[mark.tier - 1]
    ratio = drawn_weight(mark.grid, placed, 50) / F64(gauge.rect.height)
    expect ratio > 1.0 - rounding(placed) - rounding(gauge)
    if placed.is_raised {
      thinner = min(placed.rect.width, placed.rect.height) - 1
      expect height_at(thinner, placed.crop).round() < F64(mark.least_height)
    } else {
      expect ratio < 1.0 + rounding(placed) + rounding(gauge)
    }
  }
}

test "a twin with another border and least height gets the same size" (
  sponsor: Sponsor,
  border: Border,
  heights: [Extent; 2],
) {
  marks = [
    Mark { ..sponsor.mark(), least_height: heights[0] },
    Mark { ..Sponsor { ..sponsor, border }.mark(), least_height: heights[1] },
    Mark { grid: samples.block(1, 1), tier: 0 },
  ]

  wall = arrange(marks, poster, Options { tier_percent: 1 })
  expect_rules(marks, poster, wall)
  expect (wall[1].rect.width, wall[1].rect.height) == (wall[2].rect.width, wall[2].rect.height)
}

test "extreme least heights are refused or keep the rules" (
  entries: List<(Sponsor, logowall.Length)>,
  settings: [Setting; 3],
  frame: Frame,
  options: Options,
) {
  marks = entries.map(((sponsor, least_height)) => Mark { ..sponsor.mark(), least_height })
  plan = plan_of(settings, 0)
  wall = arrange_sections(marks, frame, plan, options) catch :no_room
      | :too_thin(_)
      | :heading_too_wide(_) {
    return
  }

  expect_rules(marks, frame, wall.placements)
  expect_sections(marks, frame, plan, wall)
}
