// The terms that the package's claims are written in. They call none of the code that they judge.

import ../logowall {
  ClearSpace, Frame, Grid, Heading, Limit, Mark, Options, Placement, Plan, Rect, Section, Wall,
}

pub spec fn coverage_at(grid: Grid, x: Int, y: Int) -> u8 {
  grid.coverage.get(y * grid.width + x) else 0
}

pub spec fn row_has_ink(grid: Grid, y: Int) -> Bool {
  0 <= y < grid.height and any x in 0..grid.width { coverage_at(grid, x, y) > 0 }
}

spec fn column_has_ink(grid: Grid, x: Int) -> Bool {
  0 <= x < grid.width and any y in 0..grid.height { coverage_at(grid, x, y) > 0 }
}

pub spec fn edges_have_ink(grid: Grid, left: Int, top: Int, right: Int, bottom: Int) -> Bool {
  row_has_ink(grid, top)
    and row_has_ink(grid, bottom - 1)
    and column_has_ink(grid, left)
    and column_has_ink(grid, right - 1)
}

// The crop holds all of the ink, and has some on each of its four edges.
pub spec fn is_trimmed(grid: Grid, crop: Rect) -> Bool {
  right = crop.x + crop.width
  bottom = crop.y + crop.height
  holds_all = every y in 0..grid.height {
    every x in 0..grid.width {
      if coverage_at(grid, x, y) > 0 { crop.x <= x < right and crop.y <= y < bottom }
    }
  }

  holds_all and edges_have_ink(grid, crop.x, crop.y, right, bottom)
}

// The crop that `is_trimmed` allows, if the grid has ink.
pub spec fn crop_of(grid: Grid) -> Rect {
  columns = range_list(0, grid.width)
  lines = range_list(0, grid.height)
  x = columns.find_where(at => column_has_ink(grid, at)) else 0
  y = lines.find_where(at => row_has_ink(grid, at)) else 0
  right = columns.find_last_where(at => column_has_ink(grid, at)) else -1
  bottom = lines.find_last_where(at => row_has_ink(grid, at)) else -1
  Rect { x, y, width: right + 1 - x, height: bottom + 1 - y }
}

pub proof fn has_one_crop(grid: Grid, crop: Rect) {
  require is_trimmed(grid, crop)
  claim crop == crop_of(grid)

  columns = range_list(0, grid.width)
  lines = range_list(0, grid.height)

  prove columns[crop.x] == crop.x and lines[crop.y] == crop.y
  prove columns[crop.x + crop.width - 1] == crop.x + crop.width - 1
  prove lines[crop.y + crop.height - 1] == crop.y + crop.height - 1
}

// The cells in the first `rows` rows of a crop.
pub spec fn cells_in(grid: Grid, crop: Rect, rows: Int) -> [u8] {
  if rows <= 0 { return [] }
  cells_in(grid, crop, rows - 1) + row_in(grid, crop, crop.y + rows - 1)
}

pub spec fn row_in(grid: Grid, crop: Rect, y: Int) -> [u8] {
  range_list(0, crop.width).map(x => coverage_at(grid, crop.x + x, y))
}

pub spec fn is_same_artwork(a: Grid, a_crop: Rect, b: Grid, b_crop: Rect) -> Bool {
  a_crop.width == b_crop.width
    and a_crop.height == b_crop.height
    and cells_in(a, a_crop, a_crop.height) == cells_in(b, b_crop, b_crop.height)
}

pub spec fn are_twins(a: Mark, b: Mark) -> Bool {
  a.tier == b.tier and is_same_artwork(a.grid, crop_of(a.grid), b.grid, crop_of(b.grid))
}

// The greatest least height among a mark's twins, of which it's one.
pub spec fn shared_least_height(mark: Mark, marks: [Mark]) -> Int {
  claim result >= 0
  claim every other in marks {
    if are_twins(mark, other) { other.least_height <= result }
  }

  claim result == 0
    or any other in marks { are_twins(mark, other) and other.least_height == result }

  last = marks.last() else return 0
  earlier = shared_least_height(mark, marks[..marks.size - 1])
  if are_twins(mark, last) { max(earlier, last.least_height) } else { earlier }
}

// The ink in `count` cells of one row, from the cell at `start`.
pub spec fn row_ink(cells: [u8], start: Int, count: Int) -> Int {
  range_list(0, count).sum(x => Int(cells.get(start + x) else 0))
}

// A moment is a total of ink times its distance from an edge. The middle of cell x is 2x + 1 half
// cells from there.
pub spec fn row_moment(cells: [u8], start: Int, count: Int) -> Int {
  range_list(0, count).sum(x => Int(cells.get(start + x) else 0) * (2 * x + 1))
}

pub spec fn ink_in(cells: [u8], width: Int, rows: Int) -> Int {
  range_list(0, rows).sum(y => row_ink(cells, y * width, width))
}

pub spec fn moment_x(cells: [u8], width: Int, rows: Int) -> Int {
  range_list(0, rows).sum(y => row_moment(cells, y * width, width))
}

pub spec fn moment_y(cells: [u8], width: Int, rows: Int) -> Int {
  range_list(0, rows).sum(y => row_ink(cells, y * width, width) * (2 * y + 1))
}

// The ink balances at moment / ink half cells. When `cells` are drawn `length` long, `offset` is
// within half a unit of that point.
pub spec fn is_center(offset: Int, length: Int, cells: Int, ink: Int, moment: Int) -> Bool {
  error = 2 * cells * ink * offset - length * moment
  cells > 0 and ink > 0 and error <= cells * ink and -error <= cells * ink
}

// The long side is within half a unit of what the thickness calls for.
pub spec fn is_in_proportion(width: Int, height: Int, ink_width: Int, ink_height: Int) -> Bool {
  tolerance = min(ink_width, ink_height)
  stretch = 2 * (width * ink_height - height * ink_width)
  stretch <= tolerance and -stretch <= tolerance
}

// How long `cells` of the ink are, to the nearest unit, if it's drawn this thick.
pub spec fn drawn_length(cells: Int, thickness: Int, ink_width: Int, ink_height: Int) -> Int {
  short = min(ink_width, ink_height)
  if short > 0 { (2 * thickness * cells + short) / (2 * short) } else { 0 }
}

// The least thickness at which ink is drawn at least this tall.
pub spec fn least_thickness(height: Int, ink_width: Int, ink_height: Int) -> Int {
  claim result >= 0
  claim if height > 0 and ink_width > 0 and ink_height > 0 {
    drawn_length(ink_height, result - 1, ink_width, ink_height)
      < height
      <= drawn_length(ink_height, result, ink_width, ink_height)
  }

  short = min(ink_width, ink_height)
  if height > 0 and short > 0 { ((2 * height - 1) * short).ceil_div(2 * ink_height) } else { 0 }
}

pub spec fn is_within_limits(width: Int, height: Int, options: Options) -> Bool {
  (if options.max_width is some(most) { width <= most })
    and (if options.max_height is some(most) { height <= most })
}

// Whether ink would round to more than a limit, if it were drawn this thick.
pub spec fn would_exceed(
  limit: Limit,
  thickness: Int,
  ink_width: Int,
  ink_height: Int,
  options: Options,
) -> Bool {
  (cells, most) = match limit {
    :max_width => (ink_width, options.max_width)
    :max_height => (ink_height, options.max_height)
  }

  most is some(units) and 2 * thickness * cells >= (2 * units + 1) * min(ink_width, ink_height)
}

pub spec fn would_exceed_any(
  thickness: Int,
  ink_width: Int,
  ink_height: Int,
  options: Options,
) -> Bool {
  would_exceed(:max_width, thickness, ink_width, ink_height, options)
    or would_exceed(:max_height, thickness, ink_width, ink_height, options)
}

// A flag names a limit that keeps the mark from being one unit thicker. With no flag, neither does.
pub spec fn is_true_flag(
  flag: Limit?,
  thickness: Int,
  ink_width: Int,
  ink_height: Int,
  options: Options,
) -> Bool {
  if flag is some(limit) {
    would_exceed(limit, thickness + 1, ink_width, ink_height, options)
  } else {
    not would_exceed_any(thickness + 1, ink_width, ink_height, options)
  }
}

pub spec fn is_enough(units: Int, asked: ClearSpace, height: Int) -> Bool {
  match asked {
    :units(least) => units >= least
    :percent_of_height(percent) => 100 * units >= percent * height
  }
}

// These three take each mark together with its clear space.

pub spec fn is_inside(placed: Placement, frame: Frame) -> Bool {
  rect = placed.rect
  clear = placed.clear_space
  clear <= rect.x
    and rect.x + rect.width + clear <= frame.width
    and clear <= rect.y
    and rect.y + rect.height + clear <= frame.height
}

pub spec fn is_left_of(a: Placement, b: Placement) -> Bool {
  a.rect.x + a.rect.width + a.clear_space <= b.rect.x - b.clear_space
}

pub spec fn is_above(a: Placement, b: Placement) -> Bool {
  a.rect.y + a.rect.height + a.clear_space <= b.rect.y - b.clear_space
}

// The marks are in reading order, and those in a row have their centers of ink on one line.
pub spec fn is_in_rows(wall: [Placement]) -> Bool {
  every j, b in wall {
    every i in 0..j {
      a = wall[i]
      if a.row == b.row {
        is_left_of(a, b) and a.ink_center.y == b.ink_center.y
      } else {
        a.row < b.row and is_above(a, b)
      }
    }
  }
}

// The rest are about a whole wall.

pub spec fn has_each_mark_once(wall: [Placement], marks: [Mark]) -> Bool {
  wall.size == marks.size and every at in 0..marks.size {
    any placed in wall { placed.mark == at }
  }
}

pub spec fn keeps_artwork(wall: [Placement], marks: [Mark]) -> Bool {
  every placed in wall {
    marks.get(placed.mark) is some(mark)
      and is_trimmed(mark.grid, placed.crop)
      and is_in_proportion(
        placed.rect.width, placed.rect.height, placed.crop.width, placed.crop.height,
      )
  }
}

pub spec fn has_true_center(placed: Placement, grid: Grid) -> Bool {
  rect = placed.rect
  crop = placed.crop
  cells = cells_in(grid, crop, crop.height)
  ink = ink_in(cells, crop.width, crop.height)
  across = moment_x(cells, crop.width, crop.height)
  down = moment_y(cells, crop.width, crop.height)
  is_center(placed.ink_center.x - rect.x, rect.width, crop.width, ink, across)
    and is_center(placed.ink_center.y - rect.y, rect.height, crop.height, ink, down)
}

pub spec fn has_true_centers(wall: [Placement], marks: [Mark]) -> Bool {
  every placed in wall {
    marks.get(placed.mark) is some(mark) and has_true_center(placed, mark.grid)
  }
}

pub spec fn keeps_clear_spaces(wall: [Placement], marks: [Mark], frame: Frame) -> Bool {
  every j, placed in wall {
    marks.get(placed.mark) is some(mark)
      and is_enough(placed.clear_space, mark.clear_space, placed.rect.height)
      and is_inside(placed, frame)
      and every i in 0..j { is_left_of(wall[i], placed) or is_above(wall[i], placed) }
  }
}

pub spec fn sizes_twins_alike(wall: [Placement], marks: [Mark]) -> Bool {
  every a in wall {
    every b in wall {
      if marks.get(a.mark) is some(first)
          and marks.get(b.mark) is some(second)
          and first.tier == second.tier
          and is_same_artwork(first.grid, a.crop, second.grid, b.crop) {
        a.rect.width == b.rect.width and a.rect.height == b.rect.height
      }
    }
  }
}

pub spec fn keeps_tiers_in_order(wall: [Placement], marks: [Mark]) -> Bool {
  every a in wall {
    every b in wall {
      if marks.get(a.mark) is some(first)
          and marks.get(b.mark) is some(second)
          and first.tier < second.tier {
        a.row < b.row and is_above(a, b)
      }
    }
  }
}

pub spec fn keeps_limits(wall: [Placement], options: Options) -> Bool {
  every placed in wall {
    is_within_limits(placed.rect.width, placed.rect.height, options)
  }
}

pub spec fn has_true_flags(wall: [Placement], options: Options) -> Bool {
  every placed in wall {
    thickness = min(placed.rect.width, placed.rect.height)
    is_true_flag(placed.held_back?.limit, thickness, placed.crop.width, placed.crop.height, options)
  }
}

pub spec fn keeps_least_heights(wall: [Placement], marks: [Mark]) -> Bool {
  every placed in wall {
    marks.get(placed.mark) is some(mark) and placed.rect.height >= mark.least_height
  }
}

// A raised mark has the smallest size that's tall enough for it and its twins.
pub spec fn raises_no_further(wall: [Placement], marks: [Mark]) -> Bool {
  every placed in wall {
    if placed.is_raised and marks.get(placed.mark) is some(mark) {
      min(placed.rect.width, placed.rect.height)
        == least_thickness(shared_least_height(mark, marks), placed.crop.width, placed.crop.height)
    }
  }
}

pub spec fn all_hold(wall: [Placement], marks: [Mark], frame: Frame, options: Options) -> Bool {
  has_each_mark_once(wall, marks)
    and keeps_artwork(wall, marks)
    and has_true_centers(wall, marks)
    and keeps_clear_spaces(wall, marks, frame)
    and sizes_twins_alike(wall, marks)
    and keeps_tiers_in_order(wall, marks)
    and is_in_rows(wall)
    and keeps_limits(wall, options)
    and has_true_flags(wall, options)
    and keeps_least_heights(wall, marks)
    and raises_no_further(wall, marks)
}

// These are about sections.

// The tiers that have marks, from the highest down.
pub spec fn tiers_of(marks: [Mark]) -> [Int] { marks.map(mark => mark.tier).sorted().deduped() }

pub spec fn heading_of(tier: Int, plan: Plan) -> Heading? {
  if plan.tiers.get(tier) is some(asked) { asked.heading } else { none }
}

pub spec fn heading_height(tier: Int, plan: Plan) -> Int {
  if heading_of(tier, plan) is some(heading) { heading.height } else { 0 }
}

pub spec fn is_ordered(tier: Int, plan: Plan) -> Bool {
  plan.tiers.get(tier) is some(asked) and asked.keeps_order
}

pub spec fn bottom_of(rect: Rect) -> Int { rect.y + rect.height }

// The heading has the size that was asked for, and is centered at the top of its band.
pub spec fn has_true_heading(section: Section, frame: Frame, plan: Plan) -> Bool {
  asked = heading_of(section.tier, plan) else return section.heading is none
  section.heading is some(box)
    and box.width == asked.width
    and box.height == asked.height
    and box.x == (frame.width - box.width) / 2
    and box.y == section.band.y
    and box.height <= section.band.height
}

// The bands are as wide as the frame and inside it. None overlaps another, and each is the plan's
// space below the last.
pub spec fn are_stacked(sections: [Section], frame: Frame, plan: Plan) -> Bool {
  every j, section in sections {
    band = section.band
    band.x == 0
      and band.width == frame.width
      and 0 <= band.y
      and bottom_of(band) <= frame.height
      and (every i in 0..j { bottom_of(sections[i].band) <= band.y })
      and (if j > 0 { band.y == bottom_of(sections[j - 1].band) + plan.spacing })
  }
}

// There's as much room below the bands as above them, or one unit more.
pub spec fn are_centered(sections: [Section], frame: Frame) -> Bool {
  if sections.size > 0 {
    0 <= frame.height - bottom_of(sections[sections.size - 1].band) - sections[0].band.y <= 1
  }
}

pub spec fn are_laid_out(sections: [Section], frame: Frame, plan: Plan) -> Bool {
  are_stacked(sections, frame, plan)
    and are_centered(sections, frame)
    and every section in sections { has_true_heading(section, frame, plan) }
}

// The mark and its clear space are below the section's heading, and above the bottom of its band.
pub spec fn is_in_section(placed: Placement, section: Section) -> Bool {
  top = if section.heading is some(box) { bottom_of(box) } else { section.band.y }
  top + placed.clear_space <= placed.rect.y
    and bottom_of(placed.rect) + placed.clear_space <= bottom_of(section.band)
}

pub spec fn keeps_to_sections(wall: Wall, marks: [Mark]) -> Bool {
  every placed in wall.placements {
    every section in wall.sections {
      if marks.get(placed.mark)?.tier == section.tier { is_in_section(placed, section) }
    }
  }
}

// In a tier that keeps its order, a mark that's read earlier was listed earlier.
pub spec fn keeps_orders(wall: [Placement], marks: [Mark], plan: Plan) -> Bool {
  every j, b in wall {
    every i in 0..j {
      if marks.get(wall[i].mark) is some(first)
          and marks.get(b.mark)?.tier == first.tier
          and is_ordered(first.tier, plan) {
        wall[i].mark < b.mark
      }
    }
  }
}

pub spec fn follows_plan(wall: Wall, marks: [Mark], frame: Frame, plan: Plan) -> Bool {
  wall.sections.map(section => section.tier) == tiers_of(marks)
    and are_laid_out(wall.sections, frame, plan)
    and keeps_to_sections(wall, marks)
    and keeps_orders(wall.placements, marks, plan)
}

// These are about refusals.

pub spec fn has_all_cells(grid: Grid) -> Bool { grid.coverage.size == grid.width * grid.height }

pub spec fn has_ink(grid: Grid) -> Bool {
  any y in 0..grid.height { row_has_ink(grid, y) }
}

pub spec fn are_drawable(marks: [Mark]) -> Bool {
  every mark in marks { has_all_cells(mark.grid) and has_ink(mark.grid) }
}

pub spec fn is_first_ragged(marks: [Mark], at: Int) -> Bool {
  marks.get(at) is some(mark) and not has_all_cells(mark.grid) and are_drawable(marks[..at])
}

pub spec fn is_first_blank(marks: [Mark], at: Int) -> Bool {
  marks.get(at) is some(mark)
    and has_all_cells(mark.grid)
    and not has_ink(mark.grid)
    and are_drawable(marks[..at])
}

// Even at the least whole thickness that shows it and is tall enough, the ink would exceed a limit.
pub spec fn exceeds_limits(
  least_height: Int,
  ink_width: Int,
  ink_height: Int,
  options: Options,
) -> Bool {
  thickness = max(1, least_thickness(least_height, ink_width, ink_height))
  would_exceed_any(thickness, ink_width, ink_height, options)
}

pub spec fn is_ruled_out(mark: Mark, options: Options) -> Bool {
  crop = crop_of(mark.grid)
  exceeds_limits(mark.least_height, crop.width, crop.height, options)
}

// `too_thin` names a mark, and if the limits rule out any, it's the first of those.
pub spec fn blames_limits_first(marks: [Mark], at: Int, options: Options) -> Bool {
  marks.get(at) is some(named)
    and if any mark in marks { is_ruled_out(mark, options) } {
      is_ruled_out(named, options) and none_is_ruled_out(marks[..at], options)
    }
}

pub spec fn is_too_thin(wall: [Placement], mark: Int) -> Bool {
  any placed in wall {
    placed.mark == mark and min(placed.rect.width, placed.rect.height) == 0
  }
}

// The width and height of a mark with its clear space.
pub spec data Extent { width: Int, height: Int }

// That of a mark that has shrunk to its least height, which may be to nothing.
pub spec fn least_extent(
  clear_space: ClearSpace,
  least_height: Int,
  ink_width: Int,
  ink_height: Int,
) -> Extent {
  claim result.height >= 0

  thickness = least_thickness(least_height, ink_width, ink_height)
  width = drawn_length(ink_width, thickness, ink_width, ink_height)
  height = drawn_length(ink_height, thickness, ink_width, ink_height)
  clear = match clear_space {
    :units(units) => Int(units)
    :percent_of_height(percent) => (height * percent).ceil_div(100)
  }

  Extent { width: width + 2 * clear, height: height + 2 * clear }
}

pub spec fn extent_among(mark: Mark, marks: [Mark]) -> Extent {
  crop = crop_of(mark.grid)
  least_extent(mark.clear_space, shared_least_height(mark, marks), crop.width, crop.height)
}

// The marks would fit in the frame one above another, at their least heights and with their clear
// spaces.
pub spec fn fit_in_a_column(marks: [Mark], frame: Frame) -> Bool {
  (every mark in marks { extent_among(mark, marks).width <= frame.width })
    and marks.sum(mark => extent_among(mark, marks).height) <= frame.height
}

// The height of these tiers' headings, and of the spaces between their sections.
pub spec fn reserved_height(tiers: [Int], plan: Plan) -> Int {
  if tiers.size == 0 { return 0 }
  tiers.sum(tier => heading_height(tier, plan) + plan.spacing) - plan.spacing
}

// They'd fit that way along with the headings and the spaces.
pub spec fn fit_with_sections(marks: [Mark], frame: Frame, plan: Plan) -> Bool {
  (every mark in marks { extent_among(mark, marks).width <= frame.width })
    and marks.sum(mark => extent_among(mark, marks).height) + reserved_height(tiers_of(marks), plan)
      <= frame.height
}

pub spec fn has_wide_heading(tier: Int, frame: Frame, plan: Plan) -> Bool {
  heading_of(tier, plan) is some(heading) and heading.width > frame.width
}

pub spec fn headings_fit(marks: [Mark], frame: Frame, plan: Plan) -> Bool {
  every mark in marks { not has_wide_heading(mark.tier, frame, plan) }
}

// Of the tiers that have marks, this is the highest whose heading is wider than the frame.
pub spec fn is_first_too_wide(marks: [Mark], tier: Int, frame: Frame, plan: Plan) -> Bool {
  has_wide_heading(tier, frame, plan)
    and (any mark in marks { mark.tier == tier })
    and every mark in marks {
      if mark.tier < tier { not has_wide_heading(mark.tier, frame, plan) }
    }
}

pub spec fn none_is_ruled_out(marks: [Mark], options: Options) -> Bool {
  every mark in marks { not is_ruled_out(mark, options) }
}
