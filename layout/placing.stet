// Gives each tile in the rows a position in the frame, and each tier a section.

import ../logowall { Frame, HeldBack, Length, Placement, Plan, Point, Rect, Section, Wall }
import ./row_terms { all_fit, is_ranked, tiers_in, tiles_in, height_of_rows, width_of }
import ./rows { Row, ascent, height }
import ./rules { is_in_rows, is_inside }
import ./tiles { Tile }

// Stacks the rows in the middle of the frame. Returns none if they don't fit.
pub fn place(stack: [Row], frame: Frame, plan: Plan) -> Wall? {
  proved require is_ranked(stack)
  claim if result is some(wall) {
    shows_rows(wall.placements, stack)
      and is_in_rows(wall.placements)
      and every placed in wall.placements { is_inside(placed, frame) }
  }

  claim if result is some(wall) {
    wall.sections.map(section => section.tier) == tiers_in(stack)
      and rules.are_laid_out(wall.sections, frame, plan)
      and are_in_sections(wall.placements, wall.sections, stack)
  }

  claim if all_fit(stack, frame.width) and stack_height(stack, plan) <= frame.height {
    result is not none
  }

  spare = spare_height(stack, frame, plan)
  if spare < 0 { return none }

  var placements = List<Placement>(), sections = List<Section>(), top = spare / 2
  for number, row in stack {
    invariant top == spare / 2 + stack_height(stack[..number], plan) and top >= 0
    invariant every placed in placements { is_in_band(placed, 0, top, frame.width) }
    invariant shows_rows(placements, stack[..number]) and is_in_rows(placements)
    invariant sections.map(section => section.tier) == tiers_in(stack[..number])
    invariant (sections.size == 0) == (number == 0)
    invariant if number > 0 {
      sections[0].band.y == spare / 2
        and sections[sections.size - 1].tier == stack[number - 1].tier
        and rules.bottom_of(sections[sections.size - 1].band) == top
    }

    invariant every j, section in sections {
      every i in 0..j { sections[i].tier < section.tier }
    }

    invariant every section in sections { rules.bottom_of(section.band) <= top }
    invariant rules.are_stacked(sections, frame, plan)
    invariant every section in sections { rules.has_true_heading(section, frame, plan) }
    invariant are_in_sections(placements, sections, stack)

    proof one_more_row(stack, number, plan)
    proof rows_add_height(stack, number + 1, plan)

    if sections.last()?.tier != row.tier {
      if number > 0 { top += plan.spacing }
      sections.push(empty_section(row.tier, top, frame.width, plan))
      top += heading_height(row.tier, plan)
    }

    placements.append(try place_row(row.tiles, number, top + ascent(row.tiles), frame.width))
    top += height(row.tiles)
    sections[sections.size - 1].band.height += height(row.tiles)
  }

  Wall { placements, sections }
}

// A section that holds only its heading so far.
fn empty_section(tier: Int, top: Int, width: Length, plan: Plan) -> Section {
  Section {
    tier,
    band: Rect { x: 0, y: top, width, height: heading_height(tier, plan) },
    heading: plan.for_tier(tier).heading.map(box => Rect {
      x: (width - box.width) / 2,
      y: top,
      width: box.width,
      height: box.height,
    }),
  }
}

fn heading_height(tier: Int, plan: Plan) -> Length { plan.for_tier(tier).heading?.height else 0 }

// What the headings, spaces and rows leave of the frame's height. It may be negative.
pub fn spare_height(stack: [Row], frame: Frame, plan: Plan) -> Int {
  claim result == frame.height - stack_height(stack, plan)

  var tiers = stack.map(row => row.tier)
  tiers.dedup()
  if tiers.is_empty() { return frame.height }

  reserved = tiers.sum(tier => heading_height(tier, plan) + plan.spacing) - plan.spacing
  frame.height - reserved - stack.sum(row => height(row.tiles))
}

// Sets tiles side by side, with their centers of ink at the height `line`.
fn place_row(row: [Tile], number: Size, line: Int, width: Length) -> List<Placement>? {
  claim if result is some(placed) {
    placed.size == row.size
      and is_in_rows(placed)
      and every i, tile in row { is_on_line(placed[i], tile, number, line, width) }
  }

  claim (result is not none) == (width_of(row) <= width)

  spare = width - row.sum(tile => tile.outer_width())
  if spare < 0 { return none }

  extra = extra_gap(row, spare)
  slack = spare - extra * (row.size - 1)

  // The row is centered, and shifted against its marks' lean as far as the frame allows.
  var placements = List<Placement>(), left = (slack / 2 - lean(row)).clamp(0, slack)
  spec start = left
  for at, tile in row {
    invariant left == start + row[..at].sum(each => each.outer_width()) + extra * at and left >= 0
    invariant placements.size == at and is_in_rows(placements)
    invariant every i in 0..at {
      is_on_line(placements[i], row[i], number, line, min(left, width))
    }

    prove extra * at <= extra * (row.size - 1)
    placements.push(place_tile(tile, number, left, line))
    left += tile.outer_width() + extra
  }

  placements
}

// Wordmarks that are close together read as one phrase, so spare width goes into the gaps. No gap
// more than doubles, or a short row would fall apart.
fn extra_gap(row: [Tile], spare: Length) -> Length {
  least_margin = row.map(tile => tile.kept_beside()).min() else 0
  min(spare / (row.size + 1), 2 * least_margin)
}

// How far the tiles' centers of ink are to the right of their middles, on average.
fn lean(row: [Tile]) -> Int {
  if row.is_empty() { return 0 }
  row.sum(tile => 2 * tile.center_x - tile.size.width) / (2 * row.size)
}

fn place_tile(tile: Tile, row: Size, left: Int, line: Int) -> Placement {
  x = left + tile.kept_beside()
  Placement {
    mark: tile.mark,
    crop: tile.crop,
    rect: Rect { x, y: line - tile.center_y, width: tile.size.width, height: tile.size.height },
    row,
    ink_center: Point { x: x + tile.center_x, y: line },
    clear_space: tile.clear_space,
    // Shortfalls are filled in once the wall has stopped growing.
    held_back: tile.size.limit.map(limit => HeldBack { limit, shortfall_percent: 0 }),
    is_raised: tile.size.is_raised,
  }
}

pub spec fn shows(placed: Placement, tile: Tile) -> Bool {
  placed.mark == tile.mark
    and placed.crop == tile.crop
    and placed.clear_space == tile.clear_space
    and placed.rect.width == tile.size.width
    and placed.rect.height == tile.size.height
    and placed.held_back?.limit == tile.size.limit
    and placed.is_raised == tile.size.is_raised
    and placed.ink_center.x == placed.rect.x + tile.center_x
    and placed.ink_center.y == placed.rect.y + tile.center_y
}

pub spec fn shows_rows(wall: [Placement], stack: [Row]) -> Bool {
  all = tiles_in(stack)
  wall.size == all.size and every i, placed in wall {
    shows(placed, all[i]) and placed.row < stack.size and stack[placed.row].tier == all[i].tier
  }
}

// A mark and its clear space are between two heights, and between 0 and `right`.
spec fn is_in_band(placed: Placement, top: Int, bottom: Int, right: Int) -> Bool {
  rect = placed.rect
  clear = placed.clear_space
  clear <= rect.x
    and rect.x + rect.width + clear <= right
    and top + clear <= rect.y
    and rect.y + rect.height + clear <= bottom
}

spec fn is_on_line(placed: Placement, tile: Tile, row: Size, line: Int, right: Int) -> Bool {
  shows(placed, tile)
    and placed.row == row
    and placed.ink_center.y == line
    and is_in_band(placed, line - tile.ascent(), line + tile.descent(), right)
}

pub spec fn stack_height(stack: [Row], plan: Plan) -> Int {
  rules.reserved_height(tiers_in(stack), plan) + height_of_rows(stack)
}

pub spec fn are_in_sections(wall: [Placement], sections: [Section], stack: [Row]) -> Bool {
  every placed in wall {
    every section in sections {
      if stack.get(placed.row)?.tier == section.tier { rules.is_in_section(placed, section) }
    }
  }
}

// A row that starts a tier brings that tier's heading, and the space above it.
proof fn one_more_row(stack: [Row], at: Int, plan: Plan) {
  require 0 <= at < stack.size

  spec tier = stack[at].tier
  spec is_new = at == 0 or stack[at - 1].tier != tier
  spec space = if at == 0 { 0 } else { plan.spacing }

  claim tiers_in(stack[..at + 1])
    == if is_new { tiers_in(stack[..at]) + [tier] } else { tiers_in(stack[..at]) }
  claim stack_height(stack[..at + 1], plan)
    == stack_height(stack[..at], plan)
      + height(stack[at].tiles)
      + if is_new { space + rules.heading_height(tier, plan) } else { 0 }
}

proof fn rows_add_height(stack: [Row], count: Int, plan: Plan) {
  require 0 <= count <= stack.size
  decreases stack.size - count
  claim stack_height(stack[..count], plan) <= stack_height(stack, plan)

  if count < stack.size {
    one_more_row(stack, count, plan)
    rows_add_height(stack, count + 1, plan)
  }
}
