// Scales and arranges logos so that those in one tier look equally prominent.

pub module

import ./layout/fitting
import ./layout/rules

// The product of two lengths has to fit in an Int, with room to round it.
pub const max_length = 1_000_000_000

// A whole number of a grid's cells, or of the frame's units, which may be pixels or anything finer.
pub type Length = Int where 0 <= it <= max_length

// How much ink covers each cell of a picture, from 0 for none to 255 for solid, as in an alpha
// channel. The cells are square, and go row by row from the top left.
pub data Grid { width: Length, height: Length, coverage: List<u8> }

// The room that a mark needs on each side of its ink.
pub type ClearSpace = units(Length) | percent_of_height(u16)

pub data Mark {
  grid: Grid,
  // A lower number is a higher tier. Only the order of the numbers matters.
  tier: Int = 1,
  clear_space: ClearSpace = :units(0),
  // The least height of the mark's trimmed ink on the wall, in the frame's units. Identical artwork
  // in one tier gets one size, so it all goes by the greatest of its least heights.
  least_height: Length = 0,
}

pub data Frame { width: Length, height: Length }

pub data Point { x: Int, y: Int }

// x and y are the top left corner, and y grows downward.
pub data Rect { x: Int, y: Int, width: Length, height: Length }

pub type Percent = Int where 0 <= it <= 100

pub data Options {
  // How far a mark's weight goes by its ink, and not by the box around it. At 100 the marks in a
  // tier have equal ink, and at 0 they have equal boxes.
  ink_percent: Percent = 50,
  // How large each tier's marks look, as a percent of those in the tier above.
  tier_percent: Percent = 70,
  // The least gap between a tier's marks, as a percent of the side of a solid square in that tier.
  // Clear spaces may widen it.
  gap_percent: u16 = 50,
  // Limits on every mark's ink, in the frame's units. The wall stops growing before they leave half
  // of a tier's marks too small.
  max_width: Length? = none,
  max_height: Length? = none,
}

// A box that's kept free for a tier's title, in the frame's units. It's never scaled.
pub data Heading { width: Length, height: Length }

pub data TierOptions {
  heading: Heading? = none,
  // How large the tier looks, as a percent of the one above it on the wall, in place of
  // `tier_percent`. Lower tiers step down from it. It means nothing for the top tier.
  size_percent: Percent? = none,
  // Whether the tier reads as its marks were listed, left to right and row by row.
  keeps_order: Bool = false,
}

// How a wall is divided into sections, one for each tier that has marks.
pub data Plan {
  // By the tier's number. Those for a tier that has no marks are ignored.
  tiers: Map<Int, TierOptions> = Map(),
  // The space between one section's band and the next, in the frame's units.
  spacing: Length = 0,
}

pub fn Plan.for_tier(self, tier: Int) -> TierOptions { @tiers.get(tier) else TierOptions {} }

pub type Limit = max_width | max_height

pub data HeldBack {
  limit: Limit,
  // How much of the size that would match its tier the mark lacks, rounded up. That goes by the
  // tier's median mark as it's drawn, so this is 0 if the tier hasn't outgrown the mark. A
  // raised mark counts at the size that its weight would have given it.
  shortfall_percent: Percent,
}

// Where one mark goes. To draw it, scale the `crop` of its picture to fill `rect`.
pub data Placement {
  // The mark's position in the list that was arranged.
  mark: Size,
  // The part of its grid that has ink, in cells.
  crop: Rect,
  // Where that part goes in the frame.
  rect: Rect,
  // Rows are numbered from 0, from the top of the wall.
  row: Size,
  // Its y is the same for all the marks in a row.
  ink_center: Point,
  // The mark's clear space at this size, in the frame's units.
  clear_space: Length,
  // This is set if the mark is as large as a size limit allows.
  held_back: HeldBack?,
  // Whether the mark is larger than its weight would make it, to meet its least height or a twin's.
  is_raised: Bool = false,
}

pub data Section {
  tier: Int,
  // A panel as wide as the frame, from the top of the heading to the bottom of the last row. A row
  // includes what its marks keep clear.
  band: Rect,
  heading: Rect?,
}

// The placements are in reading order, and the sections go from top to bottom.
pub data Wall { placements: List<Placement>, sections: List<Section> }

// Why a wall was refused. A case's number is the position of the mark at fault.
pub type Problem =
  // The grid doesn't have width * height cells.
  | wrong_cell_count(Size)
  | no_ink(Size)
  // The mark would be less than one unit thick, or the size limits don't allow it its least height.
  // A larger frame, looser limits or finer units may help.
  | too_thin(Size)
  // No arrangement was found that fits even the least heights and the clear spaces.
  | no_room

Problem is Shown {
  fn text(self) -> Text {
    match self {
      :wrong_cell_count(mark) => "the grid of mark {mark} doesn't have width * height cells"
      :no_ink(mark) => "mark {mark} has no ink"
      :too_thin(mark) => "mark {mark} would be less than one unit thick, or below its least height"
      :no_room => "the frame has no room for the marks' clear spaces and least heights"
    }
  }
}

// Why a wall with sections was refused. The first three cases are as in Problem, which can't gain a
// case without breaking the programs that match on it.
pub type SectionProblem =
  | wrong_cell_count(Size)
  | no_ink(Size)
  | too_thin(Size)
  // This tier's heading is wider than the frame. If several are, it's the highest.
  | heading_too_wide(Int)
  // No arrangement was found that fits even the headings, the spaces between sections, the least
  // heights and the clear spaces.
  | no_room

SectionProblem is Shown {
  fn text(self) -> Text {
    match self {
      :wrong_cell_count(mark) => "{Problem.wrong_cell_count(mark)}"
      :no_ink(mark) => "{Problem.no_ink(mark)}"
      :too_thin(mark) => "{Problem.too_thin(mark)}"
      :heading_too_wide(tier) => "the heading of tier {tier} is wider than the frame"
      :no_room => "the frame has no room for the headings, spaces, clear spaces and least heights"
    }
  }
}

// Sizes the marks and arranges them in rows, as large as it can fit them in the frame. Returns a
// placement for each mark, in reading order.
export fn arrange(marks: [Mark], frame: Frame, options: Options = Options {}) -> List<Placement>
    fails Problem {
  claim if succeeds { rules.has_each_mark_once(result, marks) }
  claim if succeeds {
    result.all(each => each.rect.width > 0 and each.rect.height > 0)
  }

  claim if succeeds { rules.keeps_artwork(result, marks) }
  claim if succeeds { rules.keeps_clear_spaces(result, marks, frame) }
  claim if succeeds { rules.sizes_twins_alike(result, marks) }
  claim if succeeds { rules.keeps_tiers_in_order(result, marks) }
  claim if succeeds { rules.is_in_rows(result) }
  claim if succeeds { rules.has_true_centers(result, marks) }
  claim if succeeds { rules.keeps_limits(result, options) }
  claim if succeeds { rules.has_true_flags(result, options) }
  claim if succeeds { rules.keeps_least_heights(result, marks) }
  claim if succeeds { rules.raises_no_further(result, marks) }

  claim if fails :wrong_cell_count(at) { rules.is_first_ragged(marks, at) }
  claim if fails :no_ink(at) { rules.is_first_blank(marks, at) }
  claim (fails :wrong_cell_count(_) or fails :no_ink(_)) == not rules.are_drawable(marks)
  claim if fails :no_room { not rules.fit_in_a_column(marks, frame) }
  claim if fails :too_thin(at) { rules.blames_limits_first(marks, at, options) }
  claim if fails :too_thin(at) {
    rules.is_ruled_out(marks[at], options)
      or rules.is_too_thin(fitting.largest_wall(marks, frame, Plan {}, options).placements, at)
  }

  prove rules.reserved_height(rules.tiers_of(marks), Plan {}) == 0
  wall = arrange_sections(marks, frame, Plan {}, options) catch problem {
    match problem {
      :wrong_cell_count(at) => fail :wrong_cell_count(at)
      :no_ink(at) => fail :no_ink(at)
      :too_thin(at) => fail :too_thin(at)
      :heading_too_wide(_) => panic("an empty plan has no headings")
      :no_room => fail :no_room
    }
  }

  wall.placements
}

// Arranges the marks as `arrange` does, and gives each tier a section of its own.
export fn arrange_sections(
  marks: [Mark],
  frame: Frame,
  plan: Plan,
  options: Options = Options {},
) -> Wall fails SectionProblem {
  // These are the rules that `arrange` lists one by one.
  claim if succeeds { rules.all_hold(result.placements, marks, frame, options) }
  claim if succeeds {
    result.placements.all(each => each.rect.width > 0 and each.rect.height > 0)
  }

  claim if succeeds {
    result.sections.map(section => section.tier) == rules.tiers_of(marks)
  }

  claim if succeeds { rules.are_laid_out(result.sections, frame, plan) }
  claim if succeeds { rules.keeps_to_sections(result, marks) }
  claim if succeeds { rules.keeps_orders(result.placements, marks, plan) }
  claim if succeeds or fails :no_room { rules.headings_fit(marks, frame, plan) }

  claim if fails :wrong_cell_count(at) { rules.is_first_ragged(marks, at) }
  claim if fails :no_ink(at) { rules.is_first_blank(marks, at) }
  claim (fails :wrong_cell_count(_) or fails :no_ink(_)) == not rules.are_drawable(marks)
  claim if fails :heading_too_wide(tier) { rules.is_first_too_wide(marks, tier, frame, plan) }
  claim if fails :heading_too_wide(_) or fails :no_room { rules.none_is_ruled_out(marks, options) }
  claim if fails :no_room { not rules.fit_with_sections(marks, frame, plan) }
  claim if fails :too_thin(at) { rules.blames_limits_first(marks, at, options) }
  claim if fails :too_thin(at) {
    rules.is_ruled_out(marks[at], options)
      or rules.is_too_thin(fitting.largest_wall(marks, frame, plan, options).placements, at)
  }

  wall = fitting.largest_wall(marks, frame, plan, options)
  if wall.placements.first_where(fitting.has_vanished) is some(thin) { fail :too_thin(thin.mark) }

  wall
}
