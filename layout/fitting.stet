// Checks the marks, and searches for the scale at which their wall fills its frame.
//
// A scale is counted in whole steps. The search has four stages, each of which calls the next:
//
// 1. `heed_least_heights` runs the rest in rounds, and heeds more of the least heights in each.
// 2. `choose_rows` grows a wall with each kind of row that's worth trying, and keeps one of them.
// 3. `grow` finds the largest step for one kind of row.
// 4. `fit_at` sizes the marks at one step, forms their rows and places them, if they fit.

part search/heeding, search/choosing, search/crowding, search/growing, search/trying, proofs/fitting

import ../logowall { Frame, Length, Mark, Options, Placement, Plan, SectionProblem, Wall }
import ./edges
import ./forming { Aim }
import ./ordered/wrapping
import ./placing
import ./row_terms { tiles_keep_orders, is_no_taller_than_a_column, is_ranked, tiers_in, tiles_in }
import ./rows { Row }
import ./rules
import ./shortfalls
import ./sizing
import ./search/jobs { Job }
import ./search/steps { last_step }
import ./tiles { Measured, Tile }
import ./twins

// A wall that fits the frame, with the step and the rows that it was made from.
data Fit { step: Int, stack: List<Row>, wall: Wall }

// All the marks grow together, so that they stay equally prominent. In a tight frame, some may be
// left with a side of 0.
pub fn largest_wall(marks: [Mark], frame: Frame, plan: Plan, options: Options) -> Wall {
  claim if succeeds { rules.all_hold(result.placements, marks, frame, options) }
  claim if succeeds { rules.follows_plan(result, marks, frame, plan) }
  claim if succeeds or fails :no_room { rules.headings_fit(marks, frame, plan) }
  claim if succeeds or fails :heading_too_wide(_) or fails :no_room {
    rules.none_is_ruled_out(marks, options)
  }

  claim if fails :wrong_cell_count(at) { rules.is_first_ragged(marks, at) }
  claim if fails :no_ink(at) { rules.is_first_blank(marks, at) }
  claim (fails :wrong_cell_count(_) or fails :no_ink(_)) == not rules.are_drawable(marks)
  claim if fails :heading_too_wide(tier) { rules.is_first_too_wide(marks, tier, frame, plan) }
  claim if fails :no_room { not rules.fit_with_sections(marks, frame, plan) }
  claim if fails :too_thin(at) {
    marks.get(at) is some(mark)
      and rules.is_ruled_out(mark, options)
      and rules.none_is_ruled_out(marks[..at], options)
  }

  measured = tiles.measure_all(marks)

  // Such a mark can keep the wall so small that others are too thin, through no fault of theirs.
  if measured.find_where(each => sizing.is_ruled_out(each.shape, each.least_height, options))
      is some(at) {
    fail SectionProblem.too_thin(at)
  }

  if measured.map(mark => mark.tier).filter(tier => has_wide_heading(tier, frame, plan)).min()
      is some(tier) {
    fail SectionProblem.heading_too_wide(tier)
  }

  matched = twins.sharing_least_heights(measured, marks)
  proof twins_are_allowed(marks, measured, matched, options)
  proof columns_match(marks, measured, matched)
  job = Job(matched, frame, plan, options)
  best = heed_least_heights(job) else fail SectionProblem.no_room
  placements = shortfalls.filled_in(best.wall.placements, best.stack, measured, options)
  proof shortfalls_keep_rules(best.wall.placements, placements, job.measured, frame, options)
  proof marks_keep_rules(placements, marks, measured, job.measured, frame, options)
  proof shortfalls_keep_plan(best.wall, placements, marks, measured, job.measured, frame, plan)
  Wall { ..best.wall, placements }
}

fn has_wide_heading(tier: Int, frame: Frame, plan: Plan) -> Bool {
  plan.for_tier(tier).heading is some(heading) and heading.width > frame.width
}

fn is_visible(fit: Fit) -> Bool { not fit.wall.placements.any(has_vanished) }

pub fn has_vanished(placed: Placement) -> Bool { placed.rect.width == 0 or placed.rect.height == 0 }
