// Searches for the scale at which a wall fills its frame.

part heeding, improving, proofs/fitting

import ../logowall { Frame, Mark, Options, Placement, Plan, SectionProblem, Wall }
import ./edges
import ./placing
import ./rows { Aim, Row }
import ./rules
import ./shortfalls
import ./sizing
import ./search/jobs { Job }
import ./search/steps { last_step, scale_at }
import ./tiles { Measured, Tile }
import ./twins
import ./wrapping

// A wall that fits the frame, with the step and the rows that it was made from.
data Fit { step: Int, stack: List<Row>, wall: Wall }

// All the marks grow together, so that they stay equally prominent. In a tight frame, some may be
// left with a side of 0.
pub fn largest_wall(marks: [Mark], frame: Frame, plan: Plan, options: Options) -> Wall {
  claim if succeeds { rules.all_hold(result.placements, marks, frame, options) }
  claim if succeeds { rules.follows_plan(result, marks, frame, plan) }
  claim if succeeds or fails :no_room { rules.headings_fit(marks, frame, plan) }
  claim if succeeds or fails :heading_too_wide(_) or fails :no_room {
    rules.none_is_ruled_out(marks, options)
  }

  claim if fails :wrong_cell_count(at) { rules.is_first_ragged(marks, at) }
  claim if fails :no_ink(at) { rules.is_first_blank(marks, at) }
  claim (fails :wrong_cell_count(_) or fails :no_ink(_)) == not rules.are_drawable(marks)
  claim if fails :heading_too_wide(tier) { rules.is_first_too_wide(marks, tier, frame, plan) }
  claim if fails :no_room { not rules.fit_with_sections(marks, frame, plan) }
  claim if fails :too_thin(at) {
    marks.get(at) is some(mark)
      and rules.is_ruled_out(mark, options)
      and rules.none_is_ruled_out(marks[..at], options)
  }

  measured = tiles.measure_all(marks)

  // Such a mark can keep the wall so small that others are too thin, through no fault of theirs.
  if measured.find_where(each => sizing.is_ruled_out(each.shape, each.least_height, options))
      is some(at) {
    fail SectionProblem.too_thin(at)
  }

  if measured.map(mark => mark.tier).filter(tier => has_wide_heading(tier, frame, plan)).min()
      is some(tier) {
    fail SectionProblem.heading_too_wide(tier)
  }

  matched = twins.sharing_least_heights(measured, marks)
  proof twins_are_allowed(marks, measured, matched, options)
  proof columns_match(marks, measured, matched)
  job = Job(matched, frame, plan, options)
  best = best_fit(job) else fail SectionProblem.no_room
  unraised = tiles.at_scale(without_least_heights(measured), scale_at(best.step), plan, options)
    else panic("no mark is larger without its least height")
  placements = shortfalls.filled_in(best.wall.placements, unraised, measured, options)
  proof shortfalls_keep_rules(best.wall.placements, placements, job.measured, frame, options)
  proof marks_keep_rules(placements, marks, measured, job.measured, frame, options)
  proof shortfalls_keep_plan(best.wall, placements, marks, measured, job.measured, frame, plan)
  Wall { ..best.wall, placements }
}

fn has_wide_heading(tier: Int, frame: Frame, plan: Plan) -> Bool {
  plan.for_tier(tier).heading is some(heading) and heading.width > frame.width
}

// Least heights and clear spaces in units don't shrink with a wall. So balanced rows can use up the
// frame on them alone, and it's worth trying packed ones.
fn balanced_or_packed(job: Job) -> Fit? {
  claim if result is some(fit) { is_sound(fit, job) }
  claim if fit_in_a_column(job) { result is not none }

  balanced = largest_fit(:shortest, job)
  if not job.measured.any(has_fixed_needs) { return balanced }

  packed = largest_fit(:packed, job) else return balanced
  if balanced is some(fit) and not is_worth_packing(fit, packed) { fit } else { packed }
}

fn has_fixed_needs(mark: Measured) -> Bool {
  mark.least_height > 0 or (mark.clear_space is :units(units) and units > 0)
}

// Balance is given up only to save a wall from being refused, or to make it half as large again.
fn is_worth_packing(balanced: Fit, packed: Fit) -> Bool {
  if is_visible(balanced) {
    packed.step >= step_worth_packing(balanced)
  } else {
    packed.step > balanced.step
  }
}

fn step_worth_packing(balanced: Fit) -> Int { (3 * balanced.step).ceil_div(2) }

fn is_visible(fit: Fit) -> Bool { not fit.wall.placements.any(has_vanished) }

pub fn has_vanished(placed: Placement) -> Bool { placed.rect.width == 0 or placed.rect.height == 0 }

// Grows a wall until it fills the frame. Returns none if it doesn't fit even at the first step.
fn largest_fit(aim: Aim, job: Job) -> Fit? {
  claim if result is some(fit) { is_sound(fit, job) }
  claim if fit_in_a_column(job) { result is not none }

  smallest = try fit_at(0, :afresh(aim), job)
  filled(smallest, aim, job)
}

// Grows a wall from one that fits, with new rows at each step and then with the rows that it has.
fn filled(take start: Fit, aim: Aim, job: Job) -> Fit {
  proved require is_sound(start, job)
  claim is_sound(result, job)

  largest = grown(start, :afresh(aim), job)
  dealt = fit_at(largest.step, :afresh(:fewest), job) else largest

  // With limits, least heights or clear spaces in units, the deal changes with the scale. So the
  // next one may be far too tall, while the rows of this one still have room to grow.
  kept = Dealing.keep(dealt.stack)
  larger = fit_at(dealt.step + 1, kept, job) else return dealt
  grown(larger, kept, job)
}

// Where a wall's rows come from.
type Dealing = afresh(Aim) | keep(List<Row>)

// Finds a step at which the wall fits, and beyond which it doesn't. The range that's halved is the
// same for every frame, so that a larger frame can't be sent to a smaller step by chance.
fn grown(take start: Fit, dealing: Dealing, job: Job) -> Fit {
  proved require can_deal(dealing, job), is_sound(start, job)
  claim is_sound(result, job)

  var best = start, too_large = last_step
  while too_large - best.step > 1 {
    // Whatever path the search takes, it only ever keeps a wall that follows the rules.
    invariant is_sound(best, job)

    step = (best.step + too_large) / 2
    if fit_at(step, dealing, job) is some(fit) { best = fit } else { too_large = step }
  }

  best
}

fn fit_at(step: Int, dealing: Dealing, job: Job) -> Fit? {
  proved require can_deal(dealing, job)
  claim if result is some(fit) { is_sound(fit, job) }
  claim if step == 0 and dealing is :afresh(_) and fit_in_a_column(job) { result is not none }

  proof column_has_room_for_each(job)
  sized = edges.eased_across(try steps.tiles_at(step, job), job.frame.width)
  prove tiles.are_tiles_of(sized, job.measured, job.options)
  proof if step == 0 and fit_in_a_column(job) { bare_tiles_fit(sized, job.measured) }

  if not is_fair(sized) { return none }
  dealt = match dealing {
    :afresh(aim) => try rows.form(sized, job.frame.width, aim, job.plan)
    :keep(earlier) => rows.resized(earlier, sized)
  }

  // A tier that keeps its order never keeps its rows, which might no longer be the most even.
  stack =
    try wrapping.wrapped(dealt, job.frame, job.plan, may_add_rows: dealing is not :afresh(:fewest))
  prove is_stack_of(stack, job.measured)
  prove rows.is_in_order(rows.tiles_in(stack), job.plan)
  proof tiers_match(stack, job.measured)
  proof rows.is_no_taller_than_a_column(stack)
  wall = try edges.place(stack, job.frame, job.plan)
  proof placements_match_tiles(wall.placements, stack, sized, job.measured)
  proof placements_follow_plan(wall, stack, job.measured, job.plan)
  Fit { step, stack, wall }
}

// Limits may leave only a minority of each tier too small. Otherwise a roomy frame would push every
// mark up to its limit, and a square would be as tall as a wordmark.
fn is_fair(sized: [Tile]) -> Bool {
  claim if sized.all(tile => not tile.size.is_cut) { result }

  var lead_by_tier = Map<Int, Int>()
  for tile in sized {
    invariant if sized.all(each => not each.size.is_cut) {
      every _, lead in lead_by_tier { lead > 0 }
    }

    lead_by_tier.get_or_insert(tile.tier, 0) += if tile.size.is_cut { -1 } else { 1 }
  }

  lead_by_tier.all((_, lead) => lead > 0)
}
