// Looks again for a wall that the first search refused, or left smaller than it need be. That
// search halves a range of scales, so it takes one scale that doesn't fit as the end.

part of fitting

// Takes a second look where the first search may have stopped short.
fn largest_found(measured: [Measured], frame: Frame, plan: Plan, options: Options) -> Fit? {
  proved require are_in_order(measured)
  claim if result is some(fit) { is_sound(fit, measured, frame, plan, options) }
  claim if fit_in_a_column(measured, frame, plan, options) { result is not none }

  var best = balanced_or_packed(measured, frame, plan, options)
  if has_ordered_tier(measured, plan) {
    best = improved(best, :shortest, measured, frame, plan, options)
  }

  if has_dealt_tier(measured, plan) and calls_for_packing(best, measured, frame, plan, options) {
    best = improved(best, :packed, measured, frame, plan, options)
  }

  // The order of the list breaks ties in dealing and packing, and mustn't decide on a refusal.
  if has_dealt_tier(measured, plan) and not (best is some(fit) and is_visible(fit)) {
    best = improved(best, :tightest, measured, frame, plan, options)
  }

  best
}

fn has_ordered_tier(measured: [Measured], plan: Plan) -> Bool {
  measured.any(mark => plan.for_tier(mark.tier).keeps_order)
}

fn has_dealt_tier(measured: [Measured], plan: Plan) -> Bool {
  measured.any(mark => not plan.for_tier(mark.tier).keeps_order)
}

// A wall that's packed can shrink in a larger frame. Below this percent, clear spaces seldom crowd
// out any marks, and packing by them would mostly gain by putting tall marks together. So there it
// has to pay even if the marks were all of one height.
const large_percent = 60

fn calls_for_packing(
  best: Fit?,
  measured: [Measured],
  frame: Frame,
  plan: Plan,
  options: Options,
) -> Bool {
  if measured.any(has_fixed_needs) or has_percent(large_percent, measured) { return true }
  if not has_percent(1, measured) { return false }

  step = step_to_beat(best, :packed, measured, plan, options)
  tiles.at_scale(measured, scale_at(step), plan, options) is some(sized)
    and rows.leveled_height(sized, frame.width) is some(height)
    and height <= frame.height
}

fn has_percent(least: Int, measured: [Measured]) -> Bool {
  measured.any(mark => mark.clear_space is :percent_of_height(percent) and percent >= least)
}

// The least step at which rows with this aim would be an improvement.
fn step_to_beat(best: Fit?, aim: Aim, measured: [Measured], plan: Plan, options: Options) -> Int {
  if best is some(fit) and is_visible(fit) {
    if aim is :shortest { fit.step + 1 } else { step_worth_packing(fit) }
  } else {
    steps.first_visible(measured, plan, options)
  }
}

// Returns `best`, unless this aim gives a wall where that would be refused, or one that's enough
// larger.
fn improved(
  take best: Fit?,
  aim: Aim,
  measured: [Measured],
  frame: Frame,
  plan: Plan,
  options: Options,
) -> Fit? {
  proved require are_in_order(measured)
  proved require if best is some(fit) { is_sound(fit, measured, frame, plan, options) }
  claim if result is some(fit) { is_sound(fit, measured, frame, plan, options) }
  claim if old best is not none { result is not none }

  low = step_to_beat(best, aim, measured, plan, options)

  // Dealt rows that don't fit at one step seldom do at a higher one.
  high = if has_ordered_tier(measured, plan) {
    steps.last_possible(measured, frame, plan, options)
  } else {
    low
  }

  start = highest_fit(low, high, :afresh(aim), measured, frame, plan, options) else return best
  other = filled(start, aim, measured, frame, plan, options)

  // Wider gaps alone aren't worth other rows.
  if best is some(fit) and is_visible(fit) and total_height(other) == total_height(fit) {
    return best
  }

  other
}

fn total_height(fit: Fit) -> Int { fit.wall.placements.sum(placed => placed.rect.height) }

// A large wall gets fewer tries, since each takes longer, and any one split matters less to it.
const most_tries = 128
const most_tiles_to_try = 4_096

// Which split of an ordered tier is most even changes as it grows, so it may fit at one step and
// not at a lower one. This tries evenly spaced steps, from `high` down to `low`.
fn highest_fit(
  low: Int,
  high: Int,
  dealing: Dealing,
  measured: [Measured],
  frame: Frame,
  plan: Plan,
  options: Options,
) -> Fit? {
  proved require can_deal(dealing, measured, plan)
  claim if result is some(fit) { is_sound(fit, measured, frame, plan, options) }

  count = min(high - low, min(most_tries, most_tiles_to_try.ceil_div(measured.size)))
  for at in reverse 0..count + 1 {
    step = low + (high - low) * at / max(count, 1)
    if fit_at(step, dealing, measured, frame, plan, options) is some(fit) { return fit }
  }

  none
}
