// Looks again for a wall that the first search refused, or left smaller than it need be. That
// search halves a range of scales, so it takes one scale that doesn't fit as the end.

part of fitting

// Takes a second look where the first search may have stopped short.
fn largest_found(job: Job) -> Fit? {
  claim if result is some(fit) { is_sound(fit, job) }
  claim if fit_in_a_column(job) { result is not none }

  var best = balanced_or_packed(job)
  if job.has_ordered_tier() { best = improved(best, :shortest, job) }

  if job.has_dealt_tier() and calls_for_packing(best, job) { best = improved(best, :packed, job) }

  // The order of the list breaks ties in dealing and packing, and mustn't decide on a refusal.
  if job.has_dealt_tier() and not (best is some(fit) and is_visible(fit)) {
    best = improved(best, :tightest, job)
  }

  best
}

// A wall that's packed can shrink in a larger frame. Below this percent, clear spaces seldom crowd
// out any marks, and packing by them would mostly gain by putting tall marks together. So there it
// has to pay even if the marks were all of one height.
const large_percent = 60

fn calls_for_packing(best: Fit?, job: Job) -> Bool {
  if job.measured.any(has_fixed_needs) or has_percent(large_percent, job.measured) { return true }
  if not has_percent(1, job.measured) { return false }

  step = step_to_beat(best, :packed, job)
  steps.tiles_at(step, job) is some(sized)
    and rows.leveled_height(sized, job.frame.width) is some(height)
    and height <= job.frame.height
}

fn has_percent(least: Int, measured: [Measured]) -> Bool {
  measured.any(mark => mark.clear_space is :percent_of_height(percent) and percent >= least)
}

// The least step at which rows with this aim would be an improvement.
fn step_to_beat(best: Fit?, aim: Aim, job: Job) -> Int {
  if best is some(fit) and is_visible(fit) {
    if aim is :shortest { fit.step + 1 } else { step_worth_packing(fit) }
  } else {
    steps.first_visible(job)
  }
}

// Returns `best`, unless this aim gives a wall where that would be refused, or one that's enough
// larger.
fn improved(take best: Fit?, aim: Aim, job: Job) -> Fit? {
  proved require if best is some(fit) { is_sound(fit, job) }
  claim if result is some(fit) { is_sound(fit, job) }
  claim if old best is not none { result is not none }

  low = step_to_beat(best, aim, job)

  // Dealt rows that don't fit at one step seldom do at a higher one.
  high = if job.has_ordered_tier() { steps.last_possible(job) } else { low }

  start = highest_fit(low, high, :afresh(aim), job) else return best
  other = filled(start, aim, job)

  // Wider gaps alone aren't worth other rows.
  if best is some(fit) and is_visible(fit) and total_height(other) == total_height(fit) {
    return best
  }

  other
}

fn total_height(fit: Fit) -> Int { fit.wall.placements.sum(placed => placed.rect.height) }

// A large wall gets fewer tries, since each takes longer, and any one split matters less to it.
const most_tries = 128
const most_tiles_to_try = 4_096

// Which split of an ordered tier is most even changes as it grows, so it may fit at one step and
// not at a lower one. This tries evenly spaced steps, from `high` down to `low`.
fn highest_fit(low: Int, high: Int, dealing: Dealing, job: Job) -> Fit? {
  proved require can_deal(dealing, job)
  claim if result is some(fit) { is_sound(fit, job) }

  count = min(high - low, min(most_tries, most_tiles_to_try.ceil_div(job.measured.size)))
  for at in reverse 0..count + 1 {
    step = low + (high - low) * at / max(count, 1)
    if fit_at(step, dealing, job) is some(fit) { return fit }
  }

  none
}
