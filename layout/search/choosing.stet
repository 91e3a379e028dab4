// The search's second stage, which chooses among balanced, packed and tightest rows.

part of fitting

// The first look halves a range of steps, so it takes one step that doesn't fit as the end. The
// second looks start beyond that, in case it refused a wall or left it smaller than it need be.
fn choose_rows(job: Job) -> Fit? {
  claim if result is some(fit) { is_sound(fit, job) }
  claim if fit_with_sections(job) { result is not none }

  var best = first_look(job)
  if job.has_ordered_tier() { best = second_look(best, :shortest, job) }
  best = packed_from_the_bar(best, job)

  // The order of the list breaks ties in dealing and packing, and mustn't decide on a refusal.
  if job.has_dealt_tier() and not (best is some(fit) and is_visible(fit)) {
    best = second_look(best, :tightest, job)
  }

  best
}

fn first_look(job: Job) -> Fit? {
  claim if result is some(fit) { is_sound(fit, job) }
  claim if fit_with_sections(job) { result is not none }

  packed_from_zero(grow_from_zero(:shortest, job), job)
}

// The least step at which rows with this aim would be an improvement.
fn step_to_beat(best: Fit?, aim: Aim, job: Job) -> Int {
  if best is some(fit) and is_visible(fit) {
    if aim is :shortest { fit.step + 1 } else { packing_bar(fit) }
  } else {
    steps.first_visible(job)
  }
}

// Returns `best`, unless this aim gives a wall where that would be refused, or one that's enough
// larger.
fn second_look(take best: Fit?, aim: Aim, job: Job) -> Fit? {
  proved require if best is some(fit) { is_sound(fit, job) }
  claim if result is some(fit) { is_sound(fit, job) }
  claim if old best is not none { result is not none }

  low = step_to_beat(best, aim, job)

  // Dealt rows that don't fit at one step seldom do at a higher one.
  high = if job.has_ordered_tier() { steps.last_possible(job) } else { low }

  start = scan_down(low, high, :afresh(aim), job) else return best
  other = grow(start, aim, job)

  // Wider gaps alone aren't worth other rows.
  if best is some(fit)
      and is_visible(fit)
      and summed_mark_heights(other) == summed_mark_heights(fit) {
    return best
  }

  other
}

fn summed_mark_heights(fit: Fit) -> Int { fit.wall.placements.sum(placed => placed.rect.height) }
