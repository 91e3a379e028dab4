// The search's third stage, which looks for the largest step at which one kind of row fits.

part of fitting

// Grows a wall until it fills the frame. Returns none if it doesn't fit even at the first step.
fn grow_from_zero(aim: Aim, job: Job) -> Fit? {
  claim if result is some(fit) { is_sound(fit, job) }
  claim if fit_with_sections(job) { result is not none }

  smallest = try fit_at(0, :afresh(aim), job)
  grow(smallest, aim, job)
}

// Grows a wall from one that fits, with new rows at each step and then with the rows that it has.
fn grow(take start: Fit, aim: Aim, job: Job) -> Fit {
  proved require is_sound(start, job)
  claim is_sound(result, job)

  largest = bisect_above(start, :afresh(aim), job)

  // Fewer dealt rows mix the marks better, but an ordered tier isn't given more to make room.
  dealt = fit_at(largest.step, :afresh(:fewest), job, may_add_rows: false) else largest

  // With limits, least heights or clear spaces in units, the deal changes with the scale. So the
  // next one may be far too tall, while the rows of this one still have room to grow.
  kept = Dealing.keep(dealt.stack)
  larger = fit_at(dealt.step + 1, kept, job) else return dealt
  bisect_above(larger, kept, job)
}

// Finds a step at which the wall fits, and beyond which it doesn't. The range that's halved is the
// same for every frame, so that a larger frame can't be sent to a smaller step by chance.
fn bisect_above(take start: Fit, dealing: Dealing, job: Job) -> Fit {
  proved require can_deal(dealing, job), is_sound(start, job)
  claim is_sound(result, job)

  var best = start, too_large = last_step
  while too_large - best.step > 1 {
    // Whatever path the search takes, it only ever keeps a wall that follows the rules.
    invariant is_sound(best, job)

    step = (best.step + too_large) / 2
    if fit_at(step, dealing, job) is some(fit) { best = fit } else { too_large = step }
  }

  best
}

// A large wall gets fewer tries, since each takes longer, and any one split matters less to it.
const most_tries = 128
const most_tiles_to_try = 4_096

// Which split of an ordered tier is most even changes as it grows, so it may fit at one step and
// not at a lower one. This tries evenly spaced steps, from `high` down to `low`.
fn scan_down(low: Int, high: Int, dealing: Dealing, job: Job) -> Fit? {
  proved require can_deal(dealing, job)
  claim if result is some(fit) { is_sound(fit, job) }

  count = min(high - low, min(most_tries, most_tiles_to_try.ceil_div(job.measured.size)))
  for at in reverse 0..count + 1 {
    step = low + (high - low) * at / max(count, 1)
    if fit_at(step, dealing, job) is some(fit) { return fit }
  }

  none
}
