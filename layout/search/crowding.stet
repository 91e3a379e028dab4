// Decides whether clear spaces and raised marks crowd a wall enough for its rows to be packed.
//
// Packing is tried twice, because packed rows can fit at one step and not at a lower one, and each
// try finds walls that the other misses. Growing them from step 0 can end short of the bar, though
// they'd fit there. Starting at the bar fails if they don't fit at just that step, though they
// would at a higher one. tests/packing.tests has a wall of each kind.

part of fitting

// Balance is given up only to save a wall from being refused, or to make it half as large again.
fn packing_bar(balanced: Fit) -> Int { (3 * balanced.step).ceil_div(2) }

// The first try. Least heights and clear spaces in units don't shrink with a wall, so balanced rows
// can use up the frame on them alone, even at step 0.
fn packed_from_zero(take balanced: Fit?, job: Job) -> Fit? {
  proved require if balanced is some(fit) { is_sound(fit, job) }
  claim if result is some(fit) { is_sound(fit, job) }
  claim if old balanced is not none { result is not none }

  if not job.measured.any(has_fixed_needs) { return balanced }

  packed = grow_from_zero(:packed, job) else return balanced
  if balanced is some(fit) and not is_worth_packing(fit, packed) { balanced } else { packed }
}

fn has_fixed_needs(mark: Measured) -> Bool {
  mark.least_height > 0 or (mark.clear_space is :units(units) and units > 0)
}

fn is_worth_packing(balanced: Fit, packed: Fit) -> Bool {
  if is_visible(balanced) {
    packed.step >= packing_bar(balanced)
  } else {
    packed.step > balanced.step
  }
}

// The second try. It's the only one for a wall that's crowded by clear spaces in percent alone.
fn packed_from_the_bar(take best: Fit?, job: Job) -> Fit? {
  proved require if best is some(fit) { is_sound(fit, job) }
  claim if result is some(fit) { is_sound(fit, job) }
  claim if old best is not none { result is not none }

  if not job.has_dealt_tier() or not may_be_crowded(best, job) { return best }
  second_look(best, :packed, job)
}

// A wall that's packed can shrink in a larger frame. Below this percent, clear spaces seldom crowd
// out any marks, and packing by them would mostly gain by putting tall marks together. So there it
// has to pay even if the marks were all of one height.
const large_percent = 60

fn may_be_crowded(best: Fit?, job: Job) -> Bool {
  if job.measured.any(has_fixed_needs) or has_percent(large_percent, job.measured) { return true }
  if not has_percent(1, job.measured) { return false }

  step = step_to_beat(best, :packed, job)
  steps.tiles_at(step, job) is some(sized)
    and leveled_height(sized, job.frame.width) is some(height)
    and height <= job.frame.height
}

fn has_percent(least: Int, measured: [Measured]) -> Bool {
  measured.any(mark => mark.clear_space is :percent_of_height(percent) and percent >= least)
}

// The height of rows that are filled largest margin first, if each mark were as tall as the tallest
// in its tier. Returns none if some tile is wider than a row may be.
fn leveled_height(sized: [Tile], width: Length) -> Int? {
  var total = 0
  for _, tier in sized.group_by(tile => tile.tier) {
    tallest = try tier.map(tile => tile.size.height).max()
    var free = -1
    for tile in tier.sorted_by(each => -each.margin) {
      if tile.outer_width() > width { return none }
      if tile.outer_width() > free {
        free = width
        total += tallest + 2 * tile.margin
      }

      free -= tile.outer_width()
    }
  }

  total
}
