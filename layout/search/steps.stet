// Counts a wall's scale in whole steps, and finds the steps that bound a search.

import ../../logowall { Frame }
import ../tiles { Tile }
import ./jobs { Job }

// Steps are as fine as an F64 can tell apart. At the last, a solid square is larger than any frame.
const steps_per_unit = 1 << 23
pub const last_step = 1 << 53

pub fn scale_at(step: Int) -> F64 { F64(step) / F64(steps_per_unit) }

// Returns none if a tile is too large for any frame.
pub fn tiles_at(step: Int, job: Job) -> List<Tile>? {
  claim if result is some(sized) { tiles.are_tiles_of(sized, job.measured, job.options) }
  claim if step == 0 and job.measured.all(mark => tiles.can_be_bare(mark, job.options)) {
    result is some(sized) and every i, mark in job.measured { tiles.is_bare(sized[i], mark) }
  }

  tiles.at_scale(job.measured, scale_at(step), job.plan, job.options)
}

// The first step at which every mark is at least one unit thick.
pub fn first_visible(job: Job) -> Int {
  last_step.partition_point(step => {
    sized = tiles_at(step, job) else return false
    sized.any(tile => tile.size.width == 0 or tile.size.height == 0)
  })
}

// Beyond this step, the marks and their clear spaces can't be in the frame, however they're
// arranged.
pub fn last_possible(job: Job) -> Int {
  first_impossible = last_step.partition_point(step => {
    sized = tiles_at(step, job) else return false
    could_fit(sized, job.frame)
  })

  max(first_impossible - 1, 0)
}

// The last step, up to `ceiling`, at which some mark is raised that has no least height in
// `heeded`.
pub fn last_raising_another(ceiling: Int, heeded: Job, job: Job) -> Int {
  // Every mark that has a least height is raised at step 0.
  ceiling.partition_point(below => {
    sized = tiles_at(below + 1, job) else return false
    sized.any(tile => tile.size.is_raised and heeded.measured[tile.mark].least_height == 0)
  })
}

fn could_fit(sized: [Tile], frame: Frame) -> Bool {
  var free_area = frame.width * frame.height
  for tile in sized {
    // A raised mark's gap may give way.
    margin = if tile.size.is_raised { tile.clear_space } else { tile.margin }
    (width, height) = (tile.size.width + 2 * margin, tile.size.height + 2 * margin)
    if width > frame.width or height > frame.height or width * height > free_area { return false }
    free_area -= width * height
  }

  true
}
