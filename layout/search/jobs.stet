// Holds what stays the same while a search tries one scale after another.

import ../../logowall { Frame, Options, Plan }
import ../tiles { Measured }

pub type Job {
  pub readonly measured: List<Measured>,
  pub readonly frame: Frame,
  pub readonly plan: Plan,
  pub readonly options: Options,
}
  // A tile's or a placement's `mark` leads back to what was measured.
  claim every at, each in @measured { each.mark == at }

pub fn Job.new(
  take measured: List<Measured>,
  frame: Frame,
  take plan: Plan,
  options: Options,
) -> Job {
  proved require every at, each in measured { each.mark == at }

  Job { measured, frame, plan, options }
}

pub fn Job.has_ordered_tier(self) -> Bool {
  @measured.any(mark => @plan.for_tier(mark.tier).keeps_order)
}

pub fn Job.has_dealt_tier(self) -> Bool {
  @measured.any(mark => not @plan.for_tier(mark.tier).keeps_order)
}
