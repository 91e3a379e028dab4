// The search's last stage, which makes the wall at one step.

part of fitting

// Where the dealt tiers' rows come from.
type Dealing = afresh(Aim) | keep(List<Row>)

// Returns none if the wall doesn't fit. Unless `may_add_rows` is set, a tier that keeps its order
// has its fewest rows, even if more would be shorter.
fn fit_at(step: Int, dealing: Dealing, job: Job, may_add_rows: Bool = true) -> Fit? {
  proved require can_deal(dealing, job)
  claim if result is some(fit) { is_sound(fit, job) }
  claim if step == 0 and dealing is :afresh(_) and fit_with_sections(job) { result is not none }

  proof column_has_room_for_each(job)
  sized = edges.eased_across(try steps.tiles_at(step, job), job.frame.width)
  prove tiles.are_tiles_of(sized, job.measured, job.options)
  proof if step == 0 and fit_with_sections(job) { bare_tiles_fit(sized, job.measured) }

  if not is_fair(sized) { return none }
  dealt = match dealing {
    :afresh(aim) => try forming.form(sized, job.frame.width, aim, job.plan)
    :keep(earlier) => forming.resized(earlier, sized)
  }

  // A tier that keeps its order never keeps its rows, which might no longer be the most even.
  wrapped = try wrapping.wrapped(dealt, job.frame, job.plan, may_add_rows)
  prove is_stack_of(wrapped, job.measured)
  prove tiles_keep_orders(tiles_in(wrapped), job.plan)
  proof tiers_match(wrapped, job.measured)
  proof is_no_taller_than_a_column(wrapped)

  spec uneased = wrapped
  stack = edges.eased_down(wrapped, job.frame, job.plan)
  proof easing_keeps_stack(stack, uneased, job)
  wall = try placing.place(stack, job.frame, job.plan)
  proof placements_match_tiles(wall.placements, uneased, sized, job.measured)
  proof placements_follow_plan(wall, stack, job.measured, job.plan)
  Fit { step, stack, wall }
}

// Limits may leave only a minority of each tier too small. Otherwise a roomy frame would push every
// mark up to its limit, and a square would be as tall as a wordmark.
fn is_fair(sized: [Tile]) -> Bool {
  claim if sized.all(tile => not tile.size.is_cut) { result }

  if not sized.any(tile => tile.size.is_cut) { return true }

  var lead_by_tier = Map<Int, Int>()
  for tile in sized {
    lead_by_tier.get_or_insert(tile.tier, 0) += if tile.size.is_cut { -1 } else { 1 }
  }

  lead_by_tier.all((_, lead) => lead > 0)
}
