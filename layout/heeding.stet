// Decides which least heights the search for a wall takes account of.

part of fitting

// A least height that the finished wall meets anyway must have no say in it, though the search
// passes through smaller scales where its mark would be raised. So the first round heeds none. Each
// later one lowers a ceiling on the scale, and heeds just the marks that are raised there, which
// are still raised on any wall that's left.
fn best_fit(measured: [Measured], frame: Frame, plan: Plan, options: Options) -> Fit? {
  proved require are_in_order(measured)
  claim if result is some(fit) { is_sound(fit, measured, frame, plan, options) }
  claim if fit_in_a_column(measured, frame, plan, options) { result is not none }

  var heeded = without_least_heights(measured), ceiling = last_step
  while heeded != measured {
    invariant heeds_some_of(heeded, measured)

    found = largest_within(ceiling, heeded, frame, plan, options)
    if found is some(fit) and is_tall_enough(fit, measured) {
      proof tall_enough_is_sound(fit, heeded, measured, frame, plan, options)
      return fit
    }

    if ceiling == last_step {
      ceiling = steps.last_possible(measured, frame, plan, options)
    }

    highest = steps.last_raising_another(ceiling, heeded, measured, plan, options)
    ceiling = next_ceiling(highest, min(found?.step else 0, highest), measured.size)
    sized = tiles.at_scale(measured, scale_at(ceiling), plan, options) else break
    heeded = heeding_raised(measured, sized)
  }

  largest_within(ceiling, measured, frame, plan, options)
}

fn is_tall_enough(fit: Fit, measured: [Measured]) -> Bool {
  fit.wall.placements.all(placed => placed.rect.height >= measured[placed.mark].least_height)
}

// The highest ceiling cuts off the fewest walls, but it adds only one mark in each round. So the
// more marks there are, the nearer it drops to the step that the last round reached.
fn next_ceiling(highest: Int, reached: Int, mark_count: Size) -> Int {
  dozens = mark_count / 12
  highest - (highest - reached) / (dozens + 10) * dozens
}

fn heeding_raised(measured: [Measured], sized: [Tile]) -> List<Measured> {
  claim every options: Options {
    if tiles.are_tiles_of(sized, measured, options) { heeds_some_of(result, measured) }
  }

  List.filled_by(measured.size, at => Measured {
    ..measured[at],
    least_height: if sized[at].size.is_raised { measured[at].least_height } else { 0 },
  })
}

// A raised mark can lead to rows that would hold a wall too large for it to be raised. That wall is
// scaled down to the ceiling.
fn largest_within(
  ceiling: Int,
  measured: [Measured],
  frame: Frame,
  plan: Plan,
  options: Options,
) -> Fit? {
  proved require are_in_order(measured)
  claim if result is some(fit) { is_sound(fit, measured, frame, plan, options) }
  claim if fit_in_a_column(measured, frame, plan, options) { result is not none }

  fit = try largest_found(measured, frame, plan, options)
  if fit.step <= ceiling { return fit }

  highest_fit(0, ceiling, :keep(fit.stack), measured, frame, plan, options)
    else fit_at(0, :afresh(:shortest), measured, frame, plan, options)
}

fn without_least_heights(measured: [Measured]) -> List<Measured> {
  claim tiles.are_alike(result, measured) and result.all(mark => mark.least_height == 0)

  measured.map(mark => Measured { ..mark, least_height: 0 })
}
