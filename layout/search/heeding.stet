// The search's first stage, which decides which least heights the others take account of.

part of fitting

// A least height that the finished wall meets anyway must have no say in it, though the search
// passes through smaller scales where its mark would be raised. So the first round heeds none. Each
// later one lowers a ceiling on the scale, and heeds just the marks that are raised there, which
// are still raised on any wall that's left.
fn heed_least_heights(job: Job) -> Fit? {
  claim if result is some(fit) { is_sound(fit, job) }
  claim if fit_with_sections(job) { result is not none }

  var heeded = heeding_none(job), ceiling = last_step
  while heeded.measured != job.measured {
    // So a round's wall is right for the whole job too, as long as its marks are tall enough.
    invariant heeds_some_of(heeded, job)

    found = run_round(ceiling, heeded)
    if found is some(fit) and is_tall_enough(fit, job.measured) {
      proof tall_enough_is_sound(fit, heeded, job)
      return fit
    }

    if ceiling == last_step { ceiling = steps.last_possible(job) }

    highest = steps.last_raising_another(ceiling, heeded, job)
    ceiling = next_ceiling(highest, min(found?.step else 0, highest), job.measured.size)
    sized = steps.tiles_at(ceiling, job) else break
    heeded = heeding_raised(job, sized)
  }

  run_round(ceiling, job)
}

fn is_tall_enough(fit: Fit, measured: [Measured]) -> Bool {
  fit.wall.placements.all(placed => placed.rect.height >= measured[placed.mark].least_height)
}

// Each round is a whole search. The highest ceiling cuts off the fewest walls, but it may add only
// one mark, and then there's a round for every mark. That's quick enough below a dozen marks. For
// more, the ceiling drops toward the step that the last round reached: halfway for ten dozen, and
// nearly all the way for thousands. Both numbers only trade size for time. Nothing else relies on
// them, but changing either changes a few large walls.
const marks_to_start_dropping = 12
const multiple_to_drop_halfway = 10

fn next_ceiling(highest: Int, reached: Int, mark_count: Size) -> Int {
  multiple = mark_count / marks_to_start_dropping
  highest - (highest - reached) / (multiple + multiple_to_drop_halfway) * multiple
}

fn heeding_none(job: Job) -> Job {
  claim heeds_some_of(result, job)

  measured = job.measured.map(mark => Measured { ..mark, least_height: 0 })
  Job(measured, job.frame, job.plan, job.options)
}

fn heeding_raised(job: Job, sized: [Tile]) -> Job {
  claim if tiles.are_tiles_of(sized, job.measured, job.options) { heeds_some_of(result, job) }

  measured = List.filled_by(job.measured.size, at => Measured {
    ..job.measured[at],
    least_height: if sized[at].size.is_raised { job.measured[at].least_height } else { 0 },
  })

  Job(measured, job.frame, job.plan, job.options)
}

// A raised mark can lead to rows that would hold a wall too large for it to be raised. That wall is
// scaled down to the ceiling.
fn run_round(ceiling: Int, job: Job) -> Fit? {
  claim if result is some(fit) { is_sound(fit, job) }
  claim if fit_with_sections(job) { result is not none }

  fit = try choose_rows(job)
  if fit.step <= ceiling { return fit }

  scan_down(0, ceiling, :keep(fit.stack), job) else fit_at(0, :afresh(:shortest), job)
}
