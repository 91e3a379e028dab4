// Joins the claims of the layout's stages into one about the wall.

part of fitting

spec fn is_sound(fit: Fit, job: Job) -> Bool {
  is_stack_of(fit.stack, job.measured)
    and tiles_keep_orders(tiles_in(fit.stack), job.plan)
    and is_wall_of(fit.wall.placements, job.measured, job.frame, job.options)
    and has_sections(fit.wall, job.measured, job.frame, job.plan)
    and keeps_to_plan(fit.wall, job.measured, job.plan)
}

spec fn can_deal(dealing: Dealing, job: Job) -> Bool {
  if dealing is :keep(stack) {
    is_stack_of(stack, job.measured) and tiles_keep_orders(tiles_in(stack), job.plan)
  }
}

// The rows have one tile for each mark, in its own tier.
spec fn is_stack_of(stack: [Row], measured: [Measured]) -> Bool {
  all = tiles_in(stack)
  is_ranked(stack)
    and all.size == measured.size
    and (every at in 0..measured.size {
      any tile in all { tile.mark == at }
    })
    and every tile in all { measured.get(tile.mark)?.tier == tile.tier }
}

// The rules, in terms of the measured marks.
spec fn is_wall_of(
  wall: [Placement],
  measured: [Measured],
  frame: Frame,
  options: Options,
) -> Bool {
  wall.size == measured.size
    and rules.is_in_rows(wall)
    and rules.keeps_limits(wall, options)
    and (every at in 0..measured.size {
      any placed in wall { placed.mark == at }
    })
    and (every placed in wall {
      measured.get(placed.mark) is some(mark)
        and suits(placed, mark, options)
        and rules.is_inside(placed, frame)
    })
    and every a in wall {
      every b in wall { are_consistent(a, b, measured) }
    }
}

spec fn suits(placed: Placement, mark: Measured, options: Options) -> Bool {
  rect = placed.rect
  placed.crop == mark.crop
    and rules.is_in_proportion(rect.width, rect.height, mark.shape.width, mark.shape.height)
    and (if sizing.allows(mark.shape, mark.least_height, options) {
      sizing.is_raised_right(
        rect.width, rect.height, placed.is_raised, mark.shape, mark.least_height,
      )
    })
    and (if mark.least_height == 0 { not placed.is_raised })
    and rules.is_enough(placed.clear_space, mark.clear_space, rect.height)
    and rules.is_true_flag(
      placed.held_back?.limit,
      min(rect.width, rect.height),
      mark.shape.width,
      mark.shape.height,
      options,
    )
    and tiles.is_center_of(
      placed.ink_center.x - rect.x,
      placed.ink_center.y - rect.y,
      rect.width,
      rect.height,
      mark.shape,
    )
}

spec fn are_consistent(a: Placement, b: Placement, measured: [Measured]) -> Bool {
  first = measured.get(a.mark) else return false
  second = measured.get(b.mark) else return false
  are_twins = first.tier == second.tier
    and identical(first.shape, second.shape)
    and first.least_height == second.least_height
  (if first.tier < second.tier { a.row < b.row })
    and (if are_twins {
      a.rect.width == b.rect.width and a.rect.height == b.rect.height
    })
}

proof fn easing_keeps_stack(after: [Row], before: [Row], job: Job) {
  require edges.has_rows_of(after, before)
  require is_stack_of(before, job.measured), tiles_keep_orders(tiles_in(before), job.plan)
  claim is_stack_of(after, job.measured) and tiles_keep_orders(tiles_in(after), job.plan)
  claim tiers_in(after) == tiers_in(before)
  claim edges.is_easing_of(tiles_in(after), tiles_in(before))

  edges.tiles_are_eased(after, before)
}

// However the rows shuffled the tiles, a placement's `mark` leads back to its own.
proof fn placements_match_tiles(
  wall: [Placement],
  stack: [Row],
  sized: [Tile],
  measured: [Measured],
) {
  require is_stack_of(stack, measured), placing.shows_rows(wall, stack)
  require sized.size == measured.size
  require every tile in tiles_in(stack) { sized.get(tile.mark) == tile }
  claim wall.size == sized.size
  claim every at in 0..sized.size {
    any placed in wall { placed.mark == at }
  }

  claim every placed in wall {
    sized.get(placed.mark) is some(tile)
      and placing.shows(placed, tile)
      and stack.get(placed.row)?.tier == tile.tier
  }
}

proof fn shortfalls_keep_rules(
  before: [Placement],
  after: [Placement],
  measured: [Measured],
  frame: Frame,
  options: Options,
) {
  require is_wall_of(before, measured, frame, options), shortfalls.is_same_wall(before, after)
  claim is_wall_of(after, measured, frame, options)
}

// The jobs differ only in their least heights.
spec fn heeds_some_of(heeded: Job, job: Job) -> Bool {
  heeded.frame == job.frame
    and identical(heeded.plan, job.plan)
    and heeded.options == job.options
    and has_some_least_heights(heeded.measured, job.measured)
}

// Each mark has its least height or none, and twins are treated alike.
spec fn has_some_least_heights(heeded: [Measured], measured: [Measured]) -> Bool {
  tiles.are_alike(heeded, measured) and every i, a in measured {
    (heeded[i].least_height == 0 or heeded[i].least_height == a.least_height)
      and every j, b in measured {
        if a.tier == b.tier and identical(a.shape, b.shape) and a.least_height == b.least_height {
          heeded[i].least_height == heeded[j].least_height
        }
      }
  }
}

proof fn tall_enough_is_sound(fit: Fit, heeded: Job, job: Job) {
  require heeds_some_of(heeded, job), is_sound(fit, heeded)
  require every placed in fit.wall.placements {
    job.measured.get(placed.mark) is some(mark) and placed.rect.height >= mark.least_height
  }

  claim is_sound(fit, job)

  prove heeded.measured.map(mark => mark.tier) == job.measured.map(mark => mark.tier)
}

spec fn are_allowed(measured: [Measured], options: Options) -> Bool {
  every mark in measured { sizing.allows(mark.shape, mark.least_height, options) }
}

// A shared least height is one that the limits allow to a twin, which has the same shape.
proof fn twins_are_allowed(
  marks: [Mark],
  measured: [Measured],
  matched: [Measured],
  options: Options,
) {
  require tiles.are_measures_of(measured, marks), twins.is_shared(matched, measured, marks)
  require are_allowed(measured, options)
  claim are_allowed(matched, options)
}

proof fn marks_keep_rules(
  wall: [Placement],
  marks: [Mark],
  measured: [Measured],
  matched: [Measured],
  frame: Frame,
  options: Options,
) {
  require tiles.are_measures_of(measured, marks), twins.is_shared(matched, measured, marks)
  require are_allowed(matched, options), is_wall_of(wall, matched, frame, options)
  claim rules.all_hold(wall, marks, frame, options)
}

// This is `rules.fit_with_sections`, for marks that have been measured and that the limits allow.
spec fn fit_with_sections(job: Job) -> Bool {
  reserved = rules.reserved_height(tiers_of(job.measured), job.plan)
  are_allowed(job.measured, job.options)
    and (every mark in job.measured { tiles.least_extent(mark).width <= job.frame.width })
    and job.measured.sum(mark => tiles.least_extent(mark).height) + reserved <= job.frame.height
}

proof fn columns_match(marks: [Mark], measured: [Measured], matched: [Measured]) {
  require tiles.are_measures_of(measured, marks), twins.is_shared(matched, measured, marks)
  claim matched.map(mark => mark.tier) == marks.map(mark => mark.tier)
  claim every at, mark in marks {
    tiles.least_extent(matched[at]) == rules.extent_among(mark, marks)
  }

  claim matched.sum(mark => tiles.least_extent(mark).height)
    == marks.sum(mark => rules.extent_among(mark, marks).height)
}

proof fn column_has_room_for_each(job: Job) {
  claim if fit_with_sections(job) {
    job.measured.all(mark => tiles.can_be_bare(mark, job.options))
  }

  prove rules.reserved_height(tiers_of(job.measured), job.plan) >= 0
}

proof fn bare_tiles_fit(sized: [Tile], measured: [Measured]) {
  require sized.size == measured.size, every i, mark in measured { tiles.is_bare(sized[i], mark) }
  claim sized.sum(tile => tile.outer_height())
    == measured.sum(mark => tiles.least_extent(mark).height)
}

spec fn tiers_of(measured: [Measured]) -> [Int] {
  measured.map(mark => mark.tier).sorted().deduped()
}

proof fn tiers_match(stack: [Row], measured: [Measured]) {
  require is_stack_of(stack, measured)
  claim tiers_in(stack) == tiers_of(measured)

  of_rows = stack.map(row => row.tier)
  of_marks = measured.map(mark => mark.tier)
  prove every row in stack { of_marks.has(row.tier) } by { prove tiles_in(stack).has(row.tiles[0]) }

  prove every mark in measured { of_rows.has(mark.tier) }
  same_members_sorted(tiers_in(stack), tiers_of(measured), (a, b) => a < b)
}

spec fn has_sections(wall: Wall, measured: [Measured], frame: Frame, plan: Plan) -> Bool {
  wall.sections.map(section => section.tier) == tiers_of(measured)
    and rules.are_laid_out(wall.sections, frame, plan)
}

// Each mark is in its tier's section, and in order if that was asked for.
spec fn keeps_to_plan(wall: Wall, measured: [Measured], plan: Plan) -> Bool {
  every j, placed in wall.placements {
    measured.get(placed.mark) is some(mark)
      and (every section in wall.sections {
        if section.tier == mark.tier { rules.is_in_section(placed, section) }
      })
      and every i in 0..j {
        earlier = wall.placements[i].mark
        if measured.get(earlier)?.tier == mark.tier and rules.is_ordered(mark.tier, plan) {
          earlier < placed.mark
        }
      }
  }
}

proof fn placements_follow_plan(wall: Wall, stack: [Row], measured: [Measured], plan: Plan) {
  require is_stack_of(stack, measured), tiles_keep_orders(tiles_in(stack), plan)
  require placing.shows_rows(wall.placements, stack)
  require placing.are_in_sections(wall.placements, wall.sections, stack)
  claim keeps_to_plan(wall, measured, plan)
}

proof fn shortfalls_keep_plan(
  before: Wall,
  placements: List<Placement>,
  marks: [Mark],
  measured: [Measured],
  matched: [Measured],
  frame: Frame,
  plan: Plan,
) {
  require tiles.are_measures_of(measured, marks), twins.is_shared(matched, measured, marks)
  require has_sections(before, matched, frame, plan), keeps_to_plan(before, matched, plan)
  require shortfalls.is_same_wall(before.placements, placements)
  claim rules.follows_plan(Wall { ..before, placements }, marks, frame, plan)

  columns_match(marks, measured, matched)
}
