// Arranges far more marks, and far larger pictures, than a real wall has.

import logowall { Frame, Grid, Mark, Plan, TierOptions, arrange_sections }

fn block(width: Int, height: Int, coverage: u8) -> Grid {
  Grid { width, height, coverage: List.filled(width * height, coverage) }
}

// The rectangles can't cover the whole frame, because of the gaps between them.
fn check_wall(marks: [Mark], frame: Frame, plan: Plan = Plan {}) {
  wall = arrange_sections(marks, frame, plan).placements
  percent =
    100 * wall.sum(each => each.rect.width * each.rect.height) / (frame.width * frame.height)
  Console.print("{wall.size} marks cover {percent}% of the frame")
  if wall.size != marks.size { panic("a mark is missing") }
  if wall.any(each => each.rect.height < marks[each.mark].least_height) {
    panic("a mark is too short")
  }

  if percent < 20 { panic("the frame is mostly empty") }

  ordered = wall.map(each => each.mark).filter(at => plan.for_tier(marks[at].tier).keeps_order)
  if not ordered.is_sorted() { panic("a mark is out of order") }
}

fn check_no_room(marks: [Mark], frame: Frame) {
  _ = arrange_sections(marks, frame, Plan {}) catch :no_room { return }
  panic("the marks can't have fit")
}

fn main() {
  many = List.filled_by(10_000, n => Mark {
    grid: block(5 + n % 37, 4 + n % 11, u8(100 + n % 156)),
    tier: n % 3,
  })

  check_wall(many, Frame { width: 40_000, height: 20_000 })

  spaced = List.filled_by(many.size, n => Mark { ..many[n], clear_space: :units(n % 50) })
  check_wall(spaced, Frame { width: 40_000, height: 20_000 })

  relative = List.filled_by(many.size, n => Mark {
    ..many[n],
    clear_space: :percent_of_height(if n % 50 == 0 { 200 } else { 0 }),
  })

  check_wall(relative, Frame { width: 40_000, height: 20_000 })

  raised = List.filled_by(many.size, n => Mark { ..many[n], least_height: n % 150 })
  check_wall(raised, Frame { width: 40_000, height: 20_000 })

  // These leave every search to fail, including the one through a tier's groupings.
  check_no_room(raised, Frame { width: 40_000, height: 3_600 })

  // A poster has few rows to choose among, and a page that scrolls has thousands.
  one_tier = many.map(mark => Mark { ..mark, tier: 1 })
  in_order = Plan { tiers: Map.of_pairs([(1, TierOptions { keeps_order: true })]) }
  check_wall(one_tier, Frame { width: 40_000, height: 20_000 }, in_order)
  check_wall(one_tier, Frame { width: 1_200, height: 200_000 }, in_order)

  detailed = List.filled_by(6, n => Mark { grid: block(4_096, 4_096 / (n + 1), 255) })
  check_wall(detailed, Frame { width: 1_920, height: 1_080 })
  check_wall(detailed.map(mark => Mark { ..mark, least_height: 150 }), Frame {
    width: 1_920,
    height: 1_080,
  })
}
