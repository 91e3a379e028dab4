import random
import ../logowall { TierOptions }
import ./samples { block }

fn by_mark(fit: Fit) -> List<Int> {
  fit.wall.placements.sorted_by(placed => placed.mark).map(placed => Int(placed.rect.height))
}

test "a second look changes a wall only to enlarge its marks, or to save it from refusal" (
  seed: u64,
) {
  var rng = random.new(seed)
  for _ in 0..10 {
    measured = tiles.measure_all(List.filled_by(rng.between(3, 8), _ => Mark {
      grid: block(rng.between(1, 9), rng.between(1, 4)),
      tier: rng.below(2),
      clear_space: if rng.chance(0.5) {
        :units(40 * rng.below(3))
      } else {
        :percent_of_height(u16(100 * rng.below(3)))
      },
    }))

    frame = Frame { width: rng.between(300, 600), height: rng.between(200, 600) }
    plan = Plan {
      tiers: Map.of([0, 1], tier => (tier, TierOptions { keeps_order: rng.chance(0.5) })),
    }

    options = Options { gap_percent: u16(50 * rng.below(2)) }
    job = Job(measured, frame, plan, options)
    first = first_look(job)
    final = choose_rows(job)
    if final == first { continue }

    after = final else panic("a wall was lost")
    expect is_visible(after)
    if first is some(before) {
      expect by_mark(after) != by_mark(before)
      for at, height in by_mark(before) { expect by_mark(after)[at] >= height }
    }
  }
}

test next_ceiling {
  10_000, 1_000, 11     => 10_000
  10_000, 1_000, 12     => 9_182
  10_000, 1_000, 120    => 5_500
  10_000, 1_000, 10_680 => 1_100
}
