// Says how far each mark that's held back falls short of its tier.
//
// This goes by the sizes on the finished wall. The search's scale won't do, since the rest of a
// tier may have been rounded down from it to just the size of the mark that's held back. But a
// raised mark counts at the size that its weight gave it, so that no other falls short on its
// account.

import ../logowall { HeldBack, Length, Options, Percent, Placement }
import ./rows { Row }
import ./sizing
import ./tiles { Measured }

// `stack` has the rows that the wall was placed from.
pub fn filled_in(
  wall: [Placement],
  stack: [Row],
  marks: [Measured],
  options: Options,
) -> List<Placement> {
  claim is_same_wall(wall, result)

  all = stack.flat_map(row => row.tiles)
  weights =
    all.map(tile => weight_at(tile.unraised.width, tile.unraised.height, marks[tile.mark], options))
  medians = median_by_tier(all.map(tile => tile.tier), weights)
  List.filled_by(wall.size, at => {
    placed = wall[at]
    mark = marks[placed.mark]
    drawn = weight_at(placed.rect.width, placed.rect.height, mark, options)
    shortfall_percent = shortfall(drawn, medians[mark.tier])
    Placement {
      ..placed,
      held_back: placed.held_back.map(held => HeldBack { ..held, shortfall_percent }),
    }
  })
}

fn weight_at(width: Length, height: Length, mark: Measured, options: Options) -> F64 {
  sizing.weight_of(F64(width * height), mark.shape, options.ink_percent)
}

// Limits cut only a minority of a tier, so they don't drag its median down.
fn median_by_tier(tiers: [Int], weights: [F64]) -> Map<Int, F64> {
  var by_tier = Map<Int, List<F64>>(), medians = Map<Int, F64>()
  for at, tier in tiers { by_tier.get_or_insert(tier, []).push(weights[at]) }
  for tier, all in by_tier {
    medians[tier] = all.sorted_by(each => each)[(all.size - 1) / 2]
  }

  medians
}

// A float's last digits mustn't be rounded up to a whole percent.
const noise = 1e-9

fn shortfall(weight: F64, median: F64) -> Percent {
  if weight >= median { return 0 }
  (100.0 * (1.0 - weight / median) - noise).ceil().to_int_clamped(0, 100)
}

// Only the shortfalls differ.
pub spec fn is_same_wall(before: [Placement], after: [Placement]) -> Bool {
  after.size == before.size and every at, placed in before {
    after[at] == Placement { ..placed, held_back: after[at].held_back }
      and after[at].held_back?.limit == placed.held_back?.limit
  }
}
