// Searches for the scale at which a wall fills its frame.

part proofs/fitting

import ../logowall { Frame, Mark, Options, Placement, Problem }
import ./placing
import ./rows { Row }
import ./rules
import ./tiles { Measured, Tile }

// This is the precision of an F64.
const halvings = 53

// All the marks grow together, so that they stay equally prominent. In a tight frame, some may be
// left with a side of 0.
pub fn largest_wall(marks: [Mark], frame: Frame, options: Options) -> List<Placement> {
  claim if succeeds { rules.all_hold(result, marks, frame, options) }

  measured = tiles.measure_all(marks)
  var best = wall_at(measured, 0.0, frame, options) else fail Problem.no_room

  // No mark in the frame can outweigh a solid square that's larger than the frame.
  var fits = 0.0, too_large = F64(max(frame.width, frame.height) + 1)
  for _ in 0..halvings {
    invariant rules.all_hold(best, marks, frame, options)

    scale = (fits + too_large) / 2.0
    if wall_at(measured, scale, frame, options) is some(wall) {
      best = wall
      fits = scale
    } else {
      too_large = scale
    }
  }

  best
}

fn wall_at(measured: [Measured], scale: F64, frame: Frame, options: Options) -> List<Placement>? {
  proved require every at, each in measured { each.mark == at }
  claim if result is some(wall) { is_wall_of(wall, measured, frame, options) }

  sized = try tiles.at_scale(measured, scale, options)
  if not is_fair(sized) { return none }
  stack = try rows.form(sized, frame.width)
  placements = try placing.place(stack, frame)
  proof placements_match_tiles(placements, stack, sized)
  placements
}

// Limits may leave only a minority of each tier too small. Otherwise a roomy frame would push every
// mark up to its limit, and a square would be as tall as a wordmark.
fn is_fair(sized: [Tile]) -> Bool {
  var lead_by_tier = Map<Int, Int>()
  for tile in sized {
    lead_by_tier.get_or_insert(tile.tier, 0) += if tile.size.falls_short() { -1 } else { 1 }
  }

  lead_by_tier.all((_, lead) => lead > 0)
}
