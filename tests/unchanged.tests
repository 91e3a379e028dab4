// Pins the walls that have no least heights to what they were before marks could have them.

import logowall { Frame, Heading, Mark, Options, Plan, TierOptions, arrange_sections }
import random
import ../layout/samples { block }

// Every number in a random wall, or in its refusal.
fn drawn_answer(edit rng: random.Rng) -> List<Int> {
  most_space = rng.between(1, 120)
  marks = List.filled_by(rng.between(1, 12), _ => Mark {
    grid: block(rng.between(1, 12), rng.between(1, 4), u8(rng.between(30, 255))),
    tier: rng.below(3),
    clear_space: if rng.chance(0.3) {
      :units(rng.below(most_space))
    } else {
      :percent_of_height(u16(rng.below(most_space)))
    },
  })

  var plan = Plan { spacing: rng.below(20) }, options = Options { gap_percent: u16(rng.below(80)) }
  for tier in 0..rng.below(4) {
    heading = Heading { width: rng.below(200), height: rng.below(40) }
    plan.tiers[tier] = TierOptions { heading, keeps_order: rng.chance(0.5) }
  }

  if rng.chance(0.3) { options.max_width = rng.between(5, 300) }
  if rng.chance(0.3) { options.max_height = rng.between(1, 100) }

  frame = Frame { width: rng.between(100, 1_200), height: rng.between(100, 800) }
  wall = arrange_sections(marks, frame, plan, options) catch problem {
    return match problem {
      :too_thin(at) => [-1, at]
      :heading_too_wide(tier) => [-2, tier]
      :no_room => [-3]
      :wrong_cell_count(_) | :no_ink(_) => panic("every grid is sound")
    }
  }

  var numbers = List<Int>()
  for section in wall.sections { numbers.extend([section.band.y, section.band.height]) }
  for placed in wall.placements {
    rect = placed.rect
    numbers.extend([placed.mark, placed.row, rect.x, rect.y, rect.width, rect.height])
    numbers.extend([placed.clear_space, placed.held_back?.shortfall_percent else -1])
  }

  numbers
}

test "a thousand walls with no least heights are as they were" {
  var rng = random.new(1), checksum = 0
  for _ in 0..1_000 {
    for number in drawn_answer(edit rng) { checksum = (31 * checksum + number) % 1_000_000_007 }
  }

  expect checksum == 381_121_847
}
