// Tries dealt tiers that are listed in different orders, seeing only what a user would.

import logowall { Frame, Mark, Options, arrange }
import random
import ./helpers { solid }

fn orders(marks: [Mark]) -> List<List<Mark>> {
  if marks.is_empty() { return [[]] }

  var all = List<List<Mark>>()
  for at, first in marks {
    for rest in orders(marks[..at] + marks[at + 1..]) { all.push([first] + rest) }
  }

  all
}

test "least heights that fit have room in every order" {
  (short, long) = (solid(2, 1, 100), solid(4, 1, 100))
  all = orders([short, short, long, long, solid(3, 1, 20)])
  expect all.size == 120
  for marks in all {
    expect arrange(marks, Frame { width: 650, height: 290 }) succeeds
  }
}

test "least heights have room though the narrowest marks are listed first" {
  tall = [1, 1, 1, 3, 2].map(width => solid(width, 1, 200))
  low = [8, 6, 4, 8].map(width => solid(width, 1, 30))
  expect arrange(tall + low, Frame { width: 999, height: 599 }) succeeds
}

fn has_wall(marks: [Mark], frame: Frame, options: Options) -> Bool {
  _ = arrange(marks, frame, options) catch :no_room | :too_thin(_) { return false }
  true
}

// Marks of only two heights make the ties that an order breaks.
fn marks_of_two_heights(edit rng: random.Rng) -> List<Mark> {
  List.filled_by(rng.between(4, 9), _ => {
    mark = solid(rng.between(1, 6), 1, 0)
    if rng.chance(0.2) {
      Mark { ..mark, clear_space: :units(25 * rng.below(3)) }
    } else {
      Mark { ..mark, least_height: if mark.grid.width == 3 { 20 } else { 50 } }
    }
  })
}

test "the order of a dealt tier never decides whether there's a wall" (seed: u64) {
  var rng = random.new(seed)
  var marks = marks_of_two_heights(edit rng)
  width = rng.between(400, 600)
  options = Options { gap_percent: u16(50 * rng.below(2)) }

  // The order matters most where the frame only just has room.
  least = 2_000.partition_point(height => not has_wall(marks, Frame { width, height }, options))
  for _ in 0..5 {
    rng.shuffle(edit marks)
    expect has_wall(marks, Frame { width, height: least }, options)
    expect not has_wall(marks, Frame { width, height: least - 1 }, options)
  }
}
