// Tries dealt tiers that are listed in different orders, seeing only what a user would.

import logowall { Frame, Mark, arrange }
import ../layout/samples { block }

fn solid(width: Int, height: Int, least_height: Int) -> Mark {
  Mark { grid: block(width, height), least_height }
}

fn orders(marks: [Mark]) -> List<List<Mark>> {
  if marks.is_empty() { return [[]] }

  var all = List<List<Mark>>()
  for at, first in marks {
    for rest in orders(marks[..at] + marks[at + 1..]) { all.push([first] + rest) }
  }

  all
}

test "least heights that fit have room in every order" {
  (short, long) = (solid(2, 1, 100), solid(4, 1, 100))
  all = orders([short, short, long, long, solid(3, 1, 20)])
  expect all.size == 120
  for marks in all {
    expect arrange(marks, Frame { width: 650, height: 290 }) succeeds
  }
}

test "least heights have room though the narrowest marks are listed first" {
  tall = [1, 1, 1, 3, 2].map(width => solid(width, 1, 200))
  low = [8, 6, 4, 8].map(width => solid(width, 1, 30))
  expect arrange(tall + low, Frame { width: 999, height: 599 }) succeeds
}
