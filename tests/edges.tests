// Tries raised marks that nearly span the frame or their band, seeing only what a user would.

import logowall { Frame, Heading, Mark, Placement, Plan, TierOptions, arrange, arrange_sections }
import ../layout/samples { block }

const square = solid(1, 1)
const column = Frame { width: 400, height: 1_000 }

fn solid(width: Int, height: Int, least_height: Int = 0, units: Int = 0) -> Mark {
  Mark { grid: block(width, height), least_height, clear_space: :units(units) }
}

fn as_listed(wall: [Placement]) -> List<Placement> { wall.sorted_by(placed => placed.mark) }

fn is_raised_to(placed: Placement, width: Int, height: Int) -> Bool {
  placed.is_raised and placed.rect.width == width and placed.rect.height == height
}

test "a raised mark that's nearly as wide as the frame doesn't shrink the others" {
  (least, units) = each((23, 0), (24, 0), (25, 0), (24, 8))
  wall = as_listed(arrange([square, solid(16, 1, least, units)], column))
  expect is_raised_to(wall[1], 16 * least, least) and wall[1].rect.x >= units
  expect wall[0].rect.width >= 90
}

test "a clear space doesn't give way" {
  expect arrange([square, solid(16, 1, 24, units: 9)], column) fails :no_room
}

test "marks that span the frame keep the gap between them" {
  wall = as_listed(arrange([square, solid(16, 1, 25), solid(16, 1, 25)], column))
  expect is_raised_to(wall[1], 400, 25) and is_raised_to(wall[2], 400, 25)
  expect (wall[2].rect.y - wall[1].rect.y).abs() - 25 >= 44
  expect wall[0].rect.width >= 90
}

test "a mark that spans the frame doesn't leave another too thin" {
  marks = [square, solid(16, 1, 25), solid(25, 1)]
  wall = as_listed(arrange(marks, Frame { width: 400, height: 3_000 }))
  expect wall[0].rect.width >= 72 and wall[2].rect.width >= 350
}

test "a raised mark that's as tall as the frame, or reaches its heading, doesn't shrink the others" {
  headed = Plan {
    tiers: Map.of_pairs([(1, TierOptions { heading: Heading { width: 200, height: 30 } })]),
  }

  (height, plan) = each((100, Plan {}), (130, headed))
  frame = Frame { width: 1_000, height }
  wall = as_listed(arrange_sections([solid(1, 1, 100), solid(4, 1)], frame, plan).placements)
  expect is_raised_to(wall[0], 100, 100) and wall[0].rect.y == height - 100
  expect wall[1].rect.width >= 132
}
