// Tries bands, headings and tiers' sizes, seeing only what a user would.

import logowall { Frame, Mark, Options, Plan, Rect, Wall, arrange_sections }
import ../layout/samples { block }

const square = Mark { grid: block(1, 1) }
const gapless = Options { gap_percent: 0 }

fn squares_in(tiers: [Int]) -> List<Mark> { tiers.map(tier => Mark { ..square, tier }) }

fn rect(width: Int, height: Int, x: Int, y: Int) -> Rect { Rect { x, y, width, height } }
fn rects(wall: Wall) -> List<Rect> { wall.placements.map(placed => placed.rect) }
fn bands(wall: Wall) -> List<Rect> { wall.sections.map(section => section.band) }

test "a band holds all of its tier's rows, and the marks fill what the spaces leave" {
  options = Options { ..gapless, tier_percent: 50 }
  frame = Frame { width: 150, height: 280 }
  wall = arrange_sections(squares_in([7, 3, 3]), frame, Plan { spacing: 30 }, options)
  expect wall.sections.map(section => section.tier) == [3, 7]
  expect bands(wall) == [rect(150, 200, 0, 0), rect(150, 50, 0, 230)]
  expect rects(wall) == [rect(100, 100, 25, 0), rect(100, 100, 25, 100), rect(50, 50, 50, 230)]
}

test "there's no space above the first section or below the last" {
  wall = arrange_sections([square], Frame { width: 90, height: 90 }, Plan { spacing: 500 }, gapless)
  expect rects(wall) == [rect(90, 90, 0, 0)]
}

test "spaces that are taller than the frame leave no room" {
  frame = Frame { width: 90, height: 90 }
  expect arrange_sections(squares_in([1, 2, 3]), frame, Plan { spacing: 46 }) fails :no_room
}
