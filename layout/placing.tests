import ./samples

const square = samples.tile(20, 20)

fn corners(stack: [List<Tile>], width: Length, height: Length) -> List<(Int, Int)>? {
  wall = try place(stack.map(row => Row { tier: 1, tiles: row }), Frame { width, height }, Plan {})
  wall.placements.map(placement => (placement.rect.x, placement.rect.y))
}

test "rows are centered, with each tile inside its margin" {
  spaced = samples.tile(20, 20, margin: 5)
  expect corners([[square], [spaced, square]], 100, 100) == [(40, 25), (30, 50), (55, 50)]
}

test "a bottom-heavy mark is raised until its center of ink is on the line" {
  expect corners([[square, Tile { ..square, center_y: 16 }]], 40, 26) == [(0, 6), (20, 0)]
}

test "a lopsided mark is centered by its ink, but stays in the frame" {
  lopsided = Tile { ..square, center_x: 4 }
  expect corners([[lopsided]], 100, 20) == [(46, 0)]
  expect corners([[lopsided]], 24, 20) == [(4, 0)]
}

test "rows may fill the frame, but not exceed it" {
  stack: List<List<Tile>> = [[square, square], [square]]
  expect corners(stack, 40, 40) == [(0, 0), (20, 0), (10, 20)]
  expect corners(stack, 39, 40) is none and corners(stack, 40, 39) is none
}

test "spare width widens the gaps, up to double" {
  spaced = samples.tile(20, 20, margin: 5)
  expect corners([[spaced, spaced]], 60, 30) == [(5, 5), (35, 5)]
  expect corners([[spaced, spaced]], 72, 30) == [(9, 5), (43, 5)]
  expect corners([[spaced, spaced]], 1000, 30) == [(470, 5), (510, 5)]
}
