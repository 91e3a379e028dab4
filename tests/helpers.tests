// Marks, settings and ways to read a wall, for the tests that see only what a user would.

import logowall { Frame, Heading, HeldBack, Mark, Options, Placement, Plan, TierOptions }
import ../layout/samples { block }

pub const square = solid(1, 1)
pub const card = Frame { width: 400, height: 300 }
pub const gapless = Options { gap_percent: 0 }
pub const in_order = Plan { tiers: Map.of_pairs([(1, TierOptions { keeps_order: true })]) }

// The tiers of a generated wall are few, so that marks often share one.
pub type Tier = Int where 1 <= it <= 3

// A solid mark of this many cells, with a clear space of `units`.
pub fn solid(
  width: Int,
  height: Int,
  least_height: Int = 0,
  tier: Int = 1,
  units: Int = 0,
) -> Mark {
  Mark { grid: block(width, height), tier, clear_space: :units(units), least_height }
}

// Solid marks, from each one's width and height.
pub fn blocks(sides: [(Int, Int)], tier: Int = 1) -> List<Mark> {
  sides.map(((width, height)) => solid(width, height, tier: tier))
}

// Solid marks, from each one's width, height and clear space in units.
pub fn spaced(entries: [(Int, Int, Int)]) -> List<Mark> {
  entries.map(((width, height, units)) => solid(width, height, units: units))
}

// Gives each of these tiers a heading of one size.
pub fn headed(tiers: [Int], width: Int, height: Int, spacing: Int = 0) -> Plan {
  heading = Heading { width, height }
  Plan { tiers: Map.of(tiers, tier => (tier, TierOptions { heading })), spacing }
}

// Each row's marks, from left to right.
pub fn rows_of(wall: [Placement]) -> List<List<Int>> {
  wall.chunks_by(placed => placed.row).map(row => row.map(placed => Int(placed.mark)))
}

// Which marks share each row, wherever they are in it.
pub fn row_members(wall: [Placement]) -> List<List<Int>> { rows_of(wall).map(row => row.sorted()) }

// This and the rest go by the order that the marks were given in.
pub fn as_listed(wall: [Placement]) -> List<Placement> { wall.sorted_by(placed => placed.mark) }

pub fn sizes(wall: [Placement]) -> List<(Int, Int)> {
  as_listed(wall).map(placed => (placed.rect.width, placed.rect.height))
}

pub fn sizes_and_raised(wall: [Placement]) -> List<(Int, Int, Bool)> {
  as_listed(wall).map(placed => (placed.rect.width, placed.rect.height, placed.is_raised))
}

pub fn held_back(wall: [Placement]) -> List<HeldBack?> {
  as_listed(wall).map(placed => placed.held_back)
}
