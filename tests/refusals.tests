// Tries whether a refusal for want of space is true, seeing only what a user would.

import logowall { Frame, Mark, Placement, arrange }
import ../layout/samples { Doodle, Side, block }
import ./helpers { Tier }

type Extent = Int where 0 <= it <= 40
data Bar { length: Side, is_upright: Bool, tier: Tier }

fn Bar.mark(self) -> Mark {
  Mark { grid: if @is_upright { block(1, @length) } else { block(@length, 1) }, tier: @tier }
}

fn thickness_of(mark: Int, wall: [Placement]) -> Int {
  rect = wall.first_where(placed => placed.mark == mark)?.rect else panic("no mark is missing")
  min(rect.width, rect.height)
}

test "a mark that's called too thin is under one unit thick when it's measured in thousandths" (
  bars: List<Bar>,
  width: Extent,
  height: Extent,
) {
  marks = bars.map(bar => bar.mark())
  _ = arrange(marks, Frame { width: width + 1, height: height + 1 }) catch :too_thin(at) {
    finer = Frame { width: 1_000 * (width + 1), height: 1_000 * (height + 1) }
    expect thickness_of(at, arrange(marks, finer)) < 1_000
    return
  }
}

// Equal clear spaces pack best in a grid, so it's easy to say when there's room for them.
test "equal clear spaces are refused exactly when they can't fit" (
  entries: List<(Doodle, Tier)>,
  space: Side,
  width: Extent,
  height: Extent,
) {
  marks =
    entries.map(((doodle, tier)) => Mark { grid: doodle.grid(), tier, clear_space: :units(space) })
  frame = Frame { width: 5 * width, height: 5 * height }
  columns = frame.width / (2 * space)
  row_count =
    [1, 2, 3].sum(tier => marks.count(mark => mark.tier == tier).ceil_div(max(columns, 1)))
  if marks.is_empty() or (columns > 0 and 2 * space * row_count <= frame.height) {
    _ = arrange(marks, frame) catch :too_thin(_) { return }
  } else {
    expect arrange(marks, frame) fails :no_room
  }
}

test "equal least heights are refused exactly when they can't fit" (
  tiers: List<Tier>,
  least_height: Side,
  width: Extent,
  height: Extent,
) {
  marks = tiers.map(tier => Mark { grid: block(2, 1), tier, least_height })
  frame = Frame { width: 3 * width, height: 2 * height }
  columns = frame.width / (2 * least_height)
  row_count = [1, 2, 3].sum(tier => tiers.count(each => each == tier).ceil_div(max(columns, 1)))
  if marks.is_empty() or (columns > 0 and least_height * row_count <= frame.height) {
    expect arrange(marks, frame).all(placed => placed.rect.height >= least_height)
  } else {
    expect arrange(marks, frame) fails :no_room
  }
}
