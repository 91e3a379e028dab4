// Draws the random walls whose answers are pinned in this folder. walls.tests says how to use it.

import logowall { Frame, Grid, Heading, Mark, Options, Plan, TierOptions, Wall, arrange_sections }
import random

// Each set has its answers in the file of its name. Only a wall with dozens of marks makes the
// search heed several more least heights in one round.
table WallSet | seed: u64 | wall_count: Size | least_marks: Size | most_marks: Size
    | tallest_least: Size {
  plain   | 1 | 1_000 | 1  | 12 | 0
  raised  | 2 | 400   | 2  | 12 | 120
  crowded | 3 | 60    | 24 | 72 | 40
}

data Input { marks: List<Mark>, frame: Frame, plan: Plan, options: Options }

// Any change to what's drawn here, or to the order of the draws, changes every later wall.
fn drawn_inputs(set: WallSet) -> List<Input> {
  var rng = random.new(set.seed)
  List.filled_by(set.wall_count, _ => drawn_input(edit rng, set))
}

fn drawn_input(edit rng: random.Rng, set: WallSet) -> Input {
  // Dozens of marks seldom have room for large clear spaces.
  most_space = rng.between(1, 120 * 12 / set.most_marks)
  var marks = List.filled_by(
    rng.between(set.least_marks, set.most_marks),
    _ => drawn_mark(edit rng, most_space),
  )

  var plan = Plan { spacing: rng.below(20) }, options = Options { gap_percent: u16(rng.below(80)) }
  for tier in 0..rng.below(4) {
    heading = Heading { width: rng.below(200), height: rng.below(40) }
    plan.tiers[tier] = TierOptions { heading, keeps_order: rng.chance(0.5) }
  }

  if rng.chance(0.3) { options.max_width = rng.between(5, 300) }
  if rng.chance(0.3) { options.max_height = rng.between(1, 100) }

  var frame = Frame { width: rng.between(100, 1_200), height: rng.between(100, 800) }
  if set.tallest_least > 0 {
    // Most of these walls would be refused if they weren't given more room.
    frame = Frame { width: frame.width + 300, height: frame.height + 200 }
    options.max_width = options.max_width.map(most => most + 400)
    options.max_height = options.max_height.map(most => most + set.tallest_least)
    for edit mark in marks {
      if rng.chance(0.5) { mark.least_height = rng.between(1, set.tallest_least) }
    }
  }

  Input { marks, frame, plan, options }
}

fn drawn_mark(edit rng: random.Rng, most_space: Int) -> Mark {
  (width, height, amount) = (rng.between(1, 12), rng.between(1, 4), u8(rng.between(30, 255)))
  Mark {
    grid: Grid { width, height, coverage: List.filled(width * height, amount) },
    tier: rng.below(3),
    clear_space: if rng.chance(0.3) {
      :units(rng.below(most_space))
    } else {
      :percent_of_height(u16(rng.below(most_space)))
    },
  }
}

fn Input.arranged(self) -> Wall { arrange_sections(@marks, @frame, @plan, @options) }

// A line for each wall, with enough in words to show which way it has changed.
fn answers(set: WallSet) -> List<Text> {
  inputs = drawn_inputs(set)
  List.filled_by(inputs.size, at => "{set.name} {at}: {answer(inputs[at])}")
}

fn answer(input: Input) -> Text {
  wall = input.arranged() catch problem {
    return match problem {
      :too_thin(at) => "mark {at} too thin"
      :heading_too_wide(tier) => "heading {tier} too wide"
      :no_room => "no room"
      :wrong_cell_count(_) | :no_ink(_) => panic("every grid is sound")
    }
  }

  row_count = wall.placements.chunks_by(placed => placed.row).size
  raised = wall.placements.count(placed => placed.is_raised)
  area = wall.placements.sum(placed => placed.rect.width * placed.rect.height)
  "rows {row_count}, raised {raised}, area {area}, digest {digest(wall)}"
}

// This changes if any mark, band or heading moves, or any flag does.
fn digest(wall: Wall) -> Int {
  var numbers = List<Int>()
  for section in wall.sections {
    numbers.extend([section.tier, section.band.y, section.band.height])
    if section.heading is some(box) { numbers.extend([box.x, box.y, box.width, box.height]) }
  }

  for placed in wall.placements {
    rect = placed.rect
    numbers.extend([placed.mark, placed.row, rect.x, rect.y, rect.width, rect.height])
    numbers.extend([placed.ink_center.x, placed.ink_center.y, placed.clear_space])
    numbers.push(if placed.is_raised { 1 } else { 0 })
    if placed.held_back is some(held) { numbers.extend([Int(held.limit), held.shortfall_percent]) }
  }

  var total = 0
  for number in numbers { total = (1_000_003 * total + number + 1) % 1_000_000_007 }
  total
}

fn show(input: Input) {
  Console.print("{input.frame}\n{input.plan}\n{input.options}")
  for at, mark in input.marks {
    grid = mark.grid
    cells = "{grid.width} x {grid.height} cells of {grid.coverage[0]}"
    needs = "clear space {mark.clear_space}, least height {mark.least_height}"
    Console.print("mark {at}: {cells}, tier {mark.tier}, {needs}")
  }

  wall = input.arranged() catch problem { return Console.print("refused: {problem}") }
  for section in wall.sections { Console.print("{section}") }
  for placed in wall.placements { Console.print("{placed}") }
}

type Usage {}

Usage is Shown {
  fn text(self) -> Text {
    "give a set's name (plain, raised or crowded), and maybe a wall's number"
  }
}

fn main() {
  args = Env.args()
  set = WallSet.from_name(args.first() else fail Usage {}) else fail Usage {}
  if args.get(1) is some(number) {
    inputs = drawn_inputs(set)
    show(inputs.get(number.to_int() else fail Usage {}) else fail Usage {})
  } else {
    for line in answers(set) { Console.print(line) }
  }
}
