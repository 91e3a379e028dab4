// Prints a sponsor wall of three titled tiers as an SVG picture, and logs the marks that were held
// back.

import logowall { Frame, Grid, Heading, Mark, Options, Placement, Plan, Section, TierOptions }
import markup
import ./artwork { emblem, wordmark }

data Sponsor { name: Text, color: Text, mark: Mark }

fn sponsor(name: Str, tier: Int, color: Str, take grid: Grid) -> Sponsor {
  Sponsor { name, color, mark: Mark { grid, tier, clear_space: :percent_of_height(20) } }
}

const titles: List<Text> = ["Gold", "Silver", "Bronze"]

fn main() {
  sponsors = [
    sponsor("Block", 1, "#1d3557", emblem(:square)),
    sponsor("Heron", 1, "#9d2933", wordmark("HERON")),
    sponsor("Orbit", 1, "#1b6b5a", emblem(:ring)),
    sponsor("Lantern", 2, "#a35a00", wordmark("LANTERN")),
    sponsor("Solar", 2, "#1d3557", wordmark("SOLAR")),
    sponsor("Summit", 2, "#5b3a8c", emblem(:peak)),
    sponsor("Funnel", 2, "#1b6b5a", emblem(:funnel)),
    sponsor("Northshore", 3, "#1b6b5a", wordmark("NORTHSHORE")),
    sponsor("Trellis", 3, "#5b3a8c", wordmark("TRELLIS")),
    sponsor("Interstellar", 3, "#1d3557", wordmark("INTERSTELLAR")),
    sponsor("Otter", 3, "#a35a00", wordmark("OTTER")),
    sponsor("Stonehollis", 3, "#9d2933", wordmark("STONEHOLLIS")),
    sponsor("Dot", 3, "#9d2933", emblem(:disc)),
    sponsor("Rally", 3, "#1d3557", emblem(:checkers)),
    sponsor("Halo", 3, "#a35a00", emblem(:ring)),
    sponsor("Ridge", 3, "#1b6b5a", emblem(:peak)),
  ].sorted_by(each => each.name)

  // The bronze sponsors were promised alphabetical order, and a size of their own.
  heading = Heading { width: 200, height: 44 }
  tiers = Map.of_pairs([
    (1, TierOptions { heading }),
    (2, TierOptions { heading }),
    (3, TierOptions { heading, size_percent: 60, keeps_order: true }),
  ])

  frame = Frame { width: 1200, height: 800 }
  marks = sponsors.map(each => each.mark)
  plan = Plan { tiers, spacing: 16 }
  wall = logowall.arrange_sections(marks, frame, plan, Options { max_height: 160 })
  panels = wall.sections.map(panel)

  var logos = List<Html>()
  for placed in wall.placements {
    owner = sponsors[placed.mark]
    logos.push(logo(owner, placed))
    if placed.held_back is some(held) {
      Log.line("{owner.name} is held back {held.shortfall_percent}% by {held.limit}")
    }
  }

  picture: Html = """
    <svg xmlns="http://www.w3.org/2000/svg" width="{frame.width}" height="{frame.height}">{panels}{logos}</svg>
    """
  Console.print(picture.text())
}

// The package only keeps a heading's box free, so the words are drawn here.
fn panel(section: Section) -> Html {
  band = section.band
  box = section.heading else panic("every tier has a heading")
  """
    <rect x="{band.x}" y="{band.y}" width="{band.width}" height="{band.height}" fill="#f4f1ea"/>
    <text x="{box.x + box.width / 2}" y="{box.y + box.height - 8}" text-anchor="middle"
      font-family="sans-serif" font-size="26" fill="#444444">{titles[section.tier - 1]}</text>
    """
}

// The viewBox scales the cropped part of the artwork to fill its rectangle.
fn logo(owner: Sponsor, placed: Placement) -> Html {
  rect = placed.rect
  crop = placed.crop
  """
    <svg x="{rect.x}" y="{rect.y}" width="{rect.width}" height="{rect.height}"
      viewBox="{crop.x} {crop.y} {crop.width} {crop.height}">
      <path fill="{owner.color}" d="{outline(owner.mark.grid)}"/>
    </svg>
    """
}

fn outline(grid: Grid) -> Text {
  var path = ""
  for at, coverage in grid.coverage {
    if coverage > 0 { path.add("M{at % grid.width} {at / grid.width}h1v1h-1z") }
  }

  path
}
