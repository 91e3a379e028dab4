// Keeps identical artwork in one tier at one size, whatever least heights it came with.

import ../logowall { Grid, Length, Mark }
import ./ink
import ./tiles { Measured }

// Marks are twins if they have this in common.
data Likeness { tier: Int, artwork: Grid }

// Gives each mark the greatest least height among its twins and itself.
pub fn sharing_least_heights(take measured: List<Measured>, marks: [Mark]) -> List<Measured> {
  if marks.all(mark => mark.least_height == 0) { return measured }

  likenesses = List.filled_by(marks.size, at => Likeness {
    tier: marks[at].tier,
    artwork: ink.cropped(marks[at].grid, measured[at].crop),
  })

  var greatest = Map<Likeness, Length>()
  for at, likeness in likenesses {
    greatest[likeness] = max(greatest.get(likeness) else 0, marks[at].least_height)
  }

  List.filled_by(marks.size, at => Measured {
    ..measured[at],
    least_height: greatest[likenesses[at]],
  })
}
