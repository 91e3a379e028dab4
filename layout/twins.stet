// Keeps identical artwork in one tier at one size, whatever least heights it came with.

import ../logowall { Grid, Length, Mark }
import ./ink
import ./rules
import ./tiles { Measured }

// Marks are twins if they have this in common.
data Likeness { tier: Int, artwork: Grid }

// Gives each mark the greatest least height among its twins and itself.
pub fn sharing_least_heights(take measured: List<Measured>, marks: [Mark]) -> List<Measured> {
  proved require tiles.are_measures_of(measured, marks)
  claim is_shared(result, old measured, marks)

  if marks.all(mark => mark.least_height == 0) { return measured }

  likenesses = List.filled_by(marks.size, at => Likeness {
    tier: marks[at].tier,
    artwork: ink.cropped(marks[at].grid, measured[at].crop),
  })

  prove every i, a in marks {
    every j, b in marks { (likenesses[i] == likenesses[j]) == rules.are_twins(a, b) }
  }

  var greatest = Map<Likeness, Length>()
  for at, likeness in likenesses {
    invariant every i, mark in marks {
      (greatest.get(likenesses[i]) else 0) == rules.shared_least_height(mark, marks[..at])
    }

    greatest[likeness] = max(greatest.get(likeness) else 0, marks[at].least_height)
  }

  List.filled_by(marks.size, at => Measured {
    ..measured[at],
    least_height: greatest[likenesses[at]],
  })
}

pub spec fn is_shared(matched: [Measured], measured: [Measured], marks: [Mark]) -> Bool {
  matched.size == marks.size and tiles.are_alike(matched, measured) and every at, mark in marks {
    matched[at].least_height == rules.shared_least_height(mark, marks)
  }
}
