// Holds the answers for many random walls, so that none changes by accident. An answer that's
// pinned isn't thereby the best one, which is for the other tests to judge.
//
// A failure names the first walls that changed, such as "raised 17". To see that one's marks and
// its whole answer, run this with and without your change:
//
//     stet run tests/pinned/walls.stet -- raised 17
//
// If you meant to change no answer, mend the code. Otherwise pin the set again, read the diff for
// walls that shrank or are newly refused, and say in the commit why they changed:
//
//     stet run tests/pinned/walls.stet -- raised > tests/pinned/raised.txt

fn expect_pinned(set: WallSet, file: [u8]) {
  text = file.utf8_lossy()
  (pinned, now) = (text.lines().map(line => copy line), answers(set))
  expect pinned.size == now.size

  changed = List.filled_by(now.size, at => at).filter(at => now[at] != pinned[at])
  first = changed.first_items(3)
  expect first.map(at => now[at]) == first.map(at => pinned[at])  // See the top of this file.
}

const plain_answers: [u8] = embed "plain.txt"
const raised_answers: [u8] = embed "raised.txt"
const crowded_answers: [u8] = embed "crowded.txt"

test "a thousand walls with no least heights have their pinned answers" {
  expect_pinned(:plain, plain_answers)
}

test "small walls with least heights have their pinned answers" {
  expect_pinned(:raised, raised_answers)
}

test "walls with dozens of marks and least heights have their pinned answers" {
  expect_pinned(:crowded, crowded_answers)
}
