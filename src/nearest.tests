import ./models/contact { all_gaps }
import ./samples { load, random_board }

fn rank(gap: Gap?) -> (Int, Bool)? { gap.map(found => (found.length, found.is_through_board)) }

test "a gap on one side wins a tie with one through the board" {
  loaded = load("pad A top 0,0 2\npad B bottom 5,0 2\npad C top 0,5 2")
  expect Copper.of(loaded, [0]).nearest(Copper.of(loaded, [1, 2]), loaded, reach_to_beat(none))
    == Gap { from: 0, to: 2, length: 3_000_000, is_through_board: false }
}

test "the nearest gap is the best of all the pairs" (seed: u32, cut: u8, reach: u8) {
  sample = random_board(seed)
  ids = List.filled_by(sample.shapes.size, id => Size(id))
  if ids.size < 2 { return }

  middle = 1 + Int(cut) % (ids.size - 1)
  ours = Copper.of(sample, ids[..middle])
  theirs = Copper.of(sample, ids[middle..])
  gaps = all_gaps(sample, ids[..middle], ids[middle..])
  expect rank(ours.nearest(theirs, sample, reach)) == gaps.filter(gap => gap.0 <= reach).min()

  // A gap that's exactly at the reach is found, and one that's a step beyond it isn't.
  best = gaps.sorted()[0]
  expect rank(ours.nearest(theirs, sample, best.0)) == best
  expect ours.nearest(theirs, sample, best.0 - 1) is none
  expect rank(ours.nearest_on_one_side(theirs, sample)) == gaps.filter(gap => not gap.1).min()
}
