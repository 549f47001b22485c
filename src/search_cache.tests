import random
import ./samples { random_board }

test "a search that's kept gives the same gap as a new one, whatever came before" (seed: u32) {
  sample = random_board(seed)
  if sample.shapes.size < 3 { return }

  ids = List.filled_by(sample.shapes.size, id => Size(id))
  group_of = ids.map(id => Size(id % 3))
  pieces = List.filled_by(3, group => Copper.of(sample, ids.filter(id => group_of[id] == group)))
  var searches = SearchCache.new(group_of, Set.of(group_of)), rng = random.new(seed)
  for _ in 0..20 {
    at = rng.below(3)
    (from, to) = (pieces[at], pieces[(at + 1 + rng.below(2)) % 3])
    best = from.nearest(to, sample, nearest.reach_to_beat(none)) else panic("both have shapes")
    reach = best.length + rng.below(4) - 2
    found = searches.nearest(from, to, sample, reach)
    expect found == best or (found is none and reach < best.length)
    expect searches.nearest_on_one_side(from, to, sample) == from.nearest_on_one_side(to, sample)
  }
}
