// Finds the gaps between the pieces of broken nets. A shorted plane can be a piece of a thousand
// nets, so a search between two such groups is kept for all of them.
import ./board { Board }
import ./groups { GroupId }
import ./nearest { Copper, Gap, matches }

part proofs/search_cache

pub type SearchCache {
  pub readonly group_of: [GroupId],
  shared: Set<GroupId>,  // the groups that are pieces of more than one net
  on_any_side: Map<(GroupId, GroupId), Search> = Map(),
  on_one_side: Map<(GroupId, GroupId), Gap?> = Map(),
}

// The best gap between two groups, or none if all are longer than the reach.
data Search { reach: Int, best: Gap? }

pub fn SearchCache.new(group_of: [GroupId], take shared: Set<GroupId>) -> SearchCache {
  claim every traced: Board { result.is_from(traced) }

  SearchCache { group_of, shared }
}

// The best gap from one group to the other. It may be none if all are longer than `reach`.
pub fn SearchCache.nearest(edit self, from: Copper, to: Copper, traced: Board, reach: Int) -> Gap? {
  proved require @is_from(traced), @has_group(from), @has_group(to)
  proved require from.is_from(traced), to.is_from(traced)
  claim @is_from(traced)
  claim if result is some(gap) { from.is_bridged_to(to, gap, traced) }
  claim every rival: Gap {
    if from.is_bridged_to(to, rival, traced) and rival.length <= reach { matches(result, rival) }
  }

  pair = @shared_pair(from, to) else return from.nearest(to, traced, reach)
  if @on_any_side.get(pair) is some(known) and (known.best is not none or reach <= known.reach) {
    return known.best
  }

  best = from.nearest(to, traced, reach)
  @on_any_side[pair] = Search { reach, best }
  best
}

// The best gap that doesn't go through the board, if the two groups have a side in common.
pub fn SearchCache.nearest_on_one_side(edit self, from: Copper, to: Copper, traced: Board) -> Gap? {
  proved require @is_from(traced), @has_group(from), @has_group(to)
  proved require from.is_from(traced), to.is_from(traced)
  claim @is_from(traced)
  claim if result is some(gap) {
    from.is_bridged_to(to, gap, traced) and not gap.is_through_board
  }

  claim every rival: Gap {
    if from.is_bridged_to(to, rival, traced) and not rival.is_through_board {
      matches(result, rival)
    }
  }

  pair = @shared_pair(from, to) else return from.nearest_on_one_side(to, traced)
  if not @on_one_side.has(pair) { @on_one_side[pair] = from.nearest_on_one_side(to, traced) }
  @on_one_side[pair]
}

fn SearchCache.shared_pair(self, from: Copper, to: Copper) -> (GroupId, GroupId)? {
  pair = (@group_of[from.first_shape], @group_of[to.first_shape])
  if @shared.has(pair.0) and @shared.has(pair.1) { pair } else { none }
}
