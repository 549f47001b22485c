// Why a search that was kept for one net is right for the next.
part of search_cache

// Whether the copper is just one of the board's groups.
pub spec fn SearchCache.has_group(self, copper: Copper) -> Bool {
  @group_of.get(copper.first_shape) is some(group) and copper.is_group(@group_of, group)
}

// Whether each search that's kept is right for its two groups on this board.
pub spec fn SearchCache.is_from(self, traced: Board) -> Bool {
  opaque
  (every pair, search in @on_any_side { search.is_right(pair, traced, @group_of) })
    and every pair, best in @on_one_side {
      nearest.is_best_on_one_side(best, pair, traced, @group_of)
    }
}

spec fn Search.is_right(
  self,
  pair: (GroupId, GroupId),
  traced: Board,
  group_of: [GroupId],
) -> Bool {
  (if @best is some(gap) { gap.joins(pair, traced, group_of) }) and every rival: Gap {
    if rival.joins(pair, traced, group_of) and (@best is not none or rival.length <= @reach) {
      matches(@best, rival)
    }
  }
}
