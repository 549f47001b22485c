// Why a search that was kept for one net is right for the next.
part of survey

pub spec fn is_group(copper: Copper, group_of: [GroupId], group: GroupId) -> Bool {
  group_of.get(copper.first_shape) == group
    and every id: ShapeId { copper.has(id) == (group_of.get(id) == group) }
}

// Whether the copper is just one of the board's groups.
pub spec fn Survey.has_group(self, copper: Copper) -> Bool {
  @group_of.get(copper.first_shape) is some(group) and is_group(copper, @group_of, group)
}

// Whether each search that's kept is right for its two groups on this board.
pub spec fn Survey.is_from(self, traced: Board) -> Bool {
  opaque
  (every pair, search in @on_any_side { search.is_right(pair, traced, @group_of) })
    and every pair, best in @on_one_side { is_best_on_one_side(best, pair, traced, @group_of) }
}

spec fn joins(gap: Gap, pair: (GroupId, GroupId), traced: Board, group_of: [GroupId]) -> Bool {
  group_of.get(gap.from) == pair.0 and group_of.get(gap.to) == pair.1 and gap.is_possible(traced)
}

spec fn Search.is_right(
  self,
  pair: (GroupId, GroupId),
  traced: Board,
  group_of: [GroupId],
) -> Bool {
  (if @best is some(gap) { joins(gap, pair, traced, group_of) }) and every rival: Gap {
    if joins(rival, pair, traced, group_of) and (@best is not none or rival.length <= @reach) {
      matches(@best, rival)
    }
  }
}

pub spec fn is_best_on_one_side(
  best: Gap?,
  pair: (GroupId, GroupId),
  traced: Board,
  group_of: [GroupId],
) -> Bool {
  (if best is some(gap) {
    joins(gap, pair, traced, group_of) and not gap.is_through_board
  })
    and every rival: Gap {
      if joins(rival, pair, traced, group_of) and not rival.is_through_board {
        matches(best, rival)
      }
    }
}
