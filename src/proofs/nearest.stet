// Why a search by boxes finds the nearest gap.
part of nearest

spec fn entry_of(traced: Board, id: ShapeId) -> Entry {
  opaque

  claim result.id == id

  shape = traced.shapes.get(id)
    else return Entry { id, bounds: Bounds { left: 0, bottom: 0, right: 0, top: 0 } }
  Entry { id, bounds: Bounds.of(shape.figure) }
}

spec fn is_on(traced: Board, id: ShapeId, side: Side) -> Bool {
  opaque
  id < traced.shapes.size and traced.shapes[id].is_on(side)
}

spec fn Gap.runs_between(self, our_side: Side, their_side: Side, traced: Board) -> Bool {
  is_on(traced, @from, our_side) and is_on(traced, @to, their_side)
}

// Whether the tree holds just this copper's shapes on that side.
spec fn Copper.indexes(self, side: Side, index: BoxTree?, traced: Board) -> Bool {
  tree = index else return every id: ShapeId { not (@has(id) and is_on(traced, id, side)) }
  tree.is_nested()
    and (every entry: Entry {
      if tree.holds(entry) { @has(entry.id) and is_on(traced, entry.id, side) }
    })
    and every id: ShapeId {
      if @has(id) and is_on(traced, id, side) { tree.holds(entry_of(traced, id)) }
    }
}

proof fn boxes_hide_no_rival(traced: Board) {
  claim every rival: Gap {
    every reach: Int {
      if rival.is_possible(traced) and rival.length <= reach {
        entry_of(traced, rival.from).bounds.is_within(entry_of(traced, rival.to).bounds, reach)
      }
    }
  } by {
    bounds.boxes_hide_no_gap(
      traced.shapes[rival.from].figure,
      traced.shapes[rival.to].figure,
      rival.length,
    )
  }
}

pub proof fn boxes_hide_no_bridge(ours: Copper, theirs: Copper, traced: Board, reach: Int) {
  require ours.is_from(traced), theirs.is_from(traced)
  claim every gap: Gap {
    if ours.is_bridged_to(theirs, gap, traced) and gap.length <= reach {
      ours.bounds.is_within(theirs.bounds, reach)
    }
  } by {
    first = traced.shapes[gap.from].figure
    second = traced.shapes[gap.to].figure
    bounds.boxes_hide_no_gap(first, second, gap.length)
    bounds.larger_is_nearer(
      Bounds.of(first),
      Bounds.of(second),
      gap.length,
      ours.bounds,
      theirs.bounds,
      reach,
    )
  }
}

pub proof fn gap_is_reversible(gap: Gap, traced: Board) {
  require gap.is_possible(traced)
  claim Gap { ..gap, from: gap.to, to: gap.from }.is_possible(traced)
}
