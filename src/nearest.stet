// Finds where two groups of copper come nearest to each other.
import ./board { Board, ShapeId, Side }
import ./bounds { Bounds }
import ./box_tree { BoxTree, Entry }
import ./groups { GroupId }

part proofs/nearest

// Two shapes, and how far apart they are when seen from above.
pub data Gap {
  from: ShapeId,
  to: ShapeId,
  length: Int,
  is_through_board: Bool,  // They're on opposite sides.
}

// Whether a bridge this long would reach between the shapes, and it's right about their sides.
pub spec fn Gap.is_possible(self, traced: Board) -> Bool {
  opaque
  first = traced.shapes.get(@from) else return false
  second = traced.shapes.get(@to) else return false
  first.figure.is_within(second.figure, @length)
    and @is_through_board != first.is_on_a_side_with(second)
}

// Whether it's no longer than the other, and doesn't lose a tie by going through the board.
pub spec fn Gap.is_as_good_as(self, other: Gap) -> Bool {
  @length < other.length
    or (@length == other.length and (other.is_through_board or not @is_through_board))
}

pub spec fn matches(best: Gap?, rival: Gap) -> Bool {
  best is some(gap) and gap.is_as_good_as(rival)
}

// Whether a bridge across the gap would run from the first group to the second.
pub spec fn Gap.joins(self, pair: (GroupId, GroupId), traced: Board, group_of: [GroupId]) -> Bool {
  group_of.get(@from) == pair.0 and group_of.get(@to) == pair.1 and @is_possible(traced)
}

// Whether it's a shortest gap between the groups that stays on one side, or none if there isn't
// one.
pub spec fn is_best_on_one_side(
  best: Gap?,
  pair: (GroupId, GroupId),
  traced: Board,
  group_of: [GroupId],
) -> Bool {
  (if best is some(gap) {
    gap.joins(pair, traced, group_of) and not gap.is_through_board
  })
    and every rival: Gap {
      if rival.joins(pair, traced, group_of) and not rival.is_through_board { matches(best, rival) }
    }
}

// Of two gaps as long as each other, one on a single side is easier to bridge. After that, the
// shapes that were written first win, so that the answer doesn't depend on the order of a search.
pub fn Gap.is_better_than(self, other: Gap?) -> Bool {
  rival = other else return true
  @rank() < rival.rank()
}

fn Gap.rank(self) -> (Int, Bool, ShapeId, ShapeId) { (@length, @is_through_board, @from, @to) }

// The side to bridge it on, or none if it goes through the board or lies between two plated holes.
pub fn Gap.side(self, traced: Board) -> Side? {
  if @is_through_board { return none }
  traced.shapes[@from].side() else traced.shapes[@to].side()
}

// How far a search has to look for a gap that could be better than this one.
pub fn reach_to_beat(best: Gap?) -> Int { best?.length else Int.max_value() }

// A group's shapes, by side and place. Plated holes are on both sides.
pub type Copper {
  top: BoxTree?,
  bottom: BoxTree?,
  pub readonly bounds: Bounds,
  pub readonly first_shape: ShapeId,
  shapes: ProofOnly<List<ShapeId>>,
}

pub spec fn Copper.has(self, id: ShapeId) -> Bool {
  opaque
  @shapes.has(id)
}

// Whether it has just the group's shapes.
pub spec fn Copper.is_group(self, group_of: [GroupId], group: GroupId) -> Bool {
  group_of.get(@first_shape) == group
    and every id: ShapeId { @has(id) == (group_of.get(id) == group) }
}

// Whether its trees and its box are right for its shapes on this board.
pub spec fn Copper.is_from(self, traced: Board) -> Bool {
  opaque
  @indexes(:top, @top, traced) and @indexes(:bottom, @bottom, traced) and every id: ShapeId {
    if @has(id) {
      id < traced.shapes.size and @bounds.contains(Bounds.of(traced.shapes[id].figure))
    }
  }
}

// Whether a bridge across the gap would join this copper to the other.
pub spec fn Copper.is_bridged_to(self, other: Copper, gap: Gap, traced: Board) -> Bool {
  @has(gap.from) and other.has(gap.to) and gap.is_possible(traced)
}

pub fn Copper.of(traced: Board, shapes: [ShapeId]) -> Copper {
  require shapes.size > 0
  proved require every id in shapes { id < traced.shapes.size }
  claim result.is_from(traced) and every id: ShapeId { result.has(id) == shapes.has(id) }
  claim result.first_shape == shapes[0]

  entries = box_tree.entries_of(traced.shapes, shapes)
  prove every id in shapes { entries.has(entry_of(traced, id)) }
  prove every entry in entries { shapes.has(entry.id) }
  var bounds = entries[0].bounds
  for at, entry in entries {
    invariant every done in entries[..at] { bounds.contains(done.bounds) }

    bounds = bounds.union(entry.bounds)
  }

  Copper {
    top: tree_on(:top, entries, traced),
    bottom: tree_on(:bottom, entries, traced),
    bounds,
    first_shape: shapes[0],
    shapes: proof_only(shapes),
  }
}

fn tree_on(side: Side, entries: [Entry], traced: Board) -> BoxTree? {
  claim if result is some(tree) {
    tree.is_nested() and every entry: Entry {
      tree.holds(entry) == (entries.has(entry) and is_on(traced, entry.id, side))
    }
  } else {
    every entry in entries { not is_on(traced, entry.id, side) }
  }

  BoxTree.of(entries.filter(entry => (traced.shapes[entry.id].side() else side) == side))
}

// The best gap from this copper to the other, unless all are longer than `reach`.
pub fn Copper.nearest(self, other: Copper, traced: Board, reach: Int) -> Gap? {
  proved require @is_from(traced), other.is_from(traced)
  claim if result is some(gap) { @is_bridged_to(other, gap, traced) and gap.length <= reach }
  claim every rival: Gap {
    if @is_bridged_to(other, rival, traced) and rival.length <= reach { matches(result, rival) }
  }

  var best: Gap? = none
  @improve(edit best, :top, other, :top, traced, reach)
  @improve(edit best, :bottom, other, :bottom, traced, reach)
  @improve(edit best, :top, other, :bottom, traced, reach)
  @improve(edit best, :bottom, other, :top, traced, reach)
  best
}

// The best gap that doesn't go through the board, if the two have a side in common.
pub fn Copper.nearest_on_one_side(self, other: Copper, traced: Board) -> Gap? {
  proved require @is_from(traced), other.is_from(traced)
  claim if result is some(gap) {
    @is_bridged_to(other, gap, traced) and not gap.is_through_board
  }

  claim every rival: Gap {
    if @is_bridged_to(other, rival, traced) and not rival.is_through_board {
      matches(result, rival)
    }
  }

  var best: Gap? = none
  @improve(edit best, :top, other, :top, traced, reach_to_beat(none))
  @improve(edit best, :bottom, other, :bottom, traced, reach_to_beat(none))
  best
}

fn Copper.on(self, side: Side) -> read BoxTree? {
  match side {
    :top => @top
    :bottom => @bottom
  }
}

// Looks for a better gap from one side of this copper to one side of the other.
fn Copper.improve(
  self,
  edit best: Gap?,
  our_side: Side,
  other: Copper,
  their_side: Side,
  traced: Board,
  reach: Int,
) {
  proved require @is_from(traced), other.is_from(traced)
  claim best == old best
    or (best is some(gap)
      and @is_bridged_to(other, gap, traced)
      and gap.runs_between(our_side, their_side, traced)
      and gap.length <= reach)
  claim if old best is some(earlier) { matches(best, earlier) }
  claim every rival: Gap {
    if @is_bridged_to(other, rival, traced)
        and rival.runs_between(our_side, their_side, traced)
        and rival.length <= reach {
      matches(best, rival)
    }
  }

  ours = @on(our_side) else return
  theirs = other.on(their_side) else return
  var search = ours.search_pairs(theirs)
  proof boxes_hide_no_rival(traced)
  while search.next_within(best?.length else reach) is some((from, to)) {
    invariant every a: Entry {
      every b: Entry {
        if search.awaits(a, b) { ours.holds(a) and theirs.holds(b) }
      }
    }

    invariant every rival: Gap {
      if @is_bridged_to(other, rival, traced)
          and rival.runs_between(our_side, their_side, traced)
          and rival.length <= reach {
        matches(best, rival)
          or search.awaits(entry_of(traced, rival.from), entry_of(traced, rival.to))
      }
    }

    gap = measure(traced, from.id, to.id)
    if gap.length <= reach and gap.is_better_than(best) { best = gap }
  }
}

pub fn measure(traced: Board, from: ShapeId, to: ShapeId) -> Gap {
  claim result.from == from and result.to == to and result.is_possible(traced)
  claim every rival: Gap {
    if rival.from == from and rival.to == to and rival.is_possible(traced) {
      result.is_as_good_as(rival)
    }
  }

  first = traced.shapes[from]
  second = traced.shapes[to]
  length = first.figure.gap(second.figure)
  Gap { from, to, length, is_through_board: not first.shares_side(second) }
}
