// Finds where two groups of copper come nearest to each other.
import ./board { Board, ShapeId, Side }
import ./bounds { Bounds }
import ./box_tree { BoxTree, Item }

// Two shapes, and how far apart they are when seen from above.
pub data Gap {
  from: ShapeId,
  to: ShapeId,
  length: Int,
  is_through_board: Bool,  // They're on opposite sides.
}

// Of two gaps as long as each other, one on a single side is easier to bridge. After that, the
// shapes that were written first win, so that the answer doesn't depend on the order of a search.
pub fn Gap.is_better_than(self, other: Gap?) -> Bool {
  rival = other else return true
  @rank() < rival.rank()
}

fn Gap.rank(self) -> (Int, Bool, ShapeId, ShapeId) { (@length, @is_through_board, @from, @to) }

// The side to bridge it on, or none if it goes through the board or lies between two plated holes.
pub fn Gap.side(self, traced: Board) -> Side? {
  if @is_through_board { return none }
  traced.shapes[@from].side() else traced.shapes[@to].side()
}

// How far a search has to look for a gap that could be better than this one.
pub fn reach_to_beat(best: Gap?) -> Int { best?.length else Int.max_value() }

// A group's shapes, by side and place. Plated holes are on both sides.
pub type Copper { top: BoxTree?, bottom: BoxTree?, pub readonly bounds: Bounds }

pub fn Copper.of(traced: Board, shapes: [ShapeId]) -> Copper {
  require shapes.size > 0

  items = shapes.map(id => Item { id, bounds: Bounds.of(traced.shapes[id].figure) })
  var bounds = items[0].bounds
  for item in items { bounds = bounds.union(item.bounds) }

  Copper {
    top: BoxTree.of(items.filter(item => traced.shapes[item.id].side() != :bottom)),
    bottom: BoxTree.of(items.filter(item => traced.shapes[item.id].side() != :top)),
    bounds,
  }
}

fn Copper.on(self, side: Side) -> read BoxTree? {
  match side {
    :top => @top
    :bottom => @bottom
  }
}

// The best gap from this copper to the other, unless all are longer than `reach`.
pub fn Copper.nearest(self, other: Copper, traced: Board, reach: Int) -> Gap? {
  sides = [(Side.top, Side.top), (:bottom, :bottom), (:top, :bottom), (:bottom, :top)]
  @nearest_between(other, traced, sides, reach)
}

// The best gap that doesn't go through the board, if the two have a side in common.
pub fn Copper.nearest_on_one_side(self, other: Copper, traced: Board) -> Gap? {
  @nearest_between(other, traced, [(:top, :top), (:bottom, :bottom)], reach_to_beat(none))
}

fn Copper.nearest_between(
  self,
  other: Copper,
  traced: Board,
  sides: [(Side, Side)],
  reach: Int,
) -> Gap? {
  var best: Gap? = none
  for (our_side, their_side) in sides {
    ours = @on(our_side) else continue
    theirs = other.on(their_side) else continue
    _ = ours.search_pairs(theirs, best?.length else reach, (from, to) => {
      gap = measure(traced, from, to)
      if gap.length <= reach and gap.is_better_than(best) { best = gap }
      best?.length else reach
    })
  }

  best
}

pub fn measure(traced: Board, from: ShapeId, to: ShapeId) -> Gap {
  first = traced.shapes[from]
  second = traced.shapes[to]
  length = first.figure.gap(second.figure)
  Gap { from, to, length, is_through_board: not first.shares_side(second) }
}
