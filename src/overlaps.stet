// Notices a board whose pads overlap so much that its shorts would fill the memory.
import ./board { Board, NetId, ShapeId }
import ./bounds { Bounds }
import ./box_tree { BoxTree, Entry }

const max_overlaps = 100_000

// Counts, for each listed pad, the other nets whose listed pads it touches. All the pads may touch
// each other, so this goes net by net, and never lists the pairs.
pub fn are_too_many(traced: Board, limit: Size = max_overlaps) -> Bool {
  entries =
    traced.listed_pads().map(id => Entry { id, bounds: Bounds.of(traced.shapes[id].figure) })
  all_pads = BoxTree.of(entries) else return false
  var total = 0
  for net, members in entries.group_by(entry => traced.net_of(entry.id)) {
    net_pads = BoxTree.of(members) else panic("a net has pads")
    total += count_touching(traced, all_pads, net, net_pads)
    if total > limit { return true }
  }

  false
}

// How many of `pads` aren't in the net, and touch one that is.
fn count_touching(traced: Board, pads: BoxTree, net: NetId, net_pads: BoxTree) -> Int {
  match pads {
    :leaf(entry) => {
      pad = traced.shapes[entry.id]
      Int(pad.net != net and has_any(net_pads, entry.bounds, id => pad.touches(traced.shapes[id])))
    }
    :fork(area, first, second) => {
      if not has_any(net_pads, area, _ => true) { return 0 }
      count_touching(traced, first, net, net_pads) + count_touching(traced, second, net, net_pads)
    }
  }
}

// Whether a pad whose box overlaps the area is wanted.
fn has_any(pads: BoxTree, area: Bounds, is_wanted: fn(ShapeId) -> Bool) -> Bool {
  if not pads.bounds().overlaps(area) { return false }
  match pads {
    :leaf(entry) => is_wanted(entry.id)
    :fork(_, first, second) => has_any(first, area, is_wanted) or has_any(second, area, is_wanted)
  }
}
