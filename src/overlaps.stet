// Notices a board whose pads overlap so much that its shorts would fill the memory.
import ./board { Board }
import ./box_tree { BoxTree }

const max_overlaps = 100_000

// Counts, for each listed pad, the other nets whose listed pads it touches. All the pads may touch
// each other, so this goes net by net, and never lists the pairs.
pub fn are_too_many(traced: Board, limit: Size = max_overlaps) -> Bool {
  entries = box_tree.entries_of(traced.shapes, traced.listed_pads())
  all_pads = BoxTree.of(entries) else return false
  var total = 0
  for net, members in entries.group_by(entry => traced.net_of(entry.id)) {
    net_pads = BoxTree.of(members) else panic("a net has pads")
    total += all_pads.count_with_partner(
      net_pads,
      pad => traced.shapes[pad].net != net,
      (pad, member) => traced.shapes[pad].touches(traced.shapes[member]),
    )
    if total > limit { return true }
  }

  false
}
