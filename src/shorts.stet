// Finds chains of copper that join two different nets.
//
// Every net floods outward from its pads at once. Wherever two nets' floods meet, the trails back
// to their pads make a chain, which is the shortest through that link.
import ./board { Board, NetId, ShapeId }
import ./flood { Flood }
import ./links { Links, is_symmetric }

// The chain runs from a pad of one net to a pad of another, with no listed pad in between.
pub data Short { nets: (NetId, NetId), chain: List<ShapeId> }

// A link from one net's flood into a later net's.
data Meeting { from: ShapeId, to: ShapeId, steps: Int }

pub fn find(traced: Board, linked: Links) -> List<Short> {
  proved require is_symmetric(linked)

  var flooded = Flood.new(linked)
  flooded.spread(linked, traced.listed_pads())

  // One stray piece of copper can make two floods meet in many places. Those chains all pass
  // through it, and so have a pad in common. Only the shortest from each pad to each other net is
  // kept.
  var shorts = List<Short>(), reported = Set<(ShapeId, NetId)>()
  for meeting in meetings(traced, linked, flooded).sorted_by(meeting => meeting.steps) {
    from_pad = flooded.mark(meeting.from).origin
    to_pad = flooded.mark(meeting.to).origin
    from_net = traced.net_of(from_pad)
    to_net = traced.net_of(to_pad)
    if reported.has((from_pad, to_net)) or reported.has((to_pad, from_net)) { continue }

    reported.add((from_pad, to_net))
    reported.add((to_pad, from_net))
    chain = flooded.trail(meeting.from).reversed() + flooded.trail(meeting.to)
    shorts.push(Short { nets: (from_net, to_net), chain })
  }

  shorts.sorted_by(short => short.nets)
}

fn meetings(traced: Board, linked: Links, flooded: Flood) -> List<Meeting> {
  var found = List<Meeting>()
  for from, neighbors in linked {
    ours = flooded.marks[from] else continue
    for to in neighbors {
      theirs = flooded.mark(to)
      if traced.net_of(ours.origin) < traced.net_of(theirs.origin) {
        found.push(Meeting { from, to, steps: ours.steps + theirs.steps })
      }
    }
  }

  found
}
