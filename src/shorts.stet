// Finds chains of copper that join two different nets.
//
// Every net floods outward from its pads at once. Wherever two nets' floods meet, the trails back
// to their pads make a chain, which is the shortest through that link.
import ./board { Board, NetId, ShapeId }
import ./flood { Flood }
import ./groups { GroupId }
import ./links { Links, are_connected, is_chain, is_symmetric, leads }

part proofs/shorts

// The chain runs from a pad of one net to a pad of another, with no listed pad in between.
pub data Short { nets: (NetId, NetId), chain: List<ShapeId> }

// A link from one net's flood into a later net's.
data Meeting { from: ShapeId, to: ShapeId, steps: Int }

// Whether the chain is unbroken, and its ends are pads of the two different nets that it names.
pub spec fn Short.is_real(self, traced: Board, linked: Links) -> Bool {
  from = @chain.first() else return false
  to = @chain.last() else return false
  is_chain(linked, @chain, from, to)
    and @nets.0 != @nets.1
    and traced.listed_net(from) == @nets.0
    and traced.listed_net(to) == @nets.1
}

// Like `is_real`, but judged on the board itself.
pub spec fn Short.is_on(self, traced: Board) -> Bool {
  from = @chain.first() else return false
  to = @chain.last() else return false
  links.is_copper_chain(traced, @chain, from, to)
    and @nets.0 != @nets.1
    and traced.listed_net(from) == @nets.0
    and traced.listed_net(to) == @nets.1
}

// Whether one of the net's pads is in a group with another net's.
pub spec fn is_shorted(traced: Board, group_of: [GroupId], net: NetId) -> Bool {
  any a in 0..group_of.size {
    any b in 0..group_of.size {
      traced.listed_net(a) == net
        and traced.listed_net(b) is some(other)
        and other != net
        and group_of[a] == group_of[b]
    }
  }
}

pub spec fn names(shorts: [Short], net: NetId) -> Bool {
  any short in shorts { short.nets.0 == net or short.nets.1 == net }
}

// Whether the link from `a` to `b` would be gone if all that's between the short's pads were cut
// out. Pads that are joined directly have only their own link between them.
pub spec fn Short.accounts_for(self, traced: Board, a: ShapeId, b: ShapeId) -> Bool {
  (@chain.has(a) and traced.listed_net(a) is none)
    or (@chain.has(b) and traced.listed_net(b) is none)
    or @chain == [a, b]
    or @chain == [b, a]
}

// Whether cutting out all of these shorts would break the chain.
pub spec fn would_break(shorts: [Short], traced: Board, chain: [ShapeId]) -> Bool {
  any i in 1..chain.size {
    any short in shorts { short.accounts_for(traced, chain[i - 1], chain[i]) }
  }
}

// If pads of two nets are connected to the same shape, then both nets are named in a short.
pub spec fn misses_none(shorts: [Short], traced: Board, linked: Links) -> Bool {
  every a in 0..linked.size {
    every b in 0..linked.size {
      every common: ShapeId {
        if traced.listed_net(a) is some(net)
            and traced.listed_net(b) is some(other)
            and net != other
            and are_connected(linked, a, common)
            and are_connected(linked, b, common) {
          names(shorts, net)
        }
      }
    }
  }
}

pub fn find(traced: Board, linked: Links) -> List<Short> {
  proved require is_symmetric(linked), linked.size == traced.shapes.size
  claim every short in result { short.is_real(traced, linked) }
  claim misses_none(result, traced, linked)

  var flooded = Flood.new(linked)
  flooded.spread(linked, traced.listed_pads())
  shortest_first = meetings(traced, linked, flooded).sorted_by(meeting => meeting.steps)
  shorts = distinct_shorts(traced, linked, flooded, shortest_first).sorted_by(short => short.nets)
  proof meetings_reveal_all(traced, linked, flooded, shorts)
  shorts
}

fn meetings(traced: Board, linked: Links, flooded: Flood) -> List<Meeting> {
  proved require is_from_listed_pads(traced, flooded)
  claim every meeting in result {
    meeting.from < linked.size
      and linked[meeting.from].has(meeting.to)
      and is_meeting(traced, flooded, meeting.from, meeting.to)
  }

  claim every from in 0..linked.size {
    every to in linked[from] {
      if is_meeting(traced, flooded, from, to) {
        any meeting in result { meeting.from == from and meeting.to == to }
      }
    }
  }

  var found = List<Meeting>()
  for from, neighbors in linked {
    ours = flooded.marks[from] else continue
    for to in neighbors {
      theirs = flooded.mark(to)
      if traced.net_of(ours.origin) < traced.net_of(theirs.origin) {
        found.push(Meeting { from, to, steps: ours.steps + theirs.steps })
      }
    }
  }

  found
}

// One stray piece of copper can make two floods meet in many places. Those chains all pass through
// it, and so have a pad in common. Only the first from each pad to each other net is kept.
fn distinct_shorts(traced: Board, linked: Links, flooded: Flood, found: [Meeting]) -> List<Short> {
  proved require is_symmetric(linked), flooded.follows(linked)
  proved require every meeting in found {
    meeting.from < linked.size
      and linked[meeting.from].has(meeting.to)
      and is_meeting(traced, flooded, meeting.from, meeting.to)
  }

  claim every short in result { short.is_real(traced, linked) }
  claim every meeting in found {
    names_both(result, traced, flooded, meeting.from, meeting.to)
  }

  var shorts = List<Short>(), reported = Set<(ShapeId, NetId)>()
  for meeting in found {
    invariant every entry in reported {
      names(shorts, entry.1) and traced.listed_net(entry.0) is some(net) and names(shorts, net)
    }

    from_pad = flooded.mark(meeting.from).origin
    to_pad = flooded.mark(meeting.to).origin
    from_net = traced.net_of(from_pad)
    to_net = traced.net_of(to_pad)
    if reported.has((from_pad, to_net)) or reported.has((to_pad, from_net)) { continue }

    reported.add((from_pad, to_net))
    reported.add((to_pad, from_net))
    chain = flooded.trail(meeting.from).reversed() + flooded.trail(meeting.to)
    proof trails_join(
      linked,
      flooded.trail(meeting.from),
      flooded.trail(meeting.to),
      meeting.from,
      from_pad,
      meeting.to,
      to_pad,
    )
    shorts.push(Short { nets: (from_net, to_net), chain })
  }

  shorts
}
