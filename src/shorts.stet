// Finds chains of copper that join two different nets.
//
// Every net floods outward from its pads at once. Wherever two nets' floods meet, the trails back
// to their pads make a chain, which is the shortest through that link. One chain can hide another,
// so the search is repeated without the copper of those found, until no floods meet.
import ./board { Board, NetId, ShapeId }
import ./flood { Flood }
import ./groups { GroupId }
import ./links { Links, are_connected, is_chain, is_symmetric, leads }

part proofs/shorts

// The chain runs from a pad of one net to a pad of another, with no listed pad in between.
pub data Short { nets: (NetId, NetId), chain: List<ShapeId> }

// A link from one net's flood into a later net's.
data Meeting { from: ShapeId, to: ShapeId, steps: Int }

// How a chain leaves the pad at one of its ends, and the net that it leads to.
data Departure {
  pad: ShapeId,
  // This is none for any listed pad that it overlaps, since those are all one fault.
  next: ShapeId?,
  toward: NetId,
}

fn Departure.new(traced: Board, pad: ShapeId, next: ShapeId, toward: NetId) -> Departure {
  is_overlap = traced.is_listed(next) and traced.shapes[pad].touches(traced.shapes[next])
  Departure { pad, next: if is_overlap { none } else { next }, toward }
}

// Whether the chain is unbroken, and its ends are pads of the two different nets that it names.
pub spec fn Short.is_real(self, traced: Board, linked: Links) -> Bool {
  from = @chain.first() else return false
  to = @chain.last() else return false
  is_chain(linked, @chain, from, to)
    and @nets.0 != @nets.1
    and traced.listed_net(from) == @nets.0
    and traced.listed_net(to) == @nets.1
}

// Like `is_real`, but judged on the board itself.
pub spec fn Short.is_on(self, traced: Board) -> Bool {
  from = @chain.first() else return false
  to = @chain.last() else return false
  links.is_copper_chain(traced, @chain, from, to)
    and @nets.0 != @nets.1
    and traced.listed_net(from) == @nets.0
    and traced.listed_net(to) == @nets.1
}

// Whether one of the net's pads is in a group with another net's.
pub spec fn is_shorted(traced: Board, group_of: [GroupId], net: NetId) -> Bool {
  any a in 0..group_of.size {
    any b in 0..group_of.size {
      traced.listed_net(a) == net
        and traced.listed_net(b) is some(other)
        and other != net
        and group_of[a] == group_of[b]
    }
  }
}

pub spec fn names(shorts: [Short], net: NetId) -> Bool {
  any short in shorts { short.nets.0 == net or short.nets.1 == net }
}

spec fn are_overlapping(traced: Board, a: ShapeId, b: ShapeId) -> Bool {
  a < traced.shapes.size
    and b < traced.shapes.size
    and traced.shapes[a].is_in_contact(traced.shapes[b])
}

// Whether a chain of just two pads stands for the link from `pad` to `other`. It does for its own
// link, and if they overlap, for each other pad of that net that the first one overlaps.
spec fn stands_for(chain: [ShapeId], traced: Board, pad: ShapeId, other: ShapeId) -> Bool {
  if chain.size != 2 or not chain.has(pad) { return false }
  shown = if chain[0] == pad { chain[1] } else { chain[0] }
  shown == other
    or (traced.listed_net(shown) == traced.listed_net(other)
      and are_overlapping(traced, pad, shown)
      and are_overlapping(traced, pad, other))
}

// Whether `from` would no longer lead to `to`, if all that's between each short's pads were cut
// out.
spec fn would_part(shorts: [Short], traced: Board, from: ShapeId, to: ShapeId) -> Bool {
  any short in shorts {
    (traced.listed_net(from) is none and short.chain.has(from))
      or stands_for(short.chain, traced, from, to)
  }
}

pub spec fn would_break(shorts: [Short], traced: Board, chain: [ShapeId]) -> Bool {
  any i in 1..chain.size {
    would_part(shorts, traced, chain[i - 1], chain[i])
      or would_part(shorts, traced, chain[i], chain[i - 1])
  }
}

// If pads of two nets are connected to the same shape, then both nets are named in a short.
pub spec fn misses_none(shorts: [Short], traced: Board, linked: Links) -> Bool {
  every a in 0..linked.size {
    every b in 0..linked.size {
      every common: ShapeId {
        if traced.listed_net(a) is some(net)
            and traced.listed_net(b) is some(other)
            and net != other
            and are_connected(linked, a, common)
            and are_connected(linked, b, common) {
          names(shorts, net)
        }
      }
    }
  }
}

pub fn find(traced: Board, linked: Links) -> List<Short> {
  proved require is_symmetric(linked), linked.size == traced.shapes.size
  claim every short in result { short.is_real(traced, linked) }
  claim misses_none(result, traced, linked)
  claim every rival: Short {
    if rival.is_real(traced, linked) { would_break(result, traced, rival.chain) }
  }

  var shorts = nearest_shorts(traced, linked)
  if shorts.is_empty() {
    proof no_way_round(traced, linked, linked, shorts)
    return shorts
  }

  loop {
    invariant misses_none(shorts, traced, linked)

    rest = links_without(shorts, traced, linked)
    more = nearest_shorts(traced, rest)
    if more.is_empty() {
      proof no_way_round(traced, linked, rest, shorts)
      return shorts.sorted_by(short => short.nets)
    }

    shorts.append(more)
  }
}

// The links that would be left if the shorts were cut out.
fn links_without(shorts: [Short], traced: Board, linked: Links) -> Links {
  proved require is_symmetric(linked), linked.size == traced.shapes.size
  proved require every short in shorts { short.is_real(traced, linked) }
  claim is_symmetric(result) and loses_only(result, linked, shorts, traced)

  shown = ShownLinks.of(shorts, traced)
  prove every a in 0..linked.size {
    every b in 0..linked.size {
      if shown.has(traced, a, b) { would_part(shorts, traced, a, b) }
    }
  }

  rest = List.filled_by(linked.size, a => linked[a].filter(b => {
    not shown.has(traced, a, b) and not shown.has(traced, b, a)
  }))

  prove every a in 0..linked.size {
    every b in 0..linked.size {
      rest[a].has(b)
        == (linked[a].has(b) and not shown.has(traced, a, b) and not shown.has(traced, b, a))
    }
  }

  prove is_symmetric(rest)
  rest
}

// The links that some shorts account for: all those of the shapes between a short's pads, or else
// the one that joins its pads directly.
data ShownLinks { shapes: Set<ShapeId>, direct: Set<Departure> }

fn ShownLinks.of(shorts: [Short], traced: Board) -> ShownLinks {
  proved require every short in shorts {
    short.chain.size > 0
      and traced.listed_net(short.chain[0]) == short.nets.0
      and traced.listed_net(short.chain[short.chain.size - 1]) == short.nets.1
  }

  claim result.are_from(shorts, traced)

  var shown = ShownLinks { shapes: Set(), direct: Set() }
  for short in shorts {
    invariant shown.are_from(shorts, traced)

    if short.chain is [from, to] {
      shown.direct.add(Departure(traced, from, to, short.nets.1))
      shown.direct.add(Departure(traced, to, from, short.nets.0))
    } else {
      shown.shapes.extend(short.chain.filter(id => not traced.is_listed(id)))
    }
  }

  shown
}

fn ShownLinks.has(self, traced: Board, from: ShapeId, to: ShapeId) -> Bool {
  if not traced.is_listed(from) { return @shapes.has(from) }
  traced.is_listed(to) and @direct.has(Departure(traced, from, to, traced.net_of(to)))
}

fn nearest_shorts(traced: Board, linked: Links) -> List<Short> {
  proved require is_symmetric(linked), linked.size == traced.shapes.size
  claim every short in result { short.is_real(traced, linked) }
  claim misses_none(result, traced, linked)

  var flooded = Flood.new(linked)
  flooded.spread(linked, traced.listed_pads())
  shortest_first = meetings(traced, linked, flooded).sorted_by(meeting => meeting.steps)
  shorts = distinct_shorts(traced, linked, flooded, shortest_first)
  proof meetings_reveal_all(traced, linked, flooded, shorts)
  shorts
}

fn meetings(traced: Board, linked: Links, flooded: Flood) -> List<Meeting> {
  proved require is_from_listed_pads(traced, flooded)
  claim every meeting in result {
    meeting.from < linked.size
      and linked[meeting.from].has(meeting.to)
      and is_meeting(traced, flooded, meeting.from, meeting.to)
  }

  claim every from in 0..linked.size {
    every to in linked[from] {
      if is_meeting(traced, flooded, from, to) {
        any meeting in result { meeting.from == from and meeting.to == to }
      }
    }
  }

  var found = List<Meeting>()
  for from, neighbors in linked {
    ours = flooded.marks[from] else continue
    for to in neighbors {
      theirs = flooded.mark(to)
      if traced.net_of(ours.origin) < traced.net_of(theirs.origin) {
        found.push(Meeting { from, to, steps: ours.steps + theirs.steps })
      }
    }
  }

  found
}

// One stray piece of copper can make two floods meet in many places. Those chains all pass through
// it, and so leave a pad by the same link. Only the first by each link to each other net is kept.
fn distinct_shorts(traced: Board, linked: Links, flooded: Flood, found: [Meeting]) -> List<Short> {
  proved require is_symmetric(linked), flooded.follows(linked)
  proved require every meeting in found {
    meeting.from < linked.size
      and linked[meeting.from].has(meeting.to)
      and is_meeting(traced, flooded, meeting.from, meeting.to)
  }

  claim every short in result { short.is_real(traced, linked) }
  claim every meeting in found {
    names_both(result, traced, flooded, meeting.from, meeting.to)
  }

  var shorts = List<Short>(), reported = Set<Departure>()
  for meeting in found {
    invariant every way in reported {
      names(shorts, way.toward) and traced.listed_net(way.pad) is some(net) and names(shorts, net)
    }

    ours = flooded.mark(meeting.from)
    theirs = flooded.mark(meeting.to)
    from_net = traced.net_of(ours.origin)
    to_net = traced.net_of(theirs.origin)
    there = Departure(traced, ours.origin, ours.first_toward(meeting.to), to_net)
    back = Departure(traced, theirs.origin, theirs.first_toward(meeting.from), from_net)
    if reported.has(there) or reported.has(back) { continue }

    reported.add(there)
    reported.add(back)
    chain = flooded.trail(meeting.from).reversed() + flooded.trail(meeting.to)
    proof trails_join(
      linked,
      flooded.trail(meeting.from),
      flooded.trail(meeting.to),
      meeting.from,
      ours.origin,
      meeting.to,
      theirs.origin,
    )
    shorts.push(Short { nets: (from_net, to_net), chain })
  }

  shorts
}
