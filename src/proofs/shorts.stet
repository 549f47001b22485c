// Why the chains of shorts are real, why a net that's in none of them is connected to no other, and
// why no chain gets round them all.
part of shorts

// The net whose flood reached the shape.
spec fn flooding_net(traced: Board, flooded: Flood, shape: ShapeId) -> NetId? {
  if shape >= flooded.marks.size { return none }
  traced.listed_net((try flooded.marks[shape]).origin)
}

// Every listed pad is in its own net's flood, and no flood started anywhere else.
spec fn is_from_listed_pads(traced: Board, flooded: Flood) -> Bool {
  every shape in 0..flooded.marks.size {
    flooded.has(shape) == (flooding_net(traced, flooded, shape) is not none)
      and (traced.listed_net(shape) is none
        or flooding_net(traced, flooded, shape) == traced.listed_net(shape))
  }
}

spec fn is_meeting(traced: Board, flooded: Flood, from: ShapeId, to: ShapeId) -> Bool {
  flooding_net(traced, flooded, from) is some(ours)
    and flooding_net(traced, flooded, to) is some(theirs)
    and ours < theirs
}

spec fn names_both(
  shorts: [Short],
  traced: Board,
  flooded: Flood,
  from: ShapeId,
  to: ShapeId,
) -> Bool {
  flooding_net(traced, flooded, from) is some(ours)
    and flooding_net(traced, flooded, to) is some(theirs)
    and names(shorts, ours)
    and names(shorts, theirs)
}

proof fn trails_join(
  linked: Links,
  first: [ShapeId],
  second: [ShapeId],
  from: ShapeId,
  from_pad: ShapeId,
  to: ShapeId,
  to_pad: ShapeId,
) {
  require is_symmetric(linked),
    is_chain(linked, first, from, from_pad),
    is_chain(linked, second, to, to_pad)
  require from < linked.size, linked[from].has(to)
  claim is_chain(linked, first.reversed() + second, from_pad, to_pad)
}

// No link has the net's flood at just one of its ends.
spec fn is_sealed(traced: Board, linked: Links, flooded: Flood, net: NetId) -> Bool {
  every a in 0..linked.size {
    every b in linked[a] {
      (flooding_net(traced, flooded, a) == net) == (flooding_net(traced, flooded, b) == net)
    }
  }
}

proof fn stays_sealed(
  traced: Board,
  linked: Links,
  flooded: Flood,
  net: NetId,
  from: ShapeId,
  to: ShapeId,
  steps: Int,
) {
  require is_sealed(traced, linked, flooded, net)
  decreases steps
  claim if leads(linked, from, to, steps) {
    (flooding_net(traced, flooded, from) == net) == (flooding_net(traced, flooded, to) == net)
  }

  if steps > 0 and from < linked.size {
    prove every next in linked[from] {
      if leads(linked, next, to, steps - 1) {
        (flooding_net(traced, flooded, next) == net) == (flooding_net(traced, flooded, to) == net)
      }
    } by {
      stays_sealed(traced, linked, flooded, net, next, to, steps - 1)
    }
  }
}

proof fn flood_keeps_to_itself(
  traced: Board,
  linked: Links,
  flooded: Flood,
  net: NetId,
  from: ShapeId,
  to: ShapeId,
) {
  require is_sealed(traced, linked, flooded, net)
  claim if are_connected(linked, from, to) {
    (flooding_net(traced, flooded, from) == net) == (flooding_net(traced, flooded, to) == net)
  }

  prove every steps: Size {
    if leads(linked, from, to, steps) {
      (flooding_net(traced, flooded, from) == net) == (flooding_net(traced, flooded, to) == net)
    }
  } by {
    stays_sealed(traced, linked, flooded, net, from, to, steps)
  }
}

proof fn meetings_reveal_all(traced: Board, linked: Links, flooded: Flood, shorts: [Short]) {
  require is_symmetric(linked), flooded.marks.size == linked.size, flooded.is_complete(linked)
  require is_from_listed_pads(traced, flooded)
  require every from in 0..linked.size {
    every to in linked[from] {
      if is_meeting(traced, flooded, from, to) { names_both(shorts, traced, flooded, from, to) }
    }
  }

  claim misses_none(shorts, traced, linked)

  prove every net: NetId {
    every from: ShapeId {
      every to: ShapeId {
        if not names(shorts, net) and are_connected(linked, from, to) {
          (flooding_net(traced, flooded, from) == net) == (flooding_net(traced, flooded, to) == net)
        }
      }
    }
  } by {
    flood_keeps_to_itself(traced, linked, flooded, net, from, to)
  }
}

// Each of the links comes from one of the shorts.
spec fn ShownLinks.are_from(self, shorts: [Short], traced: Board) -> Bool {
  (every id in @shapes {
    any short in shorts { short.chain.has(id) }
  })
    and every way in @direct {
      any short in shorts { way.is_of(short, traced, 0) or way.is_of(short, traced, 1) }
    }
}

spec fn Departure.is_of(self, short: Short, traced: Board, end: Int) -> Bool {
  if short.chain.size != 2 or not 0 <= end <= 1 { return false }
  shown = short.chain[1 - end]
  short.chain[end] == @pad
    and traced.listed_net(shown) == @toward
    and if @next is some(next) { next == shown } else { are_overlapping(traced, @pad, shown) }
}

// `rest` has no new links, and only lacks those that cutting out the shorts would part.
spec fn loses_only(rest: Links, linked: Links, shorts: [Short], traced: Board) -> Bool {
  rest.size == linked.size and every a in 0..linked.size {
    (every b in rest[a] { linked[a].has(b) }) and every b in linked[a] {
      rest[a].has(b) or would_part(shorts, traced, a, b) or would_part(shorts, traced, b, a)
    }
  }
}

proof fn chain_leads(linked: Links, chain: [ShapeId], at: Int) {
  require 0 <= at < chain.size, is_chain(linked, chain, chain[0], chain[chain.size - 1])
  decreases chain.size - at
  claim leads(linked, chain[at], chain[chain.size - 1], chain.size - 1 - at)

  if at < chain.size - 1 { chain_leads(linked, chain, at + 1) }
}

proof fn rival_is_broken(traced: Board, linked: Links, rest: Links, shorts: [Short], rival: Short) {
  require linked.size == traced.shapes.size, loses_only(rest, linked, shorts, traced)
  require misses_none([], traced, rest), rival.is_real(traced, linked)
  claim would_break(shorts, traced, rival.chain)

  if not would_break(shorts, traced, rival.chain) {
    to = rival.chain[rival.chain.size - 1]
    chain_leads(rest, rival.chain, 0)
    prove leads(rest, to, to, 0)
    prove are_connected(rest, to, to)
  }
}

proof fn no_way_round(traced: Board, linked: Links, rest: Links, shorts: [Short]) {
  require linked.size == traced.shapes.size, loses_only(rest, linked, shorts, traced)
  require misses_none([], traced, rest)
  claim every rival: Short {
    if rival.is_real(traced, linked) { would_break(shorts, traced, rival.chain) }
  } by {
    rival_is_broken(traced, linked, rest, shorts, rival)
  }
}
