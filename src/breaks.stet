// Finds the nets whose pads aren't all connected, and where to bridge them.
import ./board { Board, NetId, ShapeId }
import ./groups { GroupId }
import ./nearest { Copper, Gap }
import ./routes { Route }
import ./search_cache { SearchCache }
import ./shape_index { Index }
import ./spanning
import ./spans { Span }

part proofs/breaks

// The pads of a net that are in one group.
pub data Piece { group: GroupId, pads: List<ShapeId> }

pub data Bridge {
  from: Size,  // These are positions in the break's pieces.
  to: Size,
  route: Route,

  // Two pieces may cross on opposite sides far from the crack that parted them. So a route through
  // the board comes with the best one that stays on a side, if there is one.
  alternative: Route?,
}

pub data Break { net: NetId, pieces: List<Piece>, bridges: List<Bridge> }

// Whether two of the net's pads are in different groups.
pub spec fn is_broken(traced: Board, group_of: [GroupId], net: NetId) -> Bool {
  any a in 0..group_of.size {
    any b in 0..group_of.size {
      traced.listed_net(a) == net and traced.listed_net(b) == net and group_of[a] != group_of[b]
    }
  }
}

// Whether the pieces are just the net's pads, with one piece for each group that they're in.
pub spec fn are_pieces_of(pieces: [Piece], traced: Board, group_of: [GroupId], net: NetId) -> Bool {
  opaque
  pieces.all_distinct(piece => piece.group)
    and (every pad in 0..group_of.size {
      if traced.listed_net(pad) == net {
        any piece in pieces { piece.group == group_of[pad] }
      }
    })
    and every piece in pieces {
      piece.pads.size > 0 and every pad: ShapeId {
        piece.pads.has(pad) == (traced.listed_net(pad) == net and group_of.get(pad) == piece.group)
      }
    }
}

pub spec fn Bridge.span(self) -> Span { Span { from: @from, to: @to, gap: @route.gap } }

// Just a gap through the board has an alternative, which is the best between its groups on a side.
pub spec fn is_alternative(
  alternative: Gap?,
  gap: Gap,
  traced: Board,
  group_of: [GroupId],
) -> Bool {
  opaque
  if not gap.is_through_board { return alternative is none }
  from = group_of.get(gap.from) else return false
  to = group_of.get(gap.to) else return false
  nearest.is_best_on_one_side(alternative, (from, to), traced, group_of)
}

// Whether a bridge of the span's length would reach between copper of the two pieces that it names.
pub spec fn Break.allows(self, span: Span, traced: Board, group_of: [GroupId]) -> Bool {
  span.from < @pieces.size
    and span.to < @pieces.size
    and group_of.get(span.gap.from) == @pieces[span.from].group
    and group_of.get(span.gap.to) == @pieces[span.to].group
    and span.gap.is_possible(traced)
}

// Whether all of these bridges could be made, and would join the whole net.
pub spec fn Break.is_mended_by(self, made: [Span], traced: Board, group_of: [GroupId]) -> Bool {
  spans.joins_all(made, @pieces.size) and every span in made { @allows(span, traced, group_of) }
}

// Any number of bridges that could be made in place of those shown.
spec data Rivals { made: List<Span> }

// Its bridges mend it with none to spare, and no others that would are shorter in total.
pub spec fn Break.has_shortest_bridges(self, traced: Board, group_of: [GroupId]) -> Bool {
  opaque
  shown = @bridges.map(bridge => bridge.span())
  shown.size == @pieces.size - 1
    and @is_mended_by(shown, traced, group_of)
    and (every rival: Span {
      if @allows(rival, traced, group_of) { spans.undercuts(shown, rival) }
    })
    and every rivals: Rivals {
      if @is_mended_by(rivals.made, traced, group_of) {
        spans.total_length(shown) <= spans.total_length(rivals.made)
      }
    }
}

pub fn find(traced: Board, index: Index, group_of: [GroupId]) -> List<Break> {
  proved require index.covers(traced.shapes), group_of.size == traced.shapes.size
  claim every net: NetId {
    is_broken(traced, group_of, net) == any fault in result { fault.net == net }
  }

  claim every fault in result { are_pieces_of(fault.pieces, traced, group_of, fault.net) }
  claim every fault in result { fault.has_shortest_bridges(traced, group_of) }
  claim every fault in result {
    every bridge in fault.bridges { bridge.route.lists_obstacles(traced, group_of) }
  }

  claim every fault in result {
    every bridge in fault.bridges {
      is_alternative(bridge.alternative?.gap, bridge.route.gap, traced, group_of)
    }
  }

  broken = broken_nets(traced, group_of)
  copper = copper_of_pieces(traced, group_of, broken)
  var searches = SearchCache.new(group_of, shared_groups(broken)), found = List<Break>()
  for at, (net, pieces) in broken {
    // The searches that were kept for earlier nets are right for this one too.
    invariant searches.is_from(traced)

    var coppers = List<read Copper>()
    for done, piece in pieces {
      invariant coppers.size == done and every i in 0..done {
        coppers[i].is_from(traced) and coppers[i].is_group(group_of, pieces[i].group)
      }

      coppers.push(copper[piece.group])
    }

    chosen = spanning.shortest_spans(edit searches, traced, coppers)
    var bridges = List<Bridge>()
    for done, span in chosen {
      invariant searches.is_from(traced) and bridges.size == done and every i, bridge in bridges {
        bridge.span() == chosen[i]
          and bridge.route.lists_obstacles(traced, group_of)
          and is_alternative(bridge.alternative?.gap, bridge.route.gap, traced, group_of)
      }

      other_gap = alternative_gap(edit searches, span, coppers, traced)
      bridges.push(bridge_across(span, other_gap, traced, index, group_of))
    }

    found.push(Break { net, pieces, bridges })
    proof bridges_are_shortest(found[at], chosen, traced, group_of, coppers)
  }

  found
}

fn alternative_gap(
  edit searches: SearchCache,
  span: Span,
  pieces: [read Copper],
  traced: Board,
) -> Gap? {
  proved require every piece in pieces { piece.is_from(traced) }
  proved require searches.is_from(traced), every piece in pieces { searches.has_group(piece) }
  proved require spanning.is_possible(span, traced, pieces)
  claim searches.is_from(traced)
  claim is_alternative(result, span.gap, traced, searches.group_of)

  if not span.gap.is_through_board { return none }
  searches.nearest_on_one_side(pieces[span.from], pieces[span.to], traced)
}

fn bridge_across(
  span: Span,
  other_gap: Gap?,
  traced: Board,
  index: Index,
  group_of: [GroupId],
) -> Bridge {
  proved require index.covers(traced.shapes)
  claim result.span() == span and result.alternative?.gap == other_gap
  claim result.route.lists_obstacles(traced, group_of)

  Bridge {
    from: span.from,
    to: span.to,
    route: Route.across(span.gap, traced, index, group_of),
    alternative: other_gap.map(gap => Route.across(gap, traced, index, group_of)),
  }
}

fn broken_nets(traced: Board, group_of: [GroupId]) -> List<(NetId, List<Piece>)> {
  proved require group_of.size == traced.shapes.size
  claim every net: NetId {
    is_broken(traced, group_of, net) == any entry in result { entry.0 == net }
  }

  claim every entry in result { are_pieces_of(entry.1, traced, group_of, entry.0) }

  pads_by_net = traced.listed_pads().group_by(pad => traced.net_of(pad))

  var broken = List<(NetId, List<Piece>)>()
  for net, pads in pads_by_net {
    invariant every done: NetId {
      (pads_by_net.has(done) and not _rest.has(done) and is_broken(traced, group_of, done))
        == any entry in broken { entry.0 == done }
    }

    prove every pad: ShapeId { pads.has(pad) == (traced.listed_net(pad) == net) }
    pieces = pieces_of(group_of, pads)
    prove are_pieces_of(pieces, traced, group_of, net)
    prove (pieces.size > 1) == is_broken(traced, group_of, net)
    if pieces.size > 1 { broken.push((net, pieces)) }
  }

  broken.sorted_by(((net, _)) => net)
}

fn pieces_of(group_of: [GroupId], net_pads: [ShapeId]) -> List<Piece> {
  proved require every pad in net_pads { pad < group_of.size }
  claim (result.size > 1) == any a in net_pads {
    any b in net_pads { group_of[a] != group_of[b] }
  }

  claim result.all_distinct(piece => piece.group)
  claim every pad in net_pads {
    any piece in result { piece.group == group_of[pad] }
  }

  claim every piece in result {
    piece.pads.size > 0 and every pad: ShapeId {
      piece.pads.has(pad) == (net_pads.has(pad) and group_of.get(pad) == piece.group)
    }
  }

  groups.split(group_of, net_pads).map((group, pads) => Piece { group, pads })
}

// The groups that are pieces of more than one net.
fn shared_groups(broken: [(NetId, List<Piece>)]) -> Set<GroupId> {
  var seen = Set<GroupId>(), shared = Set<GroupId>()
  for (_, pieces) in broken {
    for piece in pieces {
      if seen.has(piece.group) { shared.add(piece.group) } else { seen.add(piece.group) }
    }
  }

  shared
}

// Each group is indexed once, since a shorted plane can be a piece of many nets.
fn copper_of_pieces(
  traced: Board,
  group_of: [GroupId],
  broken: [(NetId, List<Piece>)],
) -> Map<GroupId, Copper> {
  proved require group_of.size == traced.shapes.size
  claim every group, copper in result {
    copper.is_from(traced) and copper.is_group(group_of, group)
  }

  var members = Map<GroupId, List<ShapeId>>()
  for (_, pieces) in broken {
    for piece in pieces { members[piece.group] = [] }
  }

  for shape, group in group_of {
    invariant every key, listed in members {
      every id: ShapeId { listed.has(id) == (id < shape and group_of[id] == key) }
    }

    if edit members.get(group) is some(shapes) { shapes.push(shape) }
  }

  Map.of_pairs(members.map((group, shapes) => (group, Copper.of(traced, shapes))))
}
