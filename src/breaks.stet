// Finds the nets whose pads aren't all connected, and where to bridge them.
import ./board { Board, NetId, ShapeId }
import ./groups { GroupId }
import ./links { Index }
import ./nearest { Copper }
import ./routes { Route }
import ./spanning

// The pads of a net that are in one group.
pub data Piece { group: GroupId, pads: List<ShapeId> }

pub data Bridge {
  from: Size,  // These are positions in the break's pieces.
  to: Size,
  route: Route,

  // Two pieces may cross on opposite sides far from the crack that parted them. So a route through
  // the board comes with the best one that stays on a side, if there is one.
  alternative: Route?,
}

pub data Break { net: NetId, pieces: List<Piece>, bridges: List<Bridge> }

// Whether two of the net's pads are in different groups.
pub spec fn is_broken(traced: Board, group_of: [GroupId], net: NetId) -> Bool {
  any a in 0..group_of.size {
    any b in 0..group_of.size {
      traced.listed_net(a) == net and traced.listed_net(b) == net and group_of[a] != group_of[b]
    }
  }
}

pub fn find(traced: Board, index: Index, group_of: [GroupId]) -> List<Break> {
  proved require index.covers(traced), group_of.size == traced.shapes.size
  claim every net: NetId {
    is_broken(traced, group_of, net) == any fault in result { fault.net == net }
  }

  broken = broken_nets(traced, group_of)
  copper = copper_of_pieces(traced, group_of, broken)
  var found = List<Break>()
  for at, (net, pieces) in broken {
    invariant found.size == at and every i in 0..at { found[i].net == broken[i].0 }

    var coppers = List<read Copper>()
    for piece in pieces { coppers.push(copper[piece.group]) }
    found.push(Break { net, pieces, bridges: bridges_between(coppers, traced, index, group_of) })
  }

  found
}

fn bridges_between(
  pieces: [read Copper],
  traced: Board,
  index: Index,
  group_of: [GroupId],
) -> List<Bridge> {
  proved require index.covers(traced), every piece in pieces { piece.is_from(traced) }

  spanning.shortest_spans(traced, pieces).map(span => {
    other_gap = if span.gap.is_through_board {
      pieces[span.from].nearest_on_one_side(pieces[span.to], traced)
    } else {
      none
    }

    Bridge {
      from: span.from,
      to: span.to,
      route: Route.across(span.gap, traced, index, group_of),
      alternative: other_gap.map(gap => Route.across(gap, traced, index, group_of)),
    }
  })
}

fn broken_nets(traced: Board, group_of: [GroupId]) -> List<(NetId, List<Piece>)> {
  proved require group_of.size == traced.shapes.size
  claim every net: NetId {
    is_broken(traced, group_of, net) == any entry in result { entry.0 == net }
  }

  pads_by_net = traced.listed_pads().group_by(pad => traced.net_of(pad))

  var broken = List<(NetId, List<Piece>)>()
  for net, pads in pads_by_net {
    invariant every done: NetId {
      (pads_by_net.has(done) and not _rest.has(done) and is_broken(traced, group_of, done))
        == any entry in broken { entry.0 == done }
    }

    pieces = pieces_of(group_of, pads)
    prove (pieces.size > 1) == is_broken(traced, group_of, net)
    if pieces.size > 1 { broken.push((net, pieces)) }
  }

  broken.sorted_by(((net, _)) => net)
}

fn pieces_of(group_of: [GroupId], net_pads: [ShapeId]) -> List<Piece> {
  proved require every pad in net_pads { pad < group_of.size }
  claim (result.size > 1) == any a in net_pads {
    any b in net_pads { group_of[a] != group_of[b] }
  }

  groups.split(group_of, net_pads).map((group, pads) => Piece { group, pads })
}

// Each group is indexed once, since a shorted plane can be a piece of many nets.
fn copper_of_pieces(
  traced: Board,
  group_of: [GroupId],
  broken: [(NetId, List<Piece>)],
) -> Map<GroupId, Copper> {
  proved require group_of.size == traced.shapes.size
  claim every group, copper in result {
    copper.is_from(traced) and is_group(copper, group_of, group)
  }

  var members = Map<GroupId, List<ShapeId>>()
  for (_, pieces) in broken {
    invariant every _, shapes in members { shapes.is_empty() }

    for piece in pieces {
      invariant every _, shapes in members { shapes.is_empty() }

      members[piece.group] = []
    }
  }

  for shape, group in group_of {
    invariant every key, listed in members {
      every id: ShapeId { listed.has(id) == (id < shape and group_of[id] == key) }
    }

    if edit members.get(group) is some(shapes) { shapes.push(shape) }
  }

  Map.of_pairs(members.map((group, shapes) => (group, Copper.of(traced, shapes))))
}

spec fn is_group(copper: Copper, group_of: [GroupId], group: GroupId) -> Bool {
  every id: ShapeId { copper.has(id) == (group_of.get(id) == group) }
}
