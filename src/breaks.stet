// Finds the nets whose pads aren't all connected, and where to bridge them.
import ./board { Board, NetId, ShapeId }
import ./groups { GroupId }
import ./nearest { Copper }
import ./spanning { Span }

// The pads of a net that are in one group.
pub data Piece { group: GroupId, pads: List<ShapeId> }

pub data Break { net: NetId, pieces: List<Piece>, bridges: List<Span> }

pub fn find(traced: Board, group_of: [GroupId]) -> List<Break> {
  broken = broken_nets(traced, group_of)
  copper = copper_of_pieces(traced, group_of, broken)
  broken.map(((net, pieces)) => {
    var coppers = List<read Copper>()
    for piece in pieces { coppers.push(copper[piece.group]) }
    Break { net, pieces, bridges: spanning.shortest_spans(traced, coppers) }
  })
}

fn broken_nets(traced: Board, group_of: [GroupId]) -> List<(NetId, List<Piece>)> {
  var broken = List<(NetId, List<Piece>)>()
  for net, net_pads in traced.listed_pads().group_by(pad => traced.net_of(pad)) {
    pieces = groups.split(group_of, net_pads).map((group, pads) => Piece { group, pads })
    if pieces.size > 1 { broken.push((net, pieces)) }
  }

  broken.sorted_by(((net, _)) => net)
}

// Each group is indexed once, since a shorted plane can be a piece of many nets.
fn copper_of_pieces(
  traced: Board,
  group_of: [GroupId],
  broken: [(NetId, List<Piece>)],
) -> Map<GroupId, Copper> {
  var members = Map<GroupId, List<ShapeId>>()
  for (_, pieces) in broken {
    for piece in pieces { members[piece.group] = [] }
  }

  for shape, group in group_of {
    if edit members.get(group) is some(shapes) { shapes.push(shape) }
  }

  Map.of_pairs(members.map((group, shapes) => (group, Copper.of(traced, shapes))))
}
