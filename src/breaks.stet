// Finds the nets whose pads aren't all connected, and where to bridge them.
import ./board { Board, NetId, ShapeId }
import ./groups { GroupId }
import ./links { Index }
import ./nearest { Copper }
import ./routes { Route }
import ./spanning

// The pads of a net that are in one group.
pub data Piece { group: GroupId, pads: List<ShapeId> }

pub data Bridge {
  from: Size,  // These are positions in the break's pieces.
  to: Size,
  route: Route,

  // Two pieces may cross on opposite sides far from the crack that parted them. So a route through
  // the board comes with the best one that stays on a side, if there is one.
  alternative: Route?,
}

pub data Break { net: NetId, pieces: List<Piece>, bridges: List<Bridge> }

pub fn find(traced: Board, index: Index, group_of: [GroupId]) -> List<Break> {
  proved require index.covers(traced)

  broken = broken_nets(traced, group_of)
  copper = copper_of_pieces(traced, group_of, broken)
  broken.map(((net, pieces)) => {
    var coppers = List<read Copper>()
    for piece in pieces { coppers.push(copper[piece.group]) }
    bridges = spanning.shortest_spans(traced, coppers).map(span => {
      other_gap = if span.gap.is_through_board {
        coppers[span.from].nearest_on_one_side(coppers[span.to], traced)
      } else {
        none
      }

      Bridge {
        from: span.from,
        to: span.to,
        route: Route.across(span.gap, traced, index, group_of),
        alternative: other_gap.map(gap => Route.across(gap, traced, index, group_of)),
      }
    })

    Break { net, pieces, bridges }
  })
}

fn broken_nets(traced: Board, group_of: [GroupId]) -> List<(NetId, List<Piece>)> {
  var broken = List<(NetId, List<Piece>)>()
  for net, net_pads in traced.listed_pads().group_by(pad => traced.net_of(pad)) {
    pieces = groups.split(group_of, net_pads).map((group, pads) => Piece { group, pads })
    if pieces.size > 1 { broken.push((net, pieces)) }
  }

  broken.sorted_by(((net, _)) => net)
}

// Each group is indexed once, since a shorted plane can be a piece of many nets.
fn copper_of_pieces(
  traced: Board,
  group_of: [GroupId],
  broken: [(NetId, List<Piece>)],
) -> Map<GroupId, Copper> {
  var members = Map<GroupId, List<ShapeId>>()
  for (_, pieces) in broken {
    for piece in pieces { members[piece.group] = [] }
  }

  for shape, group in group_of {
    if edit members.get(group) is some(shapes) { shapes.push(shape) }
  }

  Map.of_pairs(members.map((group, shapes) => (group, Copper.of(traced, shapes))))
}
