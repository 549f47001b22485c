// How paths from a net's pads begin and grow, and what they say of shorts.
part of circuit

proof fn path_reaches(traced: Board, cuts: [NodeId], nodes: [NodeId], net: NetId, to: NodeId) {
  require is_path(traced, cuts, nodes, net, to)
  claim reaches(traced, cuts, net, to)
}

pub proof fn reaches_its_pad(traced: Board, cuts: [NodeId], net: NetId, pad: NodeId) {
  require traced.listed_net(pad) == net, not cuts.has(pad)
  claim reaches(traced, cuts, net, pad)

  path_reaches(traced, cuts, [pad], net, pad)
}

pub proof fn reaches_next(traced: Board, cuts: [NodeId], net: NetId, node: NodeId, next: NodeId) {
  require are_adjacent(traced, node, next), not cuts.has(next)
  claim if reaches(traced, cuts, net, node) { reaches(traced, cuts, net, next) }

  prove every trail: Trail {
    if is_path(traced, cuts, trail.nodes, net, node) { reaches(traced, cuts, net, next) }
  } by {
    path_reaches(traced, cuts, trail.nodes + [next], net, next)
  }
}

pub proof fn fewer_cuts_part_nothing(traced: Board, cuts: [NodeId], fewer: [NodeId]) {
  require every cut in fewer { cuts.has(cut) }
  claim every net: NetId {
    every node: NodeId {
      if reaches(traced, cuts, net, node) { reaches(traced, fewer, net, node) }
    }
  }

  claim if has_short(traced, cuts) { has_short(traced, fewer) }
}

// Nodes that are adjacent have the same owner, unless one of them is cut.
pub spec fn is_even(owners: [NetId?], traced: Board, cuts: [NodeId]) -> Bool {
  every a: NodeId {
    every b: NodeId {
      if are_adjacent(traced, a, b) and not cuts.has(a) and not cuts.has(b) {
        a < owners.size and b < owners.size and owners[a] == owners[b]
      }
    }
  }
}

pub spec fn follows_list(owners: [NetId?], traced: Board) -> Bool {
  every pad: NodeId {
    if traced.listed_net(pad) is some(net) { pad < owners.size and owners[pad] == net }
  }
}

proof fn path_keeps_owner(
  traced: Board,
  cuts: [NodeId],
  owners: [NetId?],
  nodes: [NodeId],
  net: NetId,
  to: NodeId,
) {
  require is_even(owners, traced, cuts), follows_list(owners, traced)
  require is_path(traced, cuts, nodes, net, to)
  decreases nodes.size
  claim to < owners.size and owners[to] == net

  if nodes.size > 1 {
    path_keeps_owner(traced, cuts, owners, nodes[..nodes.size - 1], net, nodes[nodes.size - 2])
  }
}

pub proof fn one_owner_is_no_short(traced: Board, cuts: [NodeId], owners: [NetId?]) {
  require is_even(owners, traced, cuts), follows_list(owners, traced)
  claim not has_short(traced, cuts)
  claim every net: NetId {
    every node: NodeId {
      if reaches(traced, cuts, net, node) { node < owners.size and owners[node] == net }
    }
  }

  prove every net: NetId {
    every node: NodeId {
      every trail: Trail {
        if is_path(traced, cuts, trail.nodes, net, node) {
          node < owners.size and owners[node] == net
        }
      }
    }
  } by {
    path_keeps_owner(traced, cuts, owners, trail.nodes, net, node)
  }
}
