// Why the owners show whether a board has a short, and whether an item would make one.
part of cuts

spec fn Rebuild.cuts(self) -> [NodeId] { @left_out.keys() }

spec fn are_items(nodes: Set<NodeId>, traced: Board, neighbors: Neighbors) -> Bool {
  every node in nodes { node < neighbors.size and circuit.is_item(traced, node) }
}

// Only items are left out, and they have no owner. Any other adjacent nodes have the same one.
spec fn Rebuild.is_sound(self, traced: Board, neighbors: Neighbors) -> Bool {
  @owners.size == neighbors.size
    and are_items(@left_out, traced, neighbors)
    and (every node in @left_out { @owners[node] is none })
    and every a in 0..neighbors.size {
      every b in neighbors[a] {
        @left_out.has(a) or @left_out.has(b) or @owners.get(a) == @owners.get(b)
      }
    }
}

// Each node is connected to a listed pad of its owner, so no needed item is standing in for one.
spec fn Rebuild.is_from_pads(self, traced: Board) -> Bool {
  every node in 0..@owners.size {
    if @owners[node] is some(net) { reaches(traced, @cuts(), net, node) }
  }
}

spec fn keeps_owners(after: [NetId?], before: [NetId?]) -> Bool {
  after.size == before.size
    and every node in 0..before.size { before[node] is none or after[node] == before[node] }
}

// Whether the net has rightly taken the node, in spreading from `start`.
spec fn Rebuild.has_gained(
  self,
  before: [NetId?],
  traced: Board,
  start: NodeId,
  net: NetId,
  node: NodeId,
) -> Bool {
  node < before.size
    and node < @owners.size
    and before[node] is none
    and @owners[node] == net
    and not @left_out.has(node)
    and if reaches(traced, @cuts(), net, start) { reaches(traced, @cuts(), net, node) }
}

// Whether there's nowhere to spread to from the node.
spec fn Rebuild.is_surrounded(self, neighbors: Neighbors, node: NodeId) -> Bool {
  node < neighbors.size and every next in neighbors[node] {
    @left_out.has(next) or (next < @owners.size and @owners[next] is not none)
  }
}

spec fn touches_two_nets(owners: [NetId?], neighbors: Neighbors, item: NodeId) -> Bool {
  item < neighbors.size and any a in neighbors[item] {
    any b in neighbors[item] {
      a < owners.size
        and b < owners.size
        and owners[a] is not none
        and owners[b] is not none
        and owners[a] != owners[b]
    }
  }
}

proof fn sound_has_no_short(rebuilt: Rebuild, traced: Board, neighbors: Neighbors) {
  require describes(neighbors, traced), rebuilt.is_sound(traced, neighbors)
  require follows_list(rebuilt.owners, traced)
  claim not has_short(traced, rebuilt.cuts())

  circuit.one_owner_is_no_short(traced, rebuilt.cuts(), rebuilt.owners)
}

proof fn owners_show_shorts(rebuilt: Rebuild, traced: Board, neighbors: Neighbors) {
  require describes(neighbors, traced),
    rebuilt.is_sound(traced, neighbors),
    rebuilt.is_from_pads(traced)
  require every pad in 0..neighbors.size {
    traced.listed_net(pad) is none or rebuilt.owners[pad] is not none
  }

  claim follows_list(rebuilt.owners, traced) == not has_short(traced, rebuilt.cuts())

  if follows_list(rebuilt.owners, traced) { sound_has_no_short(rebuilt, traced, neighbors) }
  prove every pad in 0..neighbors.size {
    if traced.listed_net(pad) is some(net) and rebuilt.owners[pad] is some(owner) and owner != net {
      has_short(traced, rebuilt.cuts())
    }
  } by {
    if traced.listed_net(pad) is some(net) {
      circuit.reaches_its_pad(traced, rebuilt.cuts(), net, pad)
    }
  }
}

// Once an item is back, each net beside it is connected to it, and still to all that it was.
proof fn item_is_reached(
  rebuilt: Rebuild,
  traced: Board,
  neighbors: Neighbors,
  fewer: [NodeId],
  item: NodeId,
) {
  require describes(neighbors, traced), item < neighbors.size, not fewer.has(item)
  require rebuilt.owners.size == neighbors.size, every cut in fewer { rebuilt.left_out.has(cut) }
  claim if rebuilt.is_from_pads(traced) {
    every node in 0..neighbors.size {
      if rebuilt.owners[node] is some(net) {
        reaches(traced, fewer, net, node)
          and if neighbors[item].has(node) { reaches(traced, fewer, net, item) }
      }
    }
  }

  circuit.fewer_cuts_part_nothing(traced, rebuilt.cuts(), fewer)
  prove every node in neighbors[item] {
    if rebuilt.owners[node] is some(net) and reaches(traced, fewer, net, node) {
      reaches(traced, fewer, net, item)
    }
  } by {
    if rebuilt.owners[node] is some(net) { circuit.reaches_next(traced, fewer, net, node, item) }
  }
}

proof fn none_is_spare(rebuilt: Rebuild, traced: Board, neighbors: Neighbors, cuts: [NodeId]) {
  require describes(neighbors, traced),
    rebuilt.is_sound(traced, neighbors),
    rebuilt.is_from_pads(traced)
  require follows_list(rebuilt.owners, traced)
  require every node: NodeId { cuts.has(node) == rebuilt.left_out.has(node) }
  require every cut in cuts { touches_two_nets(rebuilt.owners, neighbors, cut) }
  claim not has_short(traced, cuts) and are_owners(rebuilt.owners, traced, cuts)
  claim every cut in cuts { is_called_for(traced, cuts, cut) } by {
    item_is_reached(rebuilt, traced, neighbors, cuts.filter(other => other != cut), cut)
  }

  circuit.one_owner_is_no_short(traced, rebuilt.cuts(), rebuilt.owners)
  circuit.fewer_cuts_part_nothing(traced, cuts, rebuilt.cuts())
  circuit.fewer_cuts_part_nothing(traced, rebuilt.cuts(), cuts)
}
