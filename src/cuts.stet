// Chooses what to cut so that no two nets are joined, by putting the items back one at a time.
import ./board { Board, NetId }
import ./circuit { Neighbors, NodeId, describes, follows_list, has_short, is_called_for, reaches }
import ./needs

part proofs/cuts

pub data Choice {
  cuts: List<NodeId>,    // in order
  owners: List<NetId?>,  // for each node, the net that it's connected to once they're made
}

// The first two nets that touching pads join, which no cut could part.
pub data JoinedByPads { nets: (NetId, NetId) }

// Whether each node's owner is just the net that's connected to it once the cuts are made.
pub spec fn are_owners(owners: [NetId?], traced: Board, cuts: [NodeId]) -> Bool {
  opaque
  every net: NetId {
    every node: NodeId {
      reaches(traced, cuts, net, node) == (node < owners.size and owners[node] == net)
    }
  }
}

pub fn choose(traced: Board, neighbors: Neighbors) -> Choice {
  proved require describes(neighbors, traced)
  claim fails == has_short(traced, circuit.items(traced))
  claim if succeeds { not has_short(traced, result.cuts) }
  claim if succeeds { are_owners(result.owners, traced, result.cuts) }
  claim if succeeds {
    every cut in result.cuts {
      circuit.items(traced).has(cut) and is_called_for(traced, result.cuts, cut)
    }
  }

  items = circuit.items(traced)
  var rebuilt = Rebuild.of(traced, neighbors, Set.of(items))
  proof circuit.fewer_cuts_part_nothing(traced, items, rebuilt.cuts())
  proof circuit.fewer_cuts_part_nothing(traced, rebuilt.cuts(), items)
  if rebuilt.first_joined(traced) is some(nets) { fail JoinedByPads { nets } }

  needed_by = needs.find(traced, neighbors)
  order = items.sorted_by(item => rank(traced, item, needed_by[item] is not none))
  for item in order {
    invariant rebuilt.is_sound(traced, neighbors) and follows_list(rebuilt.owners, traced)

    rebuilt.put_back(traced, neighbors, item, needed_by[item])
  }

  // From here on, only listed pads count.
  proof sound_has_no_short(rebuilt, traced, neighbors)
  var retried = Rebuild.of(traced, neighbors, rebuilt.left_out)
  for at, item in order {
    invariant retried.is_sound(traced, neighbors) and follows_list(retried.owners, traced)
    invariant retried.is_from_pads(traced)
    invariant every done in order[..at] {
      if retried.left_out.has(done) { touches_two_nets(retried.owners, neighbors, done) }
    }

    retried.put_back(traced, neighbors, item, none)
  }

  cuts = retried.left_out.keys().sorted()
  proof none_is_spare(retried, traced, neighbors, cuts)
  Choice { cuts, owners: retried.owners }
}

// The needed items come first, then other holes, and then the rest, with the widest first in each.
fn rank(traced: Board, item: NodeId, is_needed: Bool) -> (Int, Int) {
  is_hole = traced.shapes.get(item)?.kind == :hole
  (if is_needed { 0 } else if is_hole { 1 } else { 2 }, -width(traced, item))
}

fn width(traced: Board, item: NodeId) -> Int {
  if circuit.wire_at(traced, item) is not none { return 0 }
  figure = traced.shapes[item].figure
  match figure.core {
    :segment(_) => figure.width
    :rectangle(box) => min(box.high.x - box.low.x, box.high.y - box.low.y)
  }
}

// A board without some of its items. Those have no owner, and nor does copper that reaches no net.
type Rebuild { left_out: Set<NodeId>, owners: List<NetId?> }

// Each node goes to the first net that has a listed pad connected to it.
fn Rebuild.of(traced: Board, neighbors: Neighbors, left_out: Set<NodeId>) -> Rebuild {
  proved require describes(neighbors, traced), are_items(left_out, traced, neighbors)
  claim result.is_sound(traced, neighbors) and result.is_from_pads(traced)
  claim identical(result.left_out, left_out)
  claim follows_list(result.owners, traced) == not has_short(traced, left_out.keys())

  var rebuilt = Rebuild { left_out, owners: List.filled(neighbors.size, none) }
  pads = traced.listed_pads().sorted_by(pad => traced.net_of(pad))
  for at, pad in pads {
    invariant rebuilt.is_sound(traced, neighbors) and rebuilt.is_from_pads(traced)
    invariant identical(rebuilt.left_out, left_out)
    invariant every done in pads[..at] { rebuilt.owners[done] is not none }

    proof circuit.reaches_its_pad(traced, rebuilt.cuts(), traced.net_of(pad), pad)
    if rebuilt.owners[pad] is none { rebuilt.spread(traced, neighbors, pad, traced.net_of(pad)) }
  }

  proof owners_show_shorts(rebuilt, traced, neighbors)
  rebuilt
}

fn Rebuild.first_joined(self, traced: Board) -> (NetId, NetId)? {
  claim (result is none) == follows_list(@owners, traced)

  strays = traced.listed_pads().filter(pad => @owners[pad] != traced.net_of(pad))
  strays
    .map(pad => (@owners[pad] else panic("a listed pad has an owner"), traced.net_of(pad)))
    .min()
}

// Leaves the item out if it would join two nets. It counts as a pad of `own_net`, if there is one.
fn Rebuild.put_back(edit self, traced: Board, neighbors: Neighbors, item: NodeId, own_net: NetId?) {
  proved require describes(neighbors, traced), @is_sound(traced, neighbors)
  claim @is_sound(traced, neighbors) and keeps_owners(@owners, old @owners)
  claim every node in @left_out { (old @left_out).has(node) }
  claim if own_net is none and (old self).is_from_pads(traced) { @is_from_pads(traced) }
  claim if own_net is none and @left_out.has(item) { touches_two_nets(@owners, neighbors, item) }

  if not @left_out.has(item) { return }
  touched = neighbors[item].filter_map(node => @owners[node])
  owner = own_net else touched.first()
  if touched.any(net => net != owner) { return }

  spec before = self
  @left_out.swap_remove(item)
  proof item_is_reached(before, traced, neighbors, @cuts(), item)
  if owner is some(net) { @spread(traced, neighbors, item, net) }
}

// Gives the net `start`, and all that's connected to it and has no owner yet.
fn Rebuild.spread(edit self, traced: Board, neighbors: Neighbors, start: NodeId, net: NetId) {
  proved require describes(neighbors, traced), @owners.size == neighbors.size
  proved require start < neighbors.size, @owners[start] is none, not @left_out.has(start)
  claim identical(@left_out, old @left_out) and @owners.size == neighbors.size
  claim @owners[start] == net
  claim every node in 0..neighbors.size {
    @owners[node] == (old @owners)[node]
      or (@has_gained(old @owners, traced, start, net, node) and @is_surrounded(neighbors, node))
  }

  @owners[start] = net
  var waiting: List<NodeId> = [start]
  while waiting.pop() is some(node) {
    invariant @owners.size == neighbors.size and @owners[start] == net
    invariant every other in waiting { @has_gained(old @owners, traced, start, net, other) }
    invariant every other in 0..neighbors.size {
      @owners[other] == (old @owners)[other]
        or (@has_gained(old @owners, traced, start, net, other)
          and (waiting.has(other) or @is_surrounded(neighbors, other)))
    }

    for at, next in neighbors[node] {
      invariant @owners.size == neighbors.size and @owners[start] == net
      invariant @has_gained(old @owners, traced, start, net, node)
      invariant every done in neighbors[node][..at] {
        @owners[done] is not none or @left_out.has(done)
      }

      invariant every other in waiting { @has_gained(old @owners, traced, start, net, other) }
      invariant every other in 0..neighbors.size {
        @owners[other] == (old @owners)[other]
          or (@has_gained(old @owners, traced, start, net, other)
            and (other == node or waiting.has(other) or @is_surrounded(neighbors, other)))
      }

      if @owners[next] is not none or @left_out.has(next) { continue }
      proof circuit.reaches_next(traced, @cuts(), net, node, next)
      @owners[next] = net
      waiting.push(next)
    }
  }
}
