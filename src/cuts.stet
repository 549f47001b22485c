// Chooses what to cut so that no two nets are joined, by putting the items back one at a time.
import ./board { Board, NetId }
import ./circuit { NodeId }
import ./links { Links }
import ./needs

pub data Choice {
  cuts: List<NodeId>,    // in order
  owners: List<NetId?>,  // for each node, the net that it's connected to once they're made
}

// The first two nets that touching pads join, which no cut could part.
pub data JoinedByPads { nets: (NetId, NetId) }

pub fn choose(traced: Board, linked: Links) -> Choice {
  items =
    List.filled_by(linked.size, node => NodeId(node)).filter(node => circuit.is_item(traced, node))
  var rebuilt = Rebuild.of(traced, linked, Set.of(items))
  if rebuilt.first_joined(traced) is some(nets) { fail JoinedByPads { nets } }

  needed_by = needs.find(traced, linked)
  order = items.sorted_by(item => rank(traced, item, needed_by[item] is not none))
  for item in order { rebuilt.put_back(linked, item, needed_by[item]) }

  // From here on, only listed pads count.
  var retried = Rebuild.of(traced, linked, rebuilt.left_out)
  for item in order {
    if retried.left_out.has(item) { retried.put_back(linked, item, none) }
  }

  Choice { cuts: retried.left_out.keys().sorted(), owners: retried.owners }
}

// The needed items come first, then other holes, and then the rest, with the widest first in each.
fn rank(traced: Board, item: NodeId, is_needed: Bool) -> (Int, Int) {
  is_hole = traced.shapes.get(item)?.kind == :hole
  (if is_needed { 0 } else if is_hole { 1 } else { 2 }, -width(traced, item))
}

fn width(traced: Board, item: NodeId) -> Int {
  if circuit.wire_at(traced, item) is not none { return 0 }
  figure = traced.shapes[item].figure
  match figure.core {
    :segment(_) => figure.width
    :rectangle(box) => min(box.high.x - box.low.x, box.high.y - box.low.y)
  }
}

// A board without some of its items. Those have no owner, and nor does copper that reaches no net.
type Rebuild { left_out: Set<NodeId>, owners: List<NetId?> }

// Each node goes to the first net that has a listed pad connected to it.
fn Rebuild.of(traced: Board, linked: Links, take left_out: Set<NodeId>) -> Rebuild {
  var rebuilt = Rebuild { left_out, owners: List.filled(linked.size, none) }
  for pad in traced.listed_pads().sorted_by(pad => traced.net_of(pad)) {
    if rebuilt.owners[pad] is none { rebuilt.spread(linked, pad, traced.net_of(pad)) }
  }

  rebuilt
}

fn Rebuild.first_joined(self, traced: Board) -> (NetId, NetId)? {
  traced.listed_pads()
    .filter_map(pad => {
      owner = @owners[pad] else panic("a listed pad has an owner")
      if owner == traced.net_of(pad) { none } else { (owner, traced.net_of(pad)) }
    })
    .min()
}

// Leaves the item out if it would join two nets. It counts as a pad of `own_net`, if there is one.
fn Rebuild.put_back(edit self, linked: Links, item: NodeId, own_net: NetId?) {
  touched = linked[item].filter_map(node => @owners[node])
  owner = own_net else touched.first()
  if touched.any(net => net != owner) { return }

  @left_out.swap_remove(item)
  if owner is some(net) { @spread(linked, item, net) }
}

// Gives the net `start`, and all that's connected to it and has no owner yet.
fn Rebuild.spread(edit self, linked: Links, start: NodeId, net: NetId) {
  var waiting: List<NodeId> = [start]
  while waiting.pop() is some(node) {
    if @owners[node] is not none or @left_out.has(node) { continue }
    @owners[node] = net
    waiting.extend(linked[node])
  }
}
