// A slow model of the rule for cuts, which is taken from its words in NOTES.md.
import ../board { Board, NetId }
import ./contact { are_on_one_side }

// Its nodes are the shapes and then the wires.
pub data Model { traced: Board, neighbors: List<List<Size>> }

pub fn Model.of(traced: Board) -> Model {
  size = traced.shapes.size + traced.wires.size
  neighbors = List.filled_by(size, a => List.filled_by(size, b => Size(b)).filter(b => {
    are_touching(traced, a, b) or ends_at(traced, a, b) or ends_at(traced, b, a)
  }))

  Model { traced, neighbors }
}

// Figure.touches is proved, and has its own model.
fn are_touching(traced: Board, a: Size, b: Size) -> Bool {
  first = traced.shapes.get(a) else return false
  second = traced.shapes.get(b) else return false
  are_on_one_side(first, second) and first.figure.touches(second.figure)
}

fn ends_at(traced: Board, node: Size, pad: Size) -> Bool {
  traced.wires.get(node - traced.shapes.size) is some(wire) and [wire.from, wire.to].has(pad)
}

pub fn Model.nodes(self) -> List<Size> { List.filled_by(@neighbors.size, node => Size(node)) }

pub fn Model.items(self) -> List<Size> {
  pads = @traced.pads()
  @nodes().filter(node => not pads.has(node))
}

pub fn Model.listed_net(self, node: Size) -> NetId? { (try @traced.shapes.get(node)).net }

// Gives each node the first that it's connected to without `missing`. Those are each left alone.
pub fn Model.groups(self, missing: [Size]) -> List<Size> {
  var groups = @nodes(), is_done = List.filled(@neighbors.size, false)
  for node in missing { is_done[node] = true }
  for first in @nodes() {
    var waiting: List<Size> = [first]
    while waiting.pop() is some(node) {
      if is_done[node] { continue }
      is_done[node] = true
      groups[node] = first
      waiting.extend(@neighbors[node])
    }
  }

  groups
}

pub fn Model.needs(self) -> List<NetId?> {
  before = @groups([])
  pads = @traced.listed_pads()
  var needs: List<NetId?> = List.filled(@neighbors.size, none)
  for item in @items() {
    after = @groups([item])
    parted = pads.filter(a => pads.any(b => {
      before[a] == before[b] and after[a] != after[b] and @listed_net(a) == @listed_net(b)
    }))

    needs[item] = parted.filter_map(pad => @listed_net(pad)).min()
  }

  needs
}

// Each two nets that are joined without `missing`, where `counted` gives the nodes that are pads.
fn Model.joined_by(self, missing: [Size], counted: [NetId?]) -> List<(NetId, NetId)> {
  groups = @groups(missing)
  members = @nodes().filter_map(node => counted[node].map(net => (groups[node], net)))
  members.flat_map(a => members.filter(b => a.0 == b.0 and a.1 < b.1).map(b => (a.1, b.1)))
}

pub fn Model.joined_nets(self, missing: [Size]) -> List<(NetId, NetId)> {
  @joined_by(missing, @nodes().map(node => @listed_net(node)))
}

fn Model.width(self, item: Size) -> Int {
  shape = @traced.shapes.get(item) else return 0
  :rectangle(box) = shape.figure.core else return shape.figure.width
  if box.high.x - box.low.x < box.high.y - box.low.y {
    box.high.x - box.low.x
  } else {
    box.high.y - box.low.y
  }
}

// What's left out by the rule's third step, and then what's cut.
pub fn Model.cuts(self) -> (List<Size>, List<Size>) {
  needs = @needs()
  widest_first = @items().sorted_by(item => (-@width(item), item))
  needed = widest_first.filter(item => needs[item] is not none)
  holes = widest_first.filter(item => {
    not needed.has(item) and @traced.shapes.get(item) is some(shape) and shape.kind is :hole
  })

  order = needed + holes + widest_first.filter(item => not needed.has(item) and not holes.has(item))
  counted = @nodes().map(node => @listed_net(node) else needs[node])
  var missing = @items()
  for item in order {
    others = missing.filter(other => other != item)
    if @joined_by(others, counted).is_empty() { missing = others }
  }

  left_out = copy missing
  for item in order.filter(item => left_out.has(item)) {
    others = missing.filter(other => other != item)
    if @joined_nets(others).is_empty() { missing = others }
  }

  (left_out, missing)
}
