// Boards that need mending, and a slow model of the rule for cuts that's taken from its words.
import random
import ./board { Board, NetId, Shape, Side, Source, Wire }
import ./figure { Figure }
import ./routes { Route }
import ./samples { are_on_one_side, load, random_board }
import ./sketches { are_within, at }

// Half are tangles of any shapes. The others are tracks between pads that don't touch, with strays.
pub fn faulty_board(seed: u32) -> Board {
  if seed % 2 == 0 { return random_board(seed) }

  var rng = random.new(seed), shapes = List<Shape>()
  size = 3 + rng.below(4)
  net_count = 1 + rng.below(4)
  source = Source { file: "board", line: 0 }
  for cell in 0..size * size {
    (x, y) = (cell % size, cell / size)
    here = at(100 * x, 100 * y)
    side = if rng.below(4) == 0 { Side.bottom } else { Side.top }
    if rng.below(5) < 2 {
      net = if rng.below(6) == 0 { none } else { Size.of((y + rng.below(5) / 4) % net_count) }
      shapes.push(Shape { kind: :pad("P{cell}", side), figure: Figure.disc(here, 40), source, net })
    }

    for _ in 0..rng.below(4) {
      width = 10 * (1 + rng.below(3))
      (across, up) = [(1, 0), (1, 0), (1, 0), (2, 0), (0, 1), (1, 1)][rng.below(6)]
      there = at(100 * (x + across), 100 * (y + up))
      shapes.push(match rng.below(6) {
        0 => Shape { kind: :hole, figure: Figure.disc(here, width), source }
        1 => {
          figure = Figure.rectangle(here, at(there.x + width, there.y + width))
          Shape { kind: :rectangle(side), figure, source }
        }
        else => Shape { kind: :line(side), figure: Figure.stroke(here, there, width), source }
      })
    }
  }

  rng.shuffle(edit shapes)
  for id in 0..shapes.size { shapes[id].source.line = id + 1 }
  var sample = Board { shapes, wires: [], net_names: List.filled_by(net_count, net => "N{net}") }
  pads = sample.pads()
  for line in 1..=if pads.is_empty() { 0 } else { rng.below(4) } {
    (from, to) = (pads[rng.below(pads.size)], pads[rng.below(pads.size)])
    if from != to {
      sample.wires.push(Wire { from, to, source: Source { file: "wires", line } })
    }
  }

  sample
}

// Each net is a row whose track has rotted away, and scraps lie in and across the rows.
pub fn rotted_board(seed: u32) -> Board {
  var rng = random.new(seed), text = ""
  rows = 2 + rng.below(4)
  for y in 0..rows {
    for x in [0, 1 + rng.below(9), 10] {
      text.add("pad P{x}.{y} {Side.all[rng.below(4) / 3]} {x},{y} 0.4\nnet N{y} P{x}.{y}\n")
    }
  }

  for _ in 0..rng.below(20) {
    (x, y) = (1 + rng.below(8), rng.below(rows))
    if rng.below(4) == 0 { text.add("hole {x},{y} 0.2\n") }
    end = "{x + rng.below(2)},{y + rng.below(3)}"
    text.add("line {Side.all[rng.below(2)]} {x},{y} {end} 0.2\n")
  }

  load(text)
}

// Holes with up to four pads around them on each side, none of which touch. A pad may be listed,
// wired to a net's pad, or in no net at all.
pub fn pinned_board(seed: u32) -> Board {
  var rng = random.new(seed), lines = List<Text>()
  nets = List.filled_by(2 + rng.below(2), net => "pad A{net} top {net},9 0.4\nnet N{net} A{net}")
  for x in [0, 10, 20] {
    lines.push("hole {x},0 2")
    for side in Side.all {
      for (across, up) in [(1, 0), (0, 1), (-1, 0), (0, -1)] {
        if rng.below(2) == 0 { continue }
        (pad, net) = ("P{lines.size}", rng.below(nets.size))
        lines.push("pad {pad} {side} {x + across},{up} 0.4")
        match rng.below(3) {
          0 => lines.push("net N{net} {pad}")
          1 => lines.push("wire A{net} {pad}")
          else => {}
        }

        if rng.below(4) == 0 {
          lines.push("line {side} {x + across},{up} {x + 2 * across},{2 * up} 0.2")
        }
      }
    }
  }

  rng.shuffle(edit lines)
  load((nets + lines).join("\n"))
}

// The bridge as a thin line, which is a hole's kind if it's on both sides.
pub fn laid_shape(traced: Board, route: Route, width: Int) -> Shape {
  from = traced.shapes[route.gap.from]
  to = traced.shapes[route.gap.to]
  sides = Set.of([from.side(), to.side()].filter_map(side => side)).keys()
  Shape {
    kind: if sides is [only] { :line(only) } else { :hole },
    figure: Figure.stroke(route.way.from, route.way.to, width),
    source: from.source,
  }
}

pub fn meet(a: Shape, b: Shape) -> Bool {
  are_on_one_side(a, b) and are_within(a.figure, b.figure, 0)
}

// Its nodes are the shapes and then the wires.
pub data Model { traced: Board, neighbors: List<List<Size>> }

pub fn Model.of(traced: Board) -> Model {
  size = traced.shapes.size + traced.wires.size
  neighbors = List.filled_by(size, a => List.filled_by(size, b => Size(b)).filter(b => {
    are_touching(traced, a, b) or ends_at(traced, a, b) or ends_at(traced, b, a)
  }))

  Model { traced, neighbors }
}

// Figure.touches is proved, and has its own model.
fn are_touching(traced: Board, a: Size, b: Size) -> Bool {
  first = traced.shapes.get(a) else return false
  second = traced.shapes.get(b) else return false
  are_on_one_side(first, second) and first.figure.touches(second.figure)
}

fn ends_at(traced: Board, node: Size, pad: Size) -> Bool {
  traced.wires.get(node - traced.shapes.size) is some(wire) and [wire.from, wire.to].has(pad)
}

pub fn Model.nodes(self) -> List<Size> { List.filled_by(@neighbors.size, node => Size(node)) }

pub fn Model.items(self) -> List<Size> {
  pads = @traced.pads()
  @nodes().filter(node => not pads.has(node))
}

pub fn Model.listed_net(self, node: Size) -> NetId? { (try @traced.shapes.get(node)).net }

// Gives each node the first that it's connected to without `missing`. Those are each left alone.
pub fn Model.groups(self, missing: [Size]) -> List<Size> {
  var groups = @nodes(), is_done = List.filled(@neighbors.size, false)
  for node in missing { is_done[node] = true }
  for first in @nodes() {
    var waiting: List<Size> = [first]
    while waiting.pop() is some(node) {
      if is_done[node] { continue }
      is_done[node] = true
      groups[node] = first
      waiting.extend(@neighbors[node])
    }
  }

  groups
}

pub fn Model.needs(self) -> List<NetId?> {
  before = @groups([])
  pads = @traced.listed_pads()
  var needs: List<NetId?> = List.filled(@neighbors.size, none)
  for item in @items() {
    after = @groups([item])
    parted = pads.filter(a => pads.any(b => {
      before[a] == before[b] and after[a] != after[b] and @listed_net(a) == @listed_net(b)
    }))

    needs[item] = parted.filter_map(pad => @listed_net(pad)).min()
  }

  needs
}

// Each two nets that are joined without `missing`, where `counted` gives the nodes that are pads.
fn Model.joined_by(self, missing: [Size], counted: [NetId?]) -> List<(NetId, NetId)> {
  groups = @groups(missing)
  members = @nodes().filter_map(node => counted[node].map(net => (groups[node], net)))
  members.flat_map(a => members.filter(b => a.0 == b.0 and a.1 < b.1).map(b => (a.1, b.1)))
}

pub fn Model.joined_nets(self, missing: [Size]) -> List<(NetId, NetId)> {
  @joined_by(missing, @nodes().map(node => @listed_net(node)))
}

// Takes pads off the list until pads alone join no two nets.
pub fn mendable_board(seed: u32) -> Board {
  var sample = faulty_board(seed)
  model = Model.of(sample)
  groups = model.groups(model.items())
  listed = sample.listed_pads()
  for pad in listed {
    if listed.any(other => other < pad and groups[other] == groups[pad]) {
      sample.shapes[pad].net = none
    }
  }

  sample
}

fn Model.width(self, item: Size) -> Int {
  shape = @traced.shapes.get(item) else return 0
  :rectangle(box) = shape.figure.core else return shape.figure.width
  if box.high.x - box.low.x < box.high.y - box.low.y {
    box.high.x - box.low.x
  } else {
    box.high.y - box.low.y
  }
}

// What's left out by the rule's third step, and then what's cut.
pub fn Model.cuts(self) -> (List<Size>, List<Size>) {
  needs = @needs()
  widest_first = @items().sorted_by(item => (-@width(item), item))
  needed = widest_first.filter(item => needs[item] is not none)
  holes = widest_first.filter(item => {
    not needed.has(item) and @traced.shapes.get(item) is some(shape) and shape.kind is :hole
  })

  order = needed + holes + widest_first.filter(item => not needed.has(item) and not holes.has(item))
  counted = @nodes().map(node => @listed_net(node) else needs[node])
  var missing = @items()
  for item in order {
    others = missing.filter(other => other != item)
    if @joined_by(others, counted).is_empty() { missing = others }
  }

  left_out = copy missing
  for item in order.filter(item => left_out.has(item)) {
    others = missing.filter(other => other != item)
    if @joined_nets(others).is_empty() { missing = others }
  }

  (left_out, missing)
}
