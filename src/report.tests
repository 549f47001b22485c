// Reads the reports and plans of random boards, and checks each line against what was worked out.
import ./board { Source }
import ./figure { Figure }
import ./models/contact { laid_shape, meet }
import ./models/cutting { Model }
import ./plane { Point }
import ./samples { mendable_board, pinned_board, random_board }
import ./sketches { are_within }

test "a report shows all that was found, and nothing else" (seed: u32) {
  check_report(sample_board(seed))
}

test "no two nets' bare bridges touch in the report of a board that has lost its tracks" (
  seed: u32,
) {
  sample = mendable_board(seed)
  var shapes = sample.shapes.filter(shape => shape.net is not none or shape.kind == :hole)
  for id in 0..shapes.size {
    if shapes[id].side() is some(side) { shapes[id].kind = :pad("P{id}", side) }
  }

  check_report(Board { ..sample, shapes, wires: [] })
}

test "the first 200 boards have every kind of line between them, and each is right" {
  boards = List.filled_by(200, seed => sample_board(u32(seed)))
  for sample in boards { check_report(sample) }

  reports = boards
    .map(sample => write_up(sample, Diagnosis.of(sample, Findings.of(sample)), false))
    .join("")
  for phrase in [
    "(no net)", "touches at", "wire (", "Mend its short", "on the top", "on the bottom",
    "through the board", "on either side", "where they overlap", "Or bridge", "Use insulated wire",
    "1 other shape", "2 other shapes", "crosses a bridge",
  ] {
    expect reports.contains(phrase)
  }
}

test "a plan shows all its steps, and nothing else" (seed: u32) {
  _ = check_plan(mendable_board(seed))
}

test "the first 200 plans have every kind of line between them, and each is right" {
  plans = List.filled_by(200, seed => check_plan(mendable_board(u32(seed))))
  for phrase in ["Remove wire", "Remove plated hole", "touches N", "passes over", "Or bridge it"] {
    expect plans.any(plan => plan.contains(phrase))
  }

  expect plans.any(plan => plan.starts_with("1. Remove") and plan.contains("crosses step"))
}

test "a plan warns of just the pins that would short two nets if they were soldered" (seed: u32) {
  _ = check_plan(pinned_board(seed))
}

test "of the first 50 boards' cut holes, some need that warning and some don't" {
  plans = List.filled_by(50, seed => check_plan(pinned_board(u32(seed)))).join("")
  expect 0 < plans.count("Don't solder") < plans.count("Remove plated hole")
}

// As on a real board, shapes come from several files, and some share a line.
fn sample_board(seed: u32) -> Board {
  var sample = random_board(seed)
  for id in 0..sample.shapes.size {
    sample.shapes[id].source = Source { file: "file{id % 2}", line: 1 + id / 3 }
  }

  sample
}

// The lines of a report or a plan, and how many of them have been read.
type Reader { lines: List<Text>, at: Size = 0 }

fn Reader.of(text: Str) -> Reader { Reader { lines: text.lines().map(line => copy line) } }

fn Reader.is_done(self) -> Bool { @at == @lines.size }

// The next line has to begin with `start`. Returns the rest of it.
fn Reader.next(edit self, start: Str = "") -> Text {
  expect @at < @lines.size
  line = copy @lines[@at]
  @at += 1
  expect line.first_bytes(start.size) == start
  line.trim_prefix(start)
}

fn check_report(traced: Board) {
  found = Findings.of(traced)
  for faults_only in [false, true] {
    var reader = Reader.of(write_up(traced, Diagnosis.of(traced, found), faults_only))
    if not faults_only { reader.check_groups(traced, found) }
    for short in found.shorts { reader.check_short(traced, short) }

    var bare: BareBridges = []
    for fault in found.breaks { reader.check_break(traced, found, fault, edit bare) }
    reader.check_summary(traced, found)
    expect reader.is_done()
  }
}

fn Reader.check_groups(edit self, traced: Board, found: Findings) {
  for index, pads in found.pad_groups {
    var nets = List<Text>()
    for net, name in traced.net_names {
      if pads.any(pad => traced.shapes[pad].net == net) { nets.push(name) }
    }

    label = if nets.is_empty() { "no net" } else { nets.join(", ") }
    expect read_pads(@next("Group {index + 1} ({label}): ")) == pads
  }

  expect @next() == ""
}

fn Reader.check_short(edit self, traced: Board, short: Short) {
  expect @next("Short between ") == "N{short.nets.0} and N{short.nets.1}:"
  for index, shape in short.chain {
    if index > 0 { @check_link(traced, short.chain[index - 1], shape) }
    expect @next("  ") == description(traced.shapes[shape])
  }

  expect @next() == ""
}

// The findings don't say how a chain's shapes are joined, so this looks at the board itself.
fn Reader.check_link(edit self, traced: Board, from: ShapeId, to: ShapeId) {
  first = traced.shapes[from]
  second = traced.shapes[to]
  if meet(first, second) {
    contact = Figure.disc(read_point(@next("    touches at ")), 0)

    // A printed position may be two millionths out.
    expect are_within(contact, first.figure, 2) and are_within(contact, second.figure, 2)
  } else {
    source = @next("    wire ")
    wire = traced.wires.first_where(wire => "({wire.source})" == source)
    expect wire is some(named) and [(from, to), (to, from)].has((named.from, named.to))
  }
}

// The report's bridges so far that had no warning.
type BareBridges = List<(NetId, Shape)>

fn Reader.check_break(
  edit self,
  traced: Board,
  found: Findings,
  fault: Break,
  edit bare: BareBridges,
) {
  expect @next() == "Net N{fault.net} is broken into {fault.pieces.size} pieces:"
  for index, piece in fault.pieces {
    expect read_pads(@next("  Piece {index + 1}: ")) == piece.pads
    if found.shorts.any(short => found.group_of[short.chain[0]] == piece.group) {
      _ = @next("    Mend its short first")
    }
  }

  for bridge in fault.bridges {
    @check_route(traced, "  Bridge pieces {bridge.from + 1} and {bridge.to + 1}", bridge.route)
    @check_crossing(traced, fault.net, bridge.route, edit bare)
    if bridge.alternative is some(route) {
      @check_route(traced, "  Or bridge them", route)
      @check_crossing(traced, fault.net, route, edit bare)
    }
  }

  expect @next() == ""
}

// A bridge is only left bare if it touches no other net's bare one.
fn Reader.check_crossing(
  edit self,
  traced: Board,
  net: NetId,
  route: Route,
  edit bare: BareBridges,
) {
  if not route.obstacles.is_empty() { return }
  laid = laid_shape(traced, route, 4)  // Each may be two millionths out.
  if bare.find_where(other => other.0 != net and meet(other.1, laid)) is some(first) {
    expect @next() == "    Use insulated wire, as it crosses a bridge of N{bare[first].0}"
  } else {
    bare.push((net, laid))
  }
}

// Its counts of faults have to agree with the lines above it.
fn Reader.check_summary(edit self, traced: Board, found: Findings) {
  expect @next().replace(",", "").words().filter_map(word => word.to_int()) == [
    traced.pads().size,
    found.pad_groups.size,
    traced.net_names.size,
    @lines.count(line => line.starts_with("Short ")),
    @lines.count(line => line.starts_with("  Bridge ")),
  ]
}

// Returns the plan's text.
fn check_plan(traced: Board) -> Text {
  plan = Plan.of(traced)
  text = write_plan(traced, plan)
  var reader = Reader.of(text), step = 0
  model = Model.of(traced)
  group_of = model.groups(plan.cuts.map(cut => cut.item))
  for cut in plan.cuts {
    step += 1
    reader.check_cut(traced, "{step}. Remove ", cut)
    reader.check_pin(model, group_of, cut.item)
  }

  reported = Findings.of(plan.remaining).breaks.flat_map(fault => fault.bridges)
  var bridge_steps = List<Int>()
  for at, bridge in plan.bridges {
    step += 1
    bridge_steps.push(step)
    reader.check_way(plan.remaining, "{step}. Bridge N{bridge.net}", bridge.route)
    match bridge.warning {
      some(:passes_over(shapes)) => reader.check_warning(plan.remaining, shapes)
      some(:crosses(other)) => {
        expect reader.next()
          == "    Use insulated wire, as it crosses step {bridge_steps[other.at]}"
      }
      none => {}
    }

    // A plan hides no choice that the report would give.
    if reported[at].alternative is some(route) {
      reader.check_way(plan.remaining, "  Or bridge it", route, wire: "with insulated wire, ")
    }
  }

  if step > 0 { expect reader.next() == "" }
  counts = reader.next("Repair plan: ").words().filter_map(word => word.to_int())
  expect counts == [plan.cuts.size, plan.bridges.size] and reader.is_done()
  text
}

fn Reader.check_cut(edit self, traced: Board, heading: Str, cut: CutStep) {
  if cut.item >= traced.shapes.size {
    wire = traced.wires[cut.item - traced.shapes.size]
    [from, to] = [wire.from, wire.to].map(pad => copy (traced.shapes[pad].pad_name() else ""))
      else panic("a wire has two ends")
    expect @next(heading) == "wire from {from} to {to} ({wire.source.file}:{wire.source.line})"
    return
  }

  shape = traced.shapes[cut.item]
  expect @next(heading) == description(shape)
  for contact in cut.contacts {
    point = read_point(@next("    touches N{contact.net} at "))
    expect point == shape.figure.way_to(traced.shapes[contact.shape].figure).from
  }
}

// Tries a pin between each top and bottom pad that the cut item touches.
fn Reader.check_pin(edit self, model: Model, group_of: [Size], item: Size) {
  shapes = model.traced.shapes
  listed = model.traced.listed_pads()
  for top in model.neighbors[item] {
    for bottom in model.neighbors[item] {
      if shapes.get(item)?.kind == :hole
          and shapes[top].kind is :pad(top_name, :top)
          and shapes[bottom].kind is :pad(bottom_name, :bottom) {
        joined = listed.filter(pad => [group_of[top], group_of[bottom]].has(group_of[pad]))
        if Set.of(joined.map(pad => model.traced.net_of(pad))).size > 1 {
          expect @next() == "    Don't solder a pin to both {top_name} and {bottom_name}"
          return
        }
      }
    }
  }
}

fn Reader.check_route(edit self, traced: Board, heading: Str, route: Route) {
  @check_way(traced, heading, route)
  @check_warning(traced, route.obstacles)
}

fn Reader.check_way(edit self, traced: Board, heading: Str, route: Route, wire: Str = "") {
  from = traced.shapes[route.gap.from]
  to = traced.shapes[route.gap.to]
  side = match Set.of([from.side(), to.side()].filter_map(side => side)).keys() {
    [] => "on either side"
    [only] => "on the {only.name}"
    else => "through the board"
  }

  size = @next("{heading} {side}, {wire}")
  if route.gap.length == 0 {
    expect size == "where they overlap:"
  } else {
    expect size == "across a gap of {lengths.text(route.gap.length)}:"
  }

  expect @next("    from {point_text(route.way.from)} on ") == description(from)
  expect @next("    to {point_text(route.way.to)} on ") == description(to)
}

fn Reader.check_warning(edit self, traced: Board, obstacles: [ShapeId]) {
  more = match obstacles.size {
    0 => return
    1 => ""
    2 => " and 1 other shape"
    else => " and {obstacles.size - 1} other shapes"
  }

  expect @next("    Use insulated wire, as it passes over ")
    == description(traced.shapes[obstacles[0]]) + more
}

// A random board's pads are named by their positions, as its nets are.
fn read_pads(text: Str) -> List<Int> {
  text.split(' ').map(name => name.strip_prefix("P")?.to_int() else panic("{name} is a pad"))
}

fn read_point(text: Str) -> Point {
  [some(x), some(y)] =
    text.split(',').map(word => lengths.parse(word)) else panic("{text} is a point")
  Point { x, y }
}

fn description(shape: Shape) -> Text {
  what = match shape.kind {
    :hole => "plated hole"
    :line(side) => "{side} line"
    :rectangle(side) => "{side} rectangle"
    :pad(name, side) => "{side} pad {name}"
  }

  (from, to) = match shape.figure.core {
    :segment(segment) => (point_text(segment.from), point_text(segment.to))
    :rectangle(box) => (point_text(box.low), point_text(box.high))
  }

  is_round = from == to and shape.figure.width > 0
  place = if is_round { "at {from}" } else { "from {from} to {to}" }
  "{what} {place} ({shape.source.file}:{shape.source.line})"
}
