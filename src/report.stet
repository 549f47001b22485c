// Puts a diagnosis, or a repair plan, into words.
import ./board { Board, NetId, Shape, ShapeId }
import ./breaks { Break }
import ./circuit
import ./crossings { Crossing }
import ./cut_steps { CutStep }
import ./diagnosis { Diagnosis }
import ./findings { Findings }
import ./groups { GroupId }
import ./lengths { point_text }
import ./repair { Plan }
import ./routes { Route }
import ./shorts { Short }
import ./warnings { Advice, Warning }

pub fn write_up(traced: Board, diagnosed: Diagnosis, faults_only: Bool) -> Text {
  found = diagnosed.found
  listing = if faults_only { "" } else { groups_text(traced, found) }
  listing + faults_text(traced, diagnosed) + summary(traced, found)
}

fn groups_text(traced: Board, found: Findings) -> Text {
  var text = ""
  for index, pads in found.pad_groups {
    text.add("Group {index + 1} ({nets_text(traced, pads)}): {pads_text(traced, pads)}\n")
  }

  text + "\n"
}

fn faults_text(traced: Board, diagnosed: Diagnosis) -> Text {
  found = diagnosed.found
  var text = found.shorts.map(short => short_text(traced, short)).join("")

  // Each break is of a different net, and has at least one bridge.
  bridges = diagnosed.bridges.chunks_by(advice => advice.candidate.net)
  for at, fault in found.breaks {
    text.add(break_text(traced, fault, found.shorted_groups, bridges[at]))
  }

  text
}

fn summary(traced: Board, found: Findings) -> Text {
  pads = traced.pads().size.with_noun("pad")
  contents = "{pads} in {found.pad_groups.size.with_noun("group")}"
  if traced.net_names.is_empty() { return "{contents}. There is no wiring list to check.\n" }

  nets = traced.net_names.size.with_noun("net")
  short_count = found.shorts.size.with_noun("short")
  break_count = found.breaks.sum(fault => fault.bridges.size).with_noun("break")
  "{contents}, checked against {nets}: {short_count} and {break_count}.\n"
}

fn short_text(traced: Board, short: Short) -> Text {
  (from, to) = short.nets
  var text = "Short between {traced.net_names[from]} and {traced.net_names[to]}:\n"
  for i, shape in short.chain {
    if i > 0 {
      text.add("    {link_text(traced, short.chain[i - 1], shape)}\n")
    }

    text.add("  {shape_text(traced.shapes[shape])}\n")
  }

  text + "\n"
}

fn link_text(traced: Board, from: ShapeId, to: ShapeId) -> Text {
  first = traced.shapes[from]
  second = traced.shapes[to]
  if first.touches(second) { return "touches at {contact_text(first, second)}" }

  wire = traced.wires.first_where(wire => wire.joins(from, to))
    else panic("linked shapes that don't touch are wired")
  "wire ({wire.source})"
}

fn contact_text(from: Shape, to: Shape) -> Text { point_text(from.figure.way_to(to.figure).from) }

fn break_text(
  traced: Board,
  fault: Break,
  shorted_groups: Set<GroupId>,
  bridges: [Advice],
) -> Text {
  var text = "Net {traced.net_names[fault.net]} is broken into {fault.pieces.size} pieces:\n"
  for index, piece in fault.pieces {
    text.add("  Piece {index + 1}: {pads_text(traced, piece.pads)}\n")
    if shorted_groups.has(piece.group) {
      text.add("    Mend its short first, since a bridge to it may land on another net's copper\n")
    }
  }

  for advice in bridges { text.add(advice_text(traced, advice)) }

  text + "\n"
}

fn advice_text(traced: Board, advice: Advice) -> Text {
  candidate = advice.candidate
  heading = if candidate.is_alternative {
    "Or bridge them"
  } else {
    "Bridge pieces {candidate.bridge.from + 1} and {candidate.bridge.to + 1}"
  }

  "  {heading} {route_text(traced, candidate.route)}"
    + warning_text(traced, advice.warning, other => "a bridge of {traced.net_names[other.net]}")
}

pub fn write_plan(traced: Board, plan: Plan) -> Text {
  var text = ""
  for index, cut in plan.cuts { text.add("{index + 1}. Remove {cut_text(traced, cut)}") }

  first_bridge = plan.cuts.size + 1
  for index, bridge in plan.bridges {
    text.add("{first_bridge + index}. Bridge {traced.net_names[bridge.net]} ")
    text.add(route_text(plan.remaining, bridge.route))
    text.add(
      warning_text(plan.remaining, bridge.warning, other => "step {first_bridge + other.at}")
    )
    if bridge.alternative is some(route) {
      text.add("  Or bridge it {side_text(plan.remaining, route)}, with insulated wire, ")
      text.add(way_text(plan.remaining, route))
    }
  }

  if not text.is_empty() { text.add("\n") }
  counts = "{plan.cuts.size.with_noun("cut")} and {plan.bridges.size.with_noun("bridge")}"
  text + "Repair plan: {counts}.\n"
}

pub fn write_without_plan(
  traced: Board,
  diagnosed: Diagnosis,
  faults_only: Bool,
  joined: (NetId, NetId),
) -> Text {
  nets = "{traced.net_names[joined.0]} and {traced.net_names[joined.1]}"
  write_up(traced, diagnosed, faults_only) + "No repair plan, since pads alone join {nets}.\n"
}

fn cut_text(traced: Board, cut: CutStep) -> Text {
  if circuit.wire_at(traced, cut.item) is some(wire) {
    ends = "from {pad_name(traced, wire.from)} to {pad_name(traced, wire.to)}"
    return "wire {ends} ({wire.source})\n"
  }

  shape = traced.shapes[cut.item]
  var text = "{shape_text(shape)}\n"
  for contact in cut.contacts {
    point = contact_text(shape, traced.shapes[contact.shape])
    text.add("    touches {traced.net_names[contact.net]} at {point}\n")
  }

  if cut.unsafe_pin is some(pin) {
    pads = "{pad_name(traced, pin.top)} and {pad_name(traced, pin.bottom)}"
    text.add("    Don't solder a pin to both {pads}\n")
  }

  text
}

fn route_text(traced: Board, route: Route) -> Text {
  "{side_text(traced, route)}, {way_text(traced, route)}"
}

fn warning_text(traced: Board, warning: Warning?, name_crossed: fn(Crossing) -> Text) -> Text {
  reason = match warning {
    none => return ""
    some(:crosses(other)) => "crosses {name_crossed(other)}"
    some(:passes_over(shapes)) => {
      others = shapes.size - 1
      more = if others == 0 { "" } else { " and {others.with_noun("other shape")}" }
      "passes over {shape_text(traced.shapes[shapes[0]])}{more}"
    }
  }

  "    Use insulated wire, as it {reason}\n"
}

fn side_text(traced: Board, route: Route) -> Text {
  match route.gap.side(traced) {
    some(side) => "on the {side.name}"
    none if route.gap.is_through_board => "through the board"
    none => "on either side"
  }
}

// The size of the gap, and then a line for each end.
fn way_text(traced: Board, route: Route) -> Text {
  gap = route.gap
  size = if gap.length == 0 {
    "where they overlap"
  } else {
    "across a gap of {lengths.text(gap.length)}"
  }

  "{size}:\n"
    + "    from {point_text(route.way.from)} on {shape_text(traced.shapes[gap.from])}\n"
    + "    to {point_text(route.way.to)} on {shape_text(traced.shapes[gap.to])}\n"
}

fn shape_text(shape: Shape) -> Text {
  what = match shape.kind {
    :pad(name, side) => "{side.name} pad {name}"
    :rectangle(side) => "{side.name} rectangle"
    :line(side) => "{side.name} line"
    :hole => "plated hole"
  }

  place = match shape.figure.core {
    :segment(segment) if segment.from == segment.to => "at {point_text(segment.from)}"
    :segment(segment) => "from {point_text(segment.from)} to {point_text(segment.to)}"
    :rectangle(rectangle) => "from {point_text(rectangle.low)} to {point_text(rectangle.high)}"
  }

  "{what} {place} ({shape.source})"
}

fn nets_text(traced: Board, pads: [ShapeId]) -> Text {
  nets = Set.of(pads.filter_map(pad => traced.shapes[pad].net)).keys().sorted()
  if nets.is_empty() { "no net" } else { nets.map(net => traced.net_names[net]).join(", ") }
}

fn pads_text(traced: Board, pads: [ShapeId]) -> Text {
  pads.map(pad => pad_name(traced, pad)).join(" ")
}

fn pad_name(traced: Board, pad: ShapeId) -> Text {
  traced.shapes[pad].pad_name() else panic("only pads are listed")
}
