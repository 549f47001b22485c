// A traced board, and the rule for which of its shapes are joined directly.
import ./figure { Figure }

// Positions in a board's lists. Shapes and nets are in the order that they were first written.
pub type ShapeId = Size
pub type NetId = Size

pub type Side = top | bottom

// A pad is a disc or a rectangle that has a name.
pub type Kind = pad(name: Text, side: Side) | rectangle(Side) | line(Side) | hole

// Where something was written.
pub data Source { file: Text, line: Int }

pub Source is Shown {
  fn text(self) -> Text { "{@file}:{@line}" }
}

pub data Shape {
  kind: Kind,
  figure: Figure,
  source: Source,
  net: NetId? = none,  // Only a pad that's in the wiring list has one.
}

// An insulated wire between two pads.
pub data Wire { from: ShapeId, to: ShapeId, source: Source }

pub data Board { shapes: List<Shape>, wires: List<Wire>, net_names: List<Text> }

// A plated hole has none, since it's on both.
pub fn Shape.side(self) -> Side? {
  match @kind {
    :pad(_, side) | :rectangle(side) | :line(side) => side
    :hole => none
  }
}

pub fn Shape.pad_name(self) -> Str? {
  if @kind is :pad(name, _) { name } else { none }
}

pub spec fn Shape.is_on(self, side: Side) -> Bool {
  match @kind {
    :pad(_, its_side) | :rectangle(its_side) | :line(its_side) => its_side == side
    :hole => true
  }
}

pub spec fn Shape.is_on_a_side_with(self, other: Shape) -> Bool {
  (@is_on(:top) and other.is_on(:top)) or (@is_on(:bottom) and other.is_on(:bottom))
}

pub fn Shape.shares_side(self, other: Shape) -> Bool {
  @side() is none or other.side() is none or @side() == other.side()
}

// The spec's rule: they share a point, and are on the same side.
pub spec fn Shape.is_in_contact(self, other: Shape) -> Bool {
  @figure.shares_a_place(other.figure) and @is_on_a_side_with(other)
}

pub fn Shape.touches(self, other: Shape) -> Bool {
  claim never panics
  claim result == @is_in_contact(other)

  @shares_side(other) and @figure.touches(other.figure)
}

pub fn Wire.joins(self, a: ShapeId, b: ShapeId) -> Bool {
  (@from == a and @to == b) or (@from == b and @to == a)
}

pub fn Board.pads(self) -> List<ShapeId> {
  claim every id: ShapeId {
    result.has(id) == (id < @shapes.size and @shapes[id].kind is :pad(_, _))
  }

  var pads = List<ShapeId>()
  for id, shape in @shapes {
    if shape.kind is :pad(_, _) { pads.push(id) }
  }

  pads
}

// The net that the wiring list puts this shape in, if it's a pad.
pub spec fn Board.listed_net(self, id: ShapeId) -> NetId? {
  if id < @shapes.size and @shapes[id].kind is :pad(_, _) { @shapes[id].net } else { none }
}

pub fn Board.is_listed(self, id: ShapeId) -> Bool {
  claim result == (@listed_net(id) is not none)

  @shapes[id].kind is :pad(_, _) and @shapes[id].net is not none
}

// The pads that are in the wiring list.
pub fn Board.listed_pads(self) -> List<ShapeId> {
  claim every id: ShapeId { result.has(id) == (@listed_net(id) is not none) }

  @pads().filter(pad => @shapes[pad].net is not none)
}

pub fn Board.net_of(self, pad: ShapeId) -> NetId {
  @shapes[pad].net else panic("the pad is in the wiring list")
}
