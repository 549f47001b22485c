// Builds a board from the lines of its files, or lists the mistakes in them.
import ./board { Board, Shape, ShapeId, Source, Wire }
import ./syntax

pub data Mistake { source: Source, message: Text }
pub data Rejected { mistakes: List<Mistake> }

pub Mistake is Shown {
  fn text(self) -> Text { "{@source}: {@message}" }
}

data NamedWire { from: Text, to: Text, source: Source }
data NetEntry { net: Text, pad: Text, source: Source }

spec fn NamedWire.has_two_ends(self, pads: Map<Text, ShapeId>) -> Bool {
  @from != @to and pads.has(@from) and pads.has(@to)
}

// Pads' names are looked up at the end, so that lines and files can come in any order.
pub type Loader {
  shapes: List<Shape> = [],
  pads: Map<Text, ShapeId> = Map(),
  wires: List<NamedWire> = [],
  net_entries: List<NetEntry> = [],
  mistakes: List<Mistake> = [],
}

pub spec fn Loader.has_mistakes(self) -> Bool { @mistakes.size > 0 }

pub fn Loader.new() -> Loader { Loader {} }

pub fn Loader.add_line(edit self, line: [u8], source: Source) {
  // A line that can't be read is noted, and no later line makes up for it.
  claim if (old self).has_mistakes() or syntax.parse_line(line) fails _ { @has_mistakes() }

  statement = syntax.parse_line(line) catch bad { return @complain(source, bad.message) }
  match statement else return {
    :copper(kind, figures) => for figure in figures { @add_shape(Shape { kind, figure, source }) }
    :wire(from, to) => @wires.push(NamedWire { from, to, source })
    :net(net, pads) => for pad in pads { @net_entries.push(NetEntry { net, pad, source }) }
  }
}

fn Loader.add_shape(edit self, take shape: Shape) {
  claim if (old self).has_mistakes() { @has_mistakes() }
  claim if (old shape).kind is :pad(name, _) {
    @pads.has(name) and (@has_mistakes() or not (old @pads).has(name))
  }

  if shape.pad_name() is some(name) {
    if @pads.get(name) is some(earlier) {
      return @complain(shape.source, "pad {name} is already traced at {@shapes[earlier].source}")
    }

    @pads[name] = @shapes.size
  }

  @shapes.push(shape)
}

fn Loader.complain(edit self, source: Source, take message: Text) {
  @mistakes.push(Mistake { source, message })
}

pub fn Loader.finish(take self) -> Board {
  // There's no board after a mistake, or if a wire or a net names a pad that isn't there.
  claim if succeeds { not (old self).has_mistakes() }
  claim if succeeds {
    every wire in old @wires { wire.has_two_ends(old @pads) }
  }

  claim if succeeds {
    every entry in old @net_entries { (old @pads).has(entry.pad) }
  }

  // Nor is there if a net has a pad's name, and none of its lines lists that pad.
  claim if succeeds {
    every entry in old @net_entries {
      if (old @pads).has(entry.net) {
        any other in old @net_entries { other.net == entry.net and other.pad == entry.net }
      }
    }
  }

  // A pad whose line couldn't be read would be reported again wherever it's named.
  if not @mistakes.is_empty() { fail Rejected { mistakes: @mistakes } }

  wires = @resolve_wires()
  net_names = @assign_nets()
  if not @mistakes.is_empty() { fail Rejected { mistakes: @mistakes } }

  Board { shapes: @shapes, wires, net_names }
}

fn Loader.find_pad(edit self, name: Str, source: Source) -> ShapeId? {
  if not @pads.has(name) { @complain(source, "no pad is named {name}") }
  @pads.get(name)
}

fn Loader.resolve_wires(edit self) -> List<Wire> {
  var wires = List<Wire>()
  for wire in copy @wires {
    if wire.from == wire.to {
      @complain(wire.source, "the wire has {wire.from} at both ends")
      continue
    }

    ends = (@find_pad(wire.from, wire.source), @find_pad(wire.to, wire.source))
    if ends is (some(from), some(to)) { wires.push(Wire { from, to, source: wire.source }) }
  }

  wires
}

// Marks each listed pad with its net, and returns the nets' names.
fn Loader.assign_nets(edit self) -> List<Text> {
  with_own_pad = nets_with_own_pad(@net_entries)
  var names = List<Text>(), ids = Map<Text, board.NetId>()
  for entry in copy @net_entries {
    invariant @has_mistakes() or every net, _ in ids {
      if @pads.has(net) { with_own_pad.has(net) }
    }

    if not ids.has(entry.net) {
      ids[entry.net] = names.size
      names.push(entry.net)

      // If a net's name was forgotten, its first pad stands in for it, and would go unchecked.
      if @pads.has(entry.net) and not with_own_pad.has(entry.net) {
        @complain(entry.source, "net {entry.net} is named after a pad that it doesn't list")
      }
    }

    pad = @find_pad(entry.pad, entry.source) else continue
    if @shapes[pad].net is some(earlier) {
      @complain(entry.source, "pad {entry.pad} is already in net {names[earlier]}")
    } else {
      @shapes[pad].net = ids[entry.net]
    }
  }

  names
}

// The nets that list a pad with the same name as theirs.
fn nets_with_own_pad(entries: [NetEntry]) -> Set<Text> {
  claim every net: Text {
    result.has(net) == any entry in entries { entry.net == net and entry.pad == net }
  }

  Set.of(entries.filter(entry => entry.pad == entry.net).map(entry => entry.net))
}
