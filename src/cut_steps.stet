// What a plan says about each cut: the nets that it touches, and a pin that would undo it.
import ./board { Board, NetId, ShapeId }
import ./circuit { Neighbors, NodeId }
import ./cuts { Choice }

// The first written shape that a cut one touches, of a net's remaining copper.
pub data Contact { net: NetId, shape: ShapeId }

// Two pads that a pin through a hole could be soldered to.
pub data Pin { top: ShapeId, bottom: ShapeId }

pub data CutStep {
  item: NodeId,
  contacts: List<Contact>,  // A wire has none.
  unsafe_pin: Pin?,         // the first that would join two nets again, if the item is a hole
}

pub fn CutStep.of(traced: Board, neighbors: Neighbors, choice: Choice, item: NodeId) -> CutStep {
  proved require circuit.describes(neighbors, traced),
    cuts.are_owners(choice.owners, traced, choice.cuts)
  claim result.item == item and warns_of_pin(result.unsafe_pin, traced, choice.cuts, item)

  CutStep {
    item,
    contacts: contacts(traced, neighbors, choice, item),
    unsafe_pin: unsafe_pin(traced, neighbors, choice, item),
  }
}

fn contacts(traced: Board, neighbors: Neighbors, choice: Choice, item: NodeId) -> List<Contact> {
  if circuit.wire_at(traced, item) is not none { return [] }
  var found =
    neighbors[item].filter_map(shape => choice.owners[shape].map(net => Contact { net, shape }))
  found.sort_by(contact => (contact.net, contact.shape))
  found.dedup_by(contact => contact.net)
  found
}

// Whether the item is a hole that touches both pads, and the cuts leave them in different nets.
spec fn Pin.would_short(self, traced: Board, made: [NodeId], item: NodeId) -> Bool {
  opaque
  traced.shapes.get(item)?.kind == :hole
    and traced.shapes.get(@top)?.kind is some(:pad(_, :top))
    and traced.shapes.get(@bottom)?.kind is some(:pad(_, :bottom))
    and circuit.are_adjacent(traced, item, @top)
    and circuit.are_adjacent(traced, item, @bottom)
    and any ours: NetId {
      any theirs: NetId {
        ours != theirs
          and circuit.reaches(traced, made, ours, @top)
          and circuit.reaches(traced, made, theirs, @bottom)
      }
    }
}

// Whether a pin that would make a short is named, if there is one.
pub spec fn warns_of_pin(named: Pin?, traced: Board, made: [NodeId], item: NodeId) -> Bool {
  opaque
  match named {
    some(pin) => pin.would_short(traced, made, item)
    none => every pin: Pin { not pin.would_short(traced, made, item) }
  }
}

fn unsafe_pin(traced: Board, neighbors: Neighbors, choice: Choice, item: NodeId) -> Pin? {
  proved require circuit.describes(neighbors, traced),
    cuts.are_owners(choice.owners, traced, choice.cuts)
  claim warns_of_pin(result, traced, choice.cuts, item)

  if traced.shapes.get(item)?.kind != :hole { return none }
  owners = choice.owners
  live = neighbors[item].filter(shape => owners[shape] is not none)
  prove every shape in live {
    owners.get(shape) is some(some(net)) and circuit.reaches(traced, choice.cuts, net, shape)
  }

  tops = live.filter(shape => traced.shapes[shape].kind is :pad(_, :top))
  bottoms = live.filter(shape => traced.shapes[shape].kind is :pad(_, :bottom))
  prove every pin: Pin {
    if pin.would_short(traced, choice.cuts, item) {
      neighbors[item].has(pin.top)
        and neighbors[item].has(pin.bottom)
        and live.has(pin.top)
        and live.has(pin.bottom)
    }
  }

  prove every pin: Pin {
    if pin.would_short(traced, choice.cuts, item) {
      tops.has(pin.top) and bottoms.has(pin.bottom) and owners[pin.top] != owners[pin.bottom]
    }
  }

  first = Pin { top: try tops.min(), bottom: try bottoms.min() }
  if bottoms.filter(pad => owners[pad] != owners[first.top]).min() is some(bottom) {
    return Pin { ..first, bottom }
  }

  // All the bottom pads are in the first top pad's net.
  Pin { ..first, top: try tops.filter(pad => owners[pad] != owners[first.top]).min() }
}
