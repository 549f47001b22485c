// Plans a board's repair: what to cut, and then what to bridge.
import ./board { Board, NetId, ShapeId }
import ./circuit { NodeId }
import ./cuts
import ./findings { Findings }
import ./links { Index, Links }
import ./routes { Route }

// The first written shape that a cut one touches, of a net's remaining copper.
pub data Contact { net: NetId, shape: ShapeId }

// A wire has no contacts.
pub data Cut { item: NodeId, contacts: List<Contact> }

pub data Bridge {
  net: NetId,
  route: Route,
  crosses: Size? = none,  // the position of the first bare bridge of another net that it touches
}

pub data Plan {
  cuts: List<Cut>,        // These refer to the board as it was traced,
  bridges: List<Bridge>,  // and these to `remaining`.
  remaining: Board,       // the board once the cuts are made
}

pub fn Plan.of(traced: Board) -> Plan {
  linked = circuit.link(traced, Index.of(traced))
  choice = cuts.choose(traced, linked)
  remaining = circuit.without(traced, Set.of(choice.cuts))
  var bridges = Findings.of(remaining).breaks.flat_map(fault => {
    fault.bridges.map(bridge => Bridge { net: fault.net, route: bridge.route })
  })

  mark_crossings(edit bridges, remaining)
  Plan {
    cuts: choice.cuts.map(item => Cut { item, contacts: contacts(traced, linked, choice, item) }),
    bridges,
    remaining,
  }
}

fn contacts(traced: Board, linked: Links, choice: cuts.Choice, item: NodeId) -> List<Contact> {
  if circuit.wire_at(traced, item) is not none { return [] }
  var found =
    linked[item].filter_map(shape => choice.owners[shape].map(net => Contact { net, shape }))
  found.sort_by(contact => (contact.net, contact.shape))
  found.dedup_by(contact => contact.net)
  found
}

fn Bridge.is_bare(self) -> Bool { @route.obstacles.is_empty() and @crosses is none }

fn mark_crossings(edit bridges: List<Bridge>, remaining: Board) {
  probes = bridges.map(bridge => routes.probe(bridge.route.gap, bridge.route.way, remaining))
  laid = Board { shapes: probes, wires: [], net_names: [] }
  index = Index.of(laid)
  for at in 0..bridges.size {
    if not bridges[at].is_bare() { continue }
    crossed = index.touching(laid, laid.shapes[at]).filter(other => {
      other < at and bridges[other].is_bare() and bridges[other].net != bridges[at].net
    })

    bridges[at].crosses = crossed.min()
  }
}
