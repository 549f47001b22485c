// Finds which of the report's bridges need insulated wire because they touch another net's.
import ./board { Board, NetId }
import ./breaks { Break }
import ./links { Index }
import ./nearest { Gap }
import ./routes { Route }

// For each such bridge, by its net and its gap, the net of the first bare one that it touches.
pub type Crossings = Map<(NetId, Gap), NetId>

// A bridge or an alternative.
data Candidate { net: NetId, route: Route }

pub fn find(traced: Board, faults: [Break]) -> Crossings {
  clear = with_clear_ways(faults)
  probes = clear.map(candidate => routes.probe(candidate.route.gap, candidate.route.way, traced))
  laid = Board { shapes: probes, wires: [], net_names: [] }
  index = Index.of(laid)
  var crossed: List<NetId?> = List.filled(clear.size, none), found = Map<(NetId, Gap), NetId>()

  // Only the bare bridges search, since any number of nets can have theirs at the same place.
  for at, candidate in clear {
    if crossed[at] is some(net) {
      found[(candidate.net, candidate.route.gap)] = net
      continue
    }

    for other in index.near(laid, laid.shapes[at]) {
      is_open = other > at and clear[other].net != candidate.net and crossed[other] is none
      if is_open and laid.shapes[other].touches(laid.shapes[at]) { crossed[other] = candidate.net }
    }
  }

  found
}

// Those that pass over no other copper, in the order that they're printed.
fn with_clear_ways(faults: [Break]) -> List<Candidate> {
  var clear = List<Candidate>()
  for fault in faults {
    for bridge in fault.bridges {
      if bridge.route.obstacles.is_empty() {
        clear.push(Candidate { net: fault.net, route: bridge.route })
      }

      if bridge.alternative is some(route) and route.obstacles.is_empty() {
        clear.push(Candidate { net: fault.net, route })
      }
    }
  }

  clear
}
