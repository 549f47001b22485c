// Finds which of the report's bridges need insulated wire because they touch another net's.
import ./board { Board, NetId }
import ./breaks { Break }
import ./nearest { Gap }
import ./routes { Route }
import ./shape_index { Index }

// For each such bridge, by its net and its gap, the net of the first bare one that it touches.
pub type Crossings = Map<(NetId, Gap), NetId>

// A bridge or an alternative.
data Candidate { net: NetId, route: Route }

spec fn Candidate.is_in(self, fault: Break) -> Bool {
  opaque
  fault.net == @net
    and any bridge in fault.bridges { bridge.route == @route or bridge.alternative == @route }
}

// Whether it's in one of the breaks, and passes over no other copper.
spec fn Candidate.is_clear_in(self, faults: [Break]) -> Bool {
  @route.obstacles.is_empty() and any fault in faults { @is_in(fault) }
}

spec fn Candidate.touches(self, other: Candidate, traced: Board) -> Bool {
  @route.probe(traced).is_in_contact(other.route.probe(traced))
}

pub fn find(traced: Board, faults: [Break]) -> Crossings {
  // No two nets' bridges touch unless one has a warning.
  claim every a: Candidate {
    every b: Candidate {
      if a.is_clear_in(faults)
          and b.is_clear_in(faults)
          and a.net != b.net
          and a.touches(b, traced) {
        result.has((a.net, a.route.gap)) or result.has((b.net, b.route.gap))
      }
    }
  }

  clear = faults.flat_map(candidates).filter(candidate => candidate.route.obstacles.is_empty())
  prove every candidate: Candidate {
    if candidate.is_clear_in(faults) { clear.has(candidate) }
  }

  probes = clear.map(candidate => candidate.route.probe(traced))
  index = Index.of(probes)
  var crossed: List<NetId?> = List.filled(clear.size, none), found = Map<(NetId, Gap), NetId>()

  // Only the bare bridges search, since any number of nets can have theirs at the same place.
  for at, candidate in clear {
    invariant crossed.size == clear.size and every i in 0..at {
      found.has((clear[i].net, clear[i].route.gap)) or every j in i + 1..clear.size {
        if clear[j].net != clear[i].net and probes[i].is_in_contact(probes[j]) {
          crossed[j] is not none
        }
      }
    }

    invariant every i in 0..at {
      crossed[i] is none or found.has((clear[i].net, clear[i].route.gap))
    }

    if crossed[at] is some(net) {
      found[(candidate.net, candidate.route.gap)] = net
      continue
    }

    spec before = crossed
    nearby = index.near(probes, probes[at])
    for done, other in nearby {
      invariant crossed.size == clear.size
        and every i in 0..clear.size { crossed[i] == before[i] or (i > at and before[i] is none) }

      invariant every j in nearby[..done] {
        if at < j < clear.size
            and clear[j].net != candidate.net
            and probes[at].is_in_contact(probes[j]) {
          crossed[j] is not none
        }
      }

      is_open = other > at and clear[other].net != candidate.net and crossed[other] is none
      if is_open and probes[at].touches(probes[other]) { crossed[other] = candidate.net }
    }
  }

  found
}

// The break's bridges and alternatives, in the order that they're printed.
fn candidates(fault: Break) -> List<Candidate> {
  claim every candidate: Candidate {
    if candidate.is_in(fault) { result.has(candidate) }
  }

  var found = List<Candidate>()
  for bridge in fault.bridges {
    found.push(Candidate { net: fault.net, route: bridge.route })
    if bridge.alternative is some(route) { found.push(Candidate { net: fault.net, route }) }
  }

  found
}
