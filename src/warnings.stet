// Decides which bridges need insulated wire, by the one rule that a report and a plan share.
import ./board { Board, NetId, ShapeId }
import ./breaks { Break, Bridge }
import ./crossings { Crossing, Crossings }
import ./groups { GroupId }
import ./routes { Route }

part proofs/warnings

// A bridge along its own route, or along its alternative.
pub data Candidate { net: NetId, bridge: read Bridge, route: read Route, is_alternative: Bool }

// Why a bridge needs insulated wire.
pub type Warning = passes_over(SomeShapes) | crosses(Crossing)

pub type SomeShapes = List<ShapeId> where it.size > 0

// A bridge can be bare if it has no warning.
pub data Advice { candidate: Candidate, warning: Warning? }

// The breaks' bridges and alternatives, in the order that they're printed.
pub fn candidates_in(faults: [Break]) -> List<Candidate> {
  claim every candidate in result {
    any fault in faults { candidate.is_in(fault) }
  }

  claim every fault in faults {
    every bridge in fault.bridges {
      every route: Route {
        if bridge.route == route or bridge.alternative == route {
          any candidate in result { candidate.net == fault.net and candidate.route == route }
        }
      }
    }
  }

  var found = List<Candidate>()
  for fault in faults {
    for bridge in fault.bridges {
      found.push(Candidate { net: fault.net, bridge, route: bridge.route, is_alternative: false })
      if bridge.alternative is some(route) {
        found.push(Candidate { net: fault.net, bridge, route, is_alternative: true })
      }
    }
  }

  found
}

// Lays the bridges in order, and gives each its first reason to be insulated, if it has one.
// `is_loose` says for each shape whether a bare bridge may lie on it.
pub fn advise(
  take candidates: List<Candidate>,
  traced: Board,
  group_of: [GroupId],
  is_loose: [Bool],
) -> List<Advice> {
  claim result.size == candidates.size
    and every at, advice in result { advice.candidate == candidates[at] }
  claim every at in 0..result.size { names_right_copper(result, at, group_of, is_loose) }
  claim are_apart(result, traced)

  var crossed = watch_crossings(candidates, traced, is_loose)
  var live = LiveCopper { group_of }, laid = List<Advice>()
  for at, candidate in candidates {
    invariant laid.size == at and every i, advice in laid { advice.candidate == candidates[i] }
    invariant every i in 0..at { names_right_copper(laid, i, group_of, is_loose) }
    invariant live.is_under(laid)
    invariant are_apart(laid, traced) and has_marked(crossed, laid)

    obstacles = candidate.route.obstacles
    warning = passing_over(obstacles.filter(shape => not is_loose[shape]))
      else crossed.first[at].map(crossing => Warning.crosses(crossing))
      else passing_over(obstacles.filter(shape => live.would_short(shape, candidate.net)))
    if warning is none {
      crossed.lay_bare(at)
      live.add(obstacles, candidate.net)
    }

    laid.push(Advice { candidate, warning })
  }

  laid
}

fn passing_over(take shapes: List<ShapeId>) -> Warning? {
  if shapes.is_empty() { none } else { :passes_over(shapes) }
}

// A bridge over copper that isn't loose has its warning already, whatever it crosses.
fn watch_crossings(candidates: [Candidate], traced: Board, is_loose: [Bool]) -> Crossings {
  claim result.nets.size == candidates.size and every at, candidate in candidates {
    result.nets[at] == candidate.net and result.probes[at] == candidate.route.probe(traced)
  }

  claim every at, candidate in candidates {
    result.watches(at) or any shape in candidate.route.obstacles { is_loose.get(shape) != true }
  }

  positions = List.filled_by(candidates.size, at => Size(at))
  Crossings(
    candidates.map(candidate => candidate.net),
    candidates.map(candidate => candidate.route.probe(traced)),
    positions.filter(at => candidates[at].route.obstacles.all(shape => is_loose[shape])),
  )
}

// The groups of loose copper that bare bridges lie on, and those bridges' nets.
data LiveCopper { group_of: [GroupId], nets: Map<GroupId, NetId> = Map() }

fn LiveCopper.would_short(self, shape: ShapeId, net: NetId) -> Bool {
  @nets.get(@group_of[shape]) is some(other) and other != net
}

fn LiveCopper.add(edit self, shapes: [ShapeId], net: NetId) {
  claim every group: GroupId {
    @nets.get(group)
      == if shapes.any(shape => @group_of.get(shape) == group) {
        some(net)
      } else {
        (old @nets).get(group)
      }
  }

  for shape in shapes { @nets[@group_of[shape]] = net }
}

pub spec fn Candidate.is_in(self, fault: Break) -> Bool {
  @net == fault.net
    and fault.bridges.has(@bridge)
    and if @is_alternative { @bridge.alternative == @route } else { @bridge.route == @route }
}

pub spec fn warns_of(warning: Warning?, shape: ShapeId) -> Bool {
  warning is some(:passes_over(shapes)) and shapes.has(shape)
}

// Whether no two nets' bare bridges touch.
pub spec fn are_apart(laid: [Advice], traced: Board) -> Bool {
  every at, later in laid {
    every earlier in laid[..at] {
      if later.warning is none
          and earlier.warning is none
          and later.candidate.net != earlier.candidate.net {
        not later.candidate.route.probe(traced).is_in_contact(earlier.candidate.route.probe(traced))
      }
    }
  }
}

pub spec fn Advice.is_bare_on(self, group: GroupId?, group_of: [GroupId]) -> Bool {
  @warning is none and any shape in @candidate.route.obstacles { group_of.get(shape) == group }
}

// Whether the bridge at `at` is warned of just its obstacles that aren't loose. If it has none and
// crosses nothing, it's warned of just those that an earlier bridge of another net has made live.
pub spec fn names_right_copper(
  laid: [Advice],
  at: Int,
  group_of: [GroupId],
  is_loose: [Bool],
) -> Bool {
  advice = laid.get(at) else return false
  obstacles = advice.candidate.route.obstacles
  is_clear = advice.warning is not some(:crosses(_))
    and every shape in obstacles { is_loose.get(shape) == true }
  every shape: ShapeId {
    warns_of(advice.warning, shape)
      == (obstacles.has(shape)
        and if is_clear {
          any i in 0..at {
            laid[i].candidate.net != advice.candidate.net
              and laid[i].is_bare_on(group_of.get(shape), group_of)
          }
        } else {
          is_loose.get(shape) != true
        })
  }
}
