// Plans a board's repair: what to cut, and then what to bridge.
import ./board { Board, NetId, ShapeId }
import ./breaks
import ./circuit { NodeId, has_short, is_called_for }
import ./cut_steps { CutStep }
import ./cuts
import ./findings { Findings }
import ./groups { GroupId }
import ./links
import ./nearest { Gap }
import ./routes { Route }
import ./shape_index { Index }

part proofs/loose

pub data BridgeStep {
  net: NetId,
  route: Route,           // Its obstacles are just those that the plan warns of.
  crosses: Size? = none,  // the position of the first bare bridge of another net that it touches

  // This is always insulated, so it has no warning, and causes none.
  alternative: Route?,
}

pub data Plan {
  cuts: List<CutStep>,        // These refer to the board as it was traced,
  bridges: List<BridgeStep>,  // and these to `remaining`.
  remaining: Board,           // the board once the cuts are made
}

pub spec fn Plan.cut_items(self) -> [NodeId] { @cuts.map(cut => cut.item) }

spec fn is_loose(remaining: Board, shape: ShapeId) -> Bool {
  opaque
  every id, pad in remaining.shapes {
    if pad.kind is :pad(_, _) { not links.conducts(remaining, id, shape) }
  }
}

// Whether the bridge passes over the shape, and neither of its ends is connected to it.
spec fn BridgeStep.would_join(self, remaining: Board, shape: ShapeId) -> Bool {
  @route.passes_over(remaining, shape)
    and not links.conducts(remaining, @route.gap.from, shape)
    and not links.conducts(remaining, @route.gap.to, shape)
}

// Whether the bridge is bare, and lies on other copper that's connected to the shape.
spec fn BridgeStep.makes_live(self, remaining: Board, shape: ShapeId) -> Bool {
  @is_bare() and any under in 0..remaining.shapes.size {
    @would_join(remaining, under) and links.conducts(remaining, under, shape)
  }
}

// Whether each bridge is warned of all the copper in its way that isn't loose.
spec fn warn_of_pads_copper(bridges: [BridgeStep], remaining: Board) -> Bool {
  opaque
  every bridge in bridges {
    every shape in 0..remaining.shapes.size {
      if not is_loose(remaining, shape) {
        bridge.route.obstacles.has(shape) == bridge.would_join(remaining, shape)
      }
    }
  }
}

// Whether no bare bridge lies on copper that an earlier one of another net has made live.
spec fn share_no_copper(bridges: [BridgeStep], remaining: Board) -> Bool {
  opaque
  every at, bridge in bridges {
    every earlier in 0..at {
      every shape in 0..remaining.shapes.size {
        if bridge.is_bare()
            and bridge.would_join(remaining, shape)
            and bridges[earlier].makes_live(remaining, shape) {
          bridges[earlier].net == bridge.net
        }
      }
    }
  }
}

// Whether a bridge is only warned of loose copper that another net has made live, and only if it
// has no other warning.
spec fn leave_out_loose(bridges: [BridgeStep], remaining: Board) -> Bool {
  opaque
  every at, bridge in bridges {
    every shape in bridge.route.obstacles {
      if is_loose(remaining, shape) {
        bridge.crosses is none
          and (every other in bridge.route.obstacles { is_loose(remaining, other) })
          and any earlier in 0..at {
            bridges[earlier].net != bridge.net and bridges[earlier].makes_live(remaining, shape)
          }
      }
    }
  }
}

// Whether a wire across the gap would stay on one side, and join just what the bridge does.
spec fn BridgeStep.is_replaced_by(self, gap: Gap, remaining: Board) -> Bool {
  gap.is_possible(remaining)
    and not gap.is_through_board
    and links.conducts(remaining, @route.gap.from, gap.from)
    and links.conducts(remaining, @route.gap.to, gap.to)
}

// Any alternative can replace the bridge. One through the board has the shortest that could.
spec fn BridgeStep.has_right_alternative(self, remaining: Board) -> Bool {
  opaque
  (if @alternative is some(route) { @is_replaced_by(route.gap, remaining) }) and every rival: Gap {
    if @route.gap.is_through_board and @is_replaced_by(rival, remaining) {
      nearest.matches(@alternative?.gap, rival)
    }
  }
}

pub fn Plan.of(traced: Board) -> Plan {
  // There's a plan unless cutting everything but the pads would still leave a short.
  claim fails == has_short(traced, circuit.items(traced))

  // The cuts leave no short, and none is spare.
  claim if succeeds { not has_short(traced, result.cut_items()) }
  claim if succeeds {
    every item in result.cut_items() { is_called_for(traced, result.cut_items(), item) }
  }

  // No pad is cut, and a board with no short gets no cuts.
  claim if succeeds {
    every cut in result.cuts { traced.shapes.get(cut.item)?.kind is not some(:pad(_, _)) }
  }

  claim if succeeds and not has_short(traced, []) { result.cuts.is_empty() }

  // Soldering a pin in a cut hole only brings a short back if its step has a warning.
  claim if succeeds {
    every cut in result.cuts {
      cut_steps.warns_of_pin(cut.unsafe_pin, traced, result.cut_items(), cut.item)
    }
  }

  // No two nets' bare bridges touch.
  claim if succeeds { are_apart(result.bridges, result.remaining) }

  // Nor does any copper that they pass over join them.
  claim if succeeds { share_no_copper(result.bridges, result.remaining) }

  // Loose copper is left out of the warnings where that's safe, and no other copper is.
  claim if succeeds { leave_out_loose(result.bridges, result.remaining) }
  claim if succeeds { warn_of_pads_copper(result.bridges, result.remaining) }

  // Nobody has to drill where a wire on one side would do, and either choice joins the same copper.
  claim if succeeds {
    every bridge in result.bridges { bridge.has_right_alternative(result.remaining) }
  }

  neighbors = circuit.find_neighbors(traced, Index.of(traced.shapes))
  choice = cuts.choose(traced, neighbors)
  remaining = circuit.without(traced, Set.of(choice.cuts))
  found = Findings.of(remaining)
  var bridges = found.breaks.flat_map(fault => {
    fault.bridges.map(bridge => BridgeStep {
      net: fault.net,
      route: bridge.route,
      alternative: bridge.alternative,
    })
  })

  settle_warnings(edit bridges, remaining, found.group_of)
  proof alternatives_follow_copper(bridges, remaining, found.group_of)
  plan = Plan {
    cuts: choice.cuts.map(item => CutStep.of(traced, neighbors, choice, item)),
    bridges,
    remaining,
  }

  prove plan.cut_items() == choice.cuts
  prove every item in choice.cuts { has_short(traced, []) } by {
    circuit.fewer_cuts_part_nothing(traced, choice.cuts.filter(other => other != item), [])
  }

  plan
}

fn BridgeStep.is_bare(self) -> Bool { @route.obstacles.is_empty() and @crosses is none }

spec fn are_apart(bridges: [BridgeStep], remaining: Board) -> Bool {
  every at, bridge in bridges {
    every earlier in bridges[..at] {
      if bridge.is_bare() and earlier.is_bare() and bridge.net != earlier.net {
        not bridge.route.probe(remaining).is_in_contact(earlier.route.probe(remaining))
      }
    }
  }
}

// Lays the bridges in order, and leaves each with its first reason to be insulated, if it has one.
fn settle_warnings(edit bridges: List<BridgeStep>, remaining: Board, group_of: [GroupId]) {
  proved require group_of.size == remaining.shapes.size,
    findings.follows_copper(remaining, group_of)
  proved require every bridge in bridges { bridge.route.lists_obstacles(remaining, group_of) }
  claim are_apart(bridges, remaining)
  claim share_no_copper(bridges, remaining)
  claim leave_out_loose(bridges, remaining)
  claim warn_of_pads_copper(bridges, remaining)
  claim bridges.size == (old bridges).size and every at, bridge in old bridges {
    bridges[at].route.gap == bridge.route.gap and bridges[at].alternative == bridge.alternative
  }

  probes = bridges.map(bridge => bridge.route.probe(remaining))
  index = Index.of(probes)
  with_pads = Set.of(remaining.pads().map(pad => group_of[pad]))  // The other groups are loose.
  var made_live = Map<GroupId, NetId>()  // the loose groups under the bare bridges so far
  spec reported = bridges
  for at in 0..bridges.size {
    invariant every i in at..bridges.size { bridges[i] == reported[i] }
    invariant every i in 0..at { is_settled(bridges, reported, i, group_of, with_pads) }
    invariant every i in 0..at {
      if bridges[i].is_bare() {
        every shape in reported[i].route.obstacles {
          made_live.get(group_of[shape]) == bridges[i].net
        }
      }
    }

    invariant every group, net in made_live {
      any i in 0..at {
        bridges[i].net == net and lies_on(bridges[i], reported[i], group_of, group)
      }
    }

    // No two nets' bare bridges so far touch.
    invariant every i in 0..at {
      every j in 0..i {
        if bridges[i].is_bare() and bridges[j].is_bare() and bridges[i].net != bridges[j].net {
          not probes[i].is_in_contact(probes[j])
        }
      }
    }

    net = bridges[at].net
    passed = replace(edit bridges[at].route.obstacles, [])
    bridges[at].route.obstacles = passed.filter(shape => with_pads.has(group_of[shape]))
    if not bridges[at].is_bare() { continue }

    crossed = index.touching(probes, probes[at]).filter(other => {
      other < at and bridges[other].is_bare() and bridges[other].net != net
    })

    bridges[at].crosses = crossed.min()
    if not bridges[at].is_bare() { continue }

    // Loose copper would short two nets if both of their bridges were bare on it.
    bridges[at].route.obstacles =
      passed.filter(shape => made_live.get(group_of[shape]) is some(other) and other != net)
    if not bridges[at].is_bare() { continue }

    spec live_before = made_live
    for done, shape in passed {
      invariant every group: GroupId {
        made_live.get(group)
          == if passed[..done].any(under => group_of.get(under) == group) {
            some(net)
          } else {
            live_before.get(group)
          }
      }

      made_live[group_of[shape]] = net
    }
  }

  proof warnings_follow_copper(bridges, reported, remaining, group_of, with_pads)
}

proof fn alternatives_follow_copper(bridges: [BridgeStep], remaining: Board, group_of: [GroupId]) {
  require group_of.size == remaining.shapes.size, findings.follows_copper(remaining, group_of)
  require every bridge in bridges {
    breaks.is_alternative(bridge.alternative?.gap, bridge.route.gap, remaining, group_of)
  }

  claim every bridge in bridges { bridge.has_right_alternative(remaining) }
}
