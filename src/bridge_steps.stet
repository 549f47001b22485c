// What a plan says about each bridge, once its cuts are made.
import ./board { Board, NetId, ShapeId }
import ./breaks
import ./findings { Findings }
import ./groups { GroupId }
import ./links
import ./nearest { Gap }
import ./routes { Route }
import ./warnings { Advice, Warning, warns_of }

part proofs/bridge_steps

pub data BridgeStep {
  net: NetId,
  route: Route,
  warning: Warning?,
  alternative: Route?,  // This is always insulated, so it has no warning, and causes none.
}

pub fn find(remaining: Board) -> List<BridgeStep> {
  claim are_apart(result, remaining) and share_no_copper(result, remaining)
  claim leave_out_loose(result, remaining) and warn_of_pads_copper(result, remaining)
  claim every bridge in result { bridge.has_right_alternative(remaining) }

  found = Findings.of(remaining)
  candidates =
    warnings.candidates_in(found.breaks).filter(candidate => not candidate.is_alternative)
  prove every candidate in candidates {
    breaks.is_alternative(
      candidate.bridge.alternative?.gap,
      candidate.route.gap,
      remaining,
      found.group_of,
    )
  }

  loose = find_loose(remaining, found.group_of)
  laid = warnings.advise(candidates, remaining, found.group_of, loose)
  spec advised = laid
  steps = steps_from(laid)
  proof warnings_follow_copper(steps, advised, remaining, found.group_of, loose)
  proof alternatives_follow_copper(steps, remaining, found.group_of)
  steps
}

// This moves the warnings, which can list a great many shapes.
fn steps_from(take laid: List<Advice>) -> List<BridgeStep> {
  claim are_from(result, old laid)

  var steps = List<BridgeStep>()
  for advice in take laid {
    candidate = advice.candidate
    steps.push(BridgeStep {
      net: candidate.net,
      route: candidate.route,
      warning: advice.warning,
      alternative: candidate.bridge.alternative,
    })
  }

  steps
}

// For each shape, whether it's connected to no pad.
fn find_loose(remaining: Board, group_of: [GroupId]) -> List<Bool> {
  proved require group_of.size == remaining.shapes.size,
    findings.follows_copper(remaining, group_of)
  claim result.size == group_of.size
  claim every shape in 0..result.size { result[shape] == is_loose(remaining, shape) }

  with_pads = Set.of(remaining.pads().map(pad => group_of[pad]))
  group_of.map(group => not with_pads.has(group))
}

// Whether no two nets' bare bridges touch.
pub spec fn are_apart(bridges: [BridgeStep], remaining: Board) -> Bool {
  every at, bridge in bridges {
    every earlier in bridges[..at] {
      if bridge.warning is none and earlier.warning is none and bridge.net != earlier.net {
        not bridge.route.probe(remaining).is_in_contact(earlier.route.probe(remaining))
      }
    }
  }
}

spec fn is_loose(remaining: Board, shape: ShapeId) -> Bool {
  opaque
  every id, pad in remaining.shapes {
    if pad.kind is :pad(_, _) { not links.conducts(remaining, id, shape) }
  }
}

// Whether the bridge passes over the shape, and neither of its ends is connected to it.
spec fn BridgeStep.would_join(self, remaining: Board, shape: ShapeId) -> Bool {
  @route.passes_over(remaining, shape)
    and not links.conducts(remaining, @route.gap.from, shape)
    and not links.conducts(remaining, @route.gap.to, shape)
}

// Whether the bridge is bare, and lies on other copper that's connected to the shape.
spec fn BridgeStep.makes_live(self, remaining: Board, shape: ShapeId) -> Bool {
  @warning is none and any under in 0..remaining.shapes.size {
    @would_join(remaining, under) and links.conducts(remaining, under, shape)
  }
}

// Whether each bridge is warned of all the copper in its way that isn't loose.
pub spec fn warn_of_pads_copper(bridges: [BridgeStep], remaining: Board) -> Bool {
  opaque
  every bridge in bridges {
    every shape in 0..remaining.shapes.size {
      if not is_loose(remaining, shape) {
        warns_of(bridge.warning, shape) == bridge.would_join(remaining, shape)
      }
    }
  }
}

// Whether no bare bridge lies on copper that an earlier one of another net has made live.
pub spec fn share_no_copper(bridges: [BridgeStep], remaining: Board) -> Bool {
  opaque
  every at, bridge in bridges {
    every earlier in 0..at {
      every shape in 0..remaining.shapes.size {
        if bridge.warning is none
            and bridge.would_join(remaining, shape)
            and bridges[earlier].makes_live(remaining, shape) {
          bridges[earlier].net == bridge.net
        }
      }
    }
  }
}

// Whether a bridge is only warned of loose copper that another net has made live, and only if it
// has no other warning.
pub spec fn leave_out_loose(bridges: [BridgeStep], remaining: Board) -> Bool {
  opaque
  every at, bridge in bridges {
    every shape: ShapeId {
      if bridge.warning is some(:passes_over(shapes))
          and shapes.has(shape)
          and is_loose(remaining, shape) {
        (every other in shapes { is_loose(remaining, other) }) and any earlier in 0..at {
          bridges[earlier].net != bridge.net and bridges[earlier].makes_live(remaining, shape)
        }
      }
    }
  }
}

// Whether a wire across the gap would stay on one side, and join just what the bridge does.
spec fn BridgeStep.is_replaced_by(self, gap: Gap, remaining: Board) -> Bool {
  gap.is_possible(remaining)
    and not gap.is_through_board
    and links.conducts(remaining, @route.gap.from, gap.from)
    and links.conducts(remaining, @route.gap.to, gap.to)
}

// Any alternative can replace the bridge. One through the board has the shortest that could.
pub spec fn BridgeStep.has_right_alternative(self, remaining: Board) -> Bool {
  opaque
  (if @alternative is some(route) { @is_replaced_by(route.gap, remaining) }) and every rival: Gap {
    if @route.gap.is_through_board and @is_replaced_by(rival, remaining) {
      nearest.matches(@alternative?.gap, rival)
    }
  }
}
