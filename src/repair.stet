// Plans a board's repair: what to cut, and then what to bridge.
import ./board { Board }
import ./bridge_steps {
  BridgeStep, are_apart, leave_out_loose, share_no_copper, warn_of_pads_copper,
}
import ./circuit { NodeId, has_short, is_called_for }
import ./cut_steps { CutStep, warns_of_pin }
import ./cuts
import ./shape_index { Index }

pub data Plan {
  cuts: List<CutStep>,        // These refer to the board as it was traced,
  bridges: List<BridgeStep>,  // and these to `remaining`.
  remaining: Board,           // the board once the cuts are made
}

pub spec fn Plan.cut_items(self) -> [NodeId] { @cuts.map(cut => cut.item) }

pub fn Plan.of(traced: Board) -> Plan {
  // There's a plan unless cutting everything but the pads would still leave a short.
  claim fails == has_short(traced, circuit.items(traced))

  // The cuts leave no short, and none is spare.
  claim if succeeds { not has_short(traced, result.cut_items()) }
  claim if succeeds {
    every item in result.cut_items() { is_called_for(traced, result.cut_items(), item) }
  }

  // No pad is cut, and a board with no short gets no cuts.
  claim if succeeds {
    every cut in result.cuts { traced.shapes.get(cut.item)?.kind is not some(:pad(_, _)) }
  }

  claim if succeeds and not has_short(traced, []) { result.cuts.is_empty() }

  // Soldering a pin in a cut hole only brings a short back if its step has a warning.
  claim if succeeds {
    every cut in result.cuts {
      warns_of_pin(cut.unsafe_pin, traced, result.cut_items(), cut.item)
    }
  }

  // No two nets' bare bridges touch.
  claim if succeeds { are_apart(result.bridges, result.remaining) }

  // Nor does any copper that they pass over join them.
  claim if succeeds { share_no_copper(result.bridges, result.remaining) }

  // Loose copper is left out of the warnings where that's safe, and no other copper is.
  claim if succeeds { leave_out_loose(result.bridges, result.remaining) }
  claim if succeeds { warn_of_pads_copper(result.bridges, result.remaining) }

  // Nobody has to drill where a wire on one side would do, and either choice joins the same copper.
  claim if succeeds {
    every bridge in result.bridges { bridge.has_right_alternative(result.remaining) }
  }

  neighbors = circuit.find_neighbors(traced, Index.of(traced.shapes))
  choice = cuts.choose(traced, neighbors)
  remaining = circuit.without(traced, Set.of(choice.cuts))
  plan = Plan {
    cuts: choice.cuts.map(item => CutStep.of(traced, neighbors, choice, item)),
    bridges: bridge_steps.find(remaining),
    remaining,
  }

  prove plan.cut_items() == choice.cuts
  prove every item in choice.cuts { has_short(traced, []) } by {
    circuit.fewer_cuts_part_nothing(traced, choice.cuts.filter(other => other != item), [])
  }

  plan
}
