// Why what's decided group by group is right for the board's copper.
part of bridge_steps

spec fn are_from(steps: [BridgeStep], laid: [Advice]) -> Bool {
  steps.size == laid.size and every at, step in steps {
    step.net == laid[at].candidate.net
      and step.route == laid[at].candidate.route
      and step.warning == laid[at].warning
      and step.alternative == laid[at].candidate.bridge.alternative
  }
}

proof fn warnings_follow_copper(
  steps: [BridgeStep],
  laid: [Advice],
  remaining: Board,
  group_of: [GroupId],
  loose: [Bool],
) {
  require group_of.size == remaining.shapes.size, findings.follows_copper(remaining, group_of)
  require every step in steps { step.route.lists_obstacles(remaining, group_of) }
  require loose.size == group_of.size,
    every shape in 0..loose.size { loose[shape] == is_loose(remaining, shape) }
  require are_from(steps, laid)
  require every at in 0..laid.size { warnings.names_right_copper(laid, at, group_of, loose) }
  claim share_no_copper(steps, remaining)
  claim leave_out_loose(steps, remaining)
  claim warn_of_pads_copper(steps, remaining)

  prove every at, step in steps {
    every shape: ShapeId {
      laid[at].candidate.route.obstacles.has(shape) == step.would_join(remaining, shape)
    }
  }
}

proof fn alternatives_follow_copper(steps: [BridgeStep], remaining: Board, group_of: [GroupId]) {
  require group_of.size == remaining.shapes.size, findings.follows_copper(remaining, group_of)
  require every step in steps {
    breaks.is_alternative(step.alternative?.gap, step.route.gap, remaining, group_of)
  }

  claim every step in steps { step.has_right_alternative(remaining) }
}
