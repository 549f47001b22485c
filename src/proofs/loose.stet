// Why the warnings that are settled group by group are right for the board's copper.
part of repair

// Whether the bridge is bare on the group. `reported` is that bridge as the report would give it.
spec fn lies_on(
  bridge: BridgeStep,
  reported: BridgeStep,
  group_of: [GroupId],
  group: GroupId?,
) -> Bool {
  bridge.is_bare() and any shape in reported.route.obstacles { group_of.get(shape) == group }
}

spec fn reaches_pad(shape: ShapeId, group_of: [GroupId], with_pads: Set<GroupId>) -> Bool {
  shape < group_of.size and with_pads.has(group_of[shape])
}

// Whether the bridge at `at` is the reported one, with just the obstacles that a plan keeps.
spec fn is_settled(
  bridges: [BridgeStep],
  reported: [BridgeStep],
  at: Int,
  group_of: [GroupId],
  with_pads: Set<GroupId>,
) -> Bool {
  bridge = bridges.get(at) else return false
  route = reported.get(at)?.route else return false
  is_clear = bridge.crosses is none
    and every shape in route.obstacles { not reaches_pad(shape, group_of, with_pads) }
  bridge.alternative == reported[at].alternative
    and bridge.route.gap == route.gap
    and bridge.route.way == route.way
    and every shape: ShapeId {
      bridge.route.obstacles.has(shape)
        == (route.obstacles.has(shape)
          and if is_clear {
            any i in 0..at {
              bridges[i].net != bridge.net
                and lies_on(bridges[i], reported[i], group_of, group_of.get(shape))
            }
          } else {
            reaches_pad(shape, group_of, with_pads)
          })
    }
}

proof fn warnings_follow_copper(
  bridges: [BridgeStep],
  reported: [BridgeStep],
  remaining: Board,
  group_of: [GroupId],
  with_pads: Set<GroupId>,
) {
  require group_of.size == remaining.shapes.size, findings.follows_copper(remaining, group_of)
  require every bridge in reported { bridge.route.lists_obstacles(remaining, group_of) }
  require every shape in 0..group_of.size {
    with_pads.has(group_of[shape]) != is_loose(remaining, shape)
  }

  require bridges.size == reported.size
  require every i in 0..bridges.size { is_settled(bridges, reported, i, group_of, with_pads) }
  claim share_no_copper(bridges, remaining)
  claim leave_out_loose(bridges, remaining)
  claim warn_of_pads_copper(bridges, remaining)

  prove every i in 0..bridges.size {
    every shape: ShapeId {
      reported[i].route.obstacles.has(shape) == bridges[i].would_join(remaining, shape)
    }
  }
}
