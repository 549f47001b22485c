// A board's groups, shorts and breaks, from which a diagnosis and a plan's bridges are made.
import ./board { Board, NetId, ShapeId }
import ./breaks { Break }
import ./groups { GroupId }
import ./links { Links }
import ./shape_index { Index }
import ./shorts { Short }

part proofs/findings

pub data Findings {
  group_of: List<GroupId>,  // for each shape
  pad_groups: List<List<ShapeId>>,
  shorts: List<Short>,
  shorted_groups: Set<GroupId>,
  breaks: List<Break>,
}

pub spec fn follows_copper(traced: Board, group_of: [GroupId]) -> Bool {
  every a in 0..group_of.size {
    every b in 0..group_of.size { (group_of[a] == group_of[b]) == links.conducts(traced, a, b) }
  }
}

// Listed pads share a group just when they share a net.
pub spec fn matches_list(traced: Board, group_of: [GroupId]) -> Bool {
  every a in 0..group_of.size {
    every b in 0..group_of.size {
      if traced.listed_net(a) is some(ours) and traced.listed_net(b) is some(theirs) {
        (ours == theirs) == (group_of[a] == group_of[b])
      }
    }
  }
}

pub fn Findings.of(traced: Board) -> Findings {
  // Every pad is in exactly one group.
  claim every id, shape in traced.shapes {
    if shape.kind is :pad(_, _) {
      any pads in result.pad_groups { pads.has(id) }
    }
  }

  claim every i, pads in result.pad_groups {
    every j in 0..i {
      every pad in pads { not result.pad_groups[j].has(pad) }
    }
  }

  // Shapes have the same group just when a chain of copper joins them.
  claim links.respects_joins(traced, result.group_of)
  claim follows_copper(traced, result.group_of)

  // The lists hold only pads, which are listed together just when they have the same group.
  claim every pads in result.pad_groups {
    pads.size > 0 and every pad in pads {
      pad < traced.shapes.size and traced.shapes[pad].kind is :pad(_, _)
    }
  }

  claim every pads in result.pad_groups {
    every a in pads {
      every b in traced.pads() { pads.has(b) == (result.group_of[a] == result.group_of[b]) }
    }
  }

  // Every chain is real, and just the nets that are shorted or broken are reported as such.
  claim every short in result.shorts { short.is_on(traced) }
  claim every net: NetId {
    shorts.is_shorted(traced, result.group_of, net) == shorts.names(result.shorts, net)
  }

  claim every net: NetId {
    breaks.is_broken(traced, result.group_of, net)
      == any fault in result.breaks { fault.net == net }
  }

  // No chain from one net to another gets round all the shorts that are shown.
  claim every rival: Short {
    if rival.is_on(traced) { shorts.would_break(result.shorts, traced, rival.chain) }
  }

  // Each break lists its net's pieces, and the shortest bridges that join them all.
  claim every fault in result.breaks {
    breaks.are_pieces_of(fault.pieces, traced, result.group_of, fault.net)
      and fault.has_shortest_bridges(traced, result.group_of)
  }

  // Each bridge lists just the other groups' copper that's in its way.
  claim every fault in result.breaks {
    every bridge in fault.bridges { bridge.route.lists_obstacles(traced, result.group_of) }
  }

  // One through the board comes with the best way to join its two pieces on a side.
  claim every fault in result.breaks {
    every bridge in fault.bridges {
      breaks.is_alternative(bridge.alternative?.gap, bridge.route.gap, traced, result.group_of)
    }
  }

  // A board passes just when it matches its wiring list.
  claim result.has_faults() == not matches_list(traced, result.group_of)

  index = Index.of(traced.shapes)
  linked = links.find(traced, index)
  group_of = groups.find(linked)
  found_shorts = shorts.find(traced, linked)
  found_breaks = breaks.find(traced, index, group_of)
  proof groups_follow_copper(traced, linked, group_of)
  proof shorts_match_groups(traced, linked, group_of, found_shorts)
  proof no_faults_is_a_match(traced, group_of, found_shorts, found_breaks)
  Findings {
    group_of,
    pad_groups: groups.split(group_of, traced.pads()).values(),
    shorts: found_shorts,
    shorted_groups: Set.of(found_shorts.map(short => group_of[short.chain[0]])),
    breaks: found_breaks,
  }
}

pub fn Findings.has_faults(self) -> Bool { @shorts.size > 0 or @breaks.size > 0 }
