// All that's worked out about a board.
import ./board { Board, NetId, ShapeId }
import ./breaks { Break }
import ./groups { GroupId }
import ./links { Index, Links }
import ./shorts { Short }

pub data Findings {
  group_of: List<GroupId>,  // for each shape
  pad_groups: List<List<ShapeId>>,
  shorts: List<Short>,
  shorted_groups: Set<GroupId>,
  breaks: List<Break>,
}

// Listed pads share a group just when they share a net.
pub spec fn matches_list(traced: Board, group_of: [GroupId]) -> Bool {
  every a in 0..group_of.size {
    every b in 0..group_of.size {
      if traced.listed_net(a) is some(ours) and traced.listed_net(b) is some(theirs) {
        (ours == theirs) == (group_of[a] == group_of[b])
      }
    }
  }
}

pub fn Findings.of(traced: Board) -> Findings {
  // Every pad is in exactly one group.
  claim every id, shape in traced.shapes {
    if shape.kind is :pad(_, _) {
      any pads in result.pad_groups { pads.has(id) }
    }
  }

  claim every i, pads in result.pad_groups {
    every j in 0..i {
      every pad in pads { not result.pad_groups[j].has(pad) }
    }
  }

  // Shapes that are joined have the same group, and pads are listed together just when they do.
  claim result.group_of.size == traced.shapes.size
  claim every a in 0..traced.shapes.size {
    every b in 0..traced.shapes.size {
      if links.are_joined(traced, a, b) { result.group_of[a] == result.group_of[b] }
    }
  }

  claim every pads in result.pad_groups {
    every a in pads {
      every b in traced.pads() { pads.has(b) == (result.group_of[a] == result.group_of[b]) }
    }
  }

  // A board only passes if it matches its wiring list.
  claim result.has_faults() or matches_list(traced, result.group_of)

  index = Index.of(traced)
  linked = links.find(traced, index)
  group_of = groups.find(linked)
  found_shorts = shorts.find(traced, linked)
  found_breaks = breaks.find(traced, index, group_of)
  proof no_faults_is_a_match(traced, linked, group_of, found_shorts)
  Findings {
    group_of,
    pad_groups: groups.split(group_of, traced.pads()).values(),
    shorts: found_shorts,
    shorted_groups: Set.of(found_shorts.map(short => group_of[short.chain[0]])),
    breaks: found_breaks,
  }
}

pub fn Findings.has_faults(self) -> Bool { @shorts.size > 0 or @breaks.size > 0 }

proof fn no_faults_is_a_match(traced: Board, linked: Links, group_of: [GroupId], found: [Short]) {
  require group_of.size == linked.size, shorts.misses_none(found, traced, linked)
  require every shape in 0..linked.size { links.are_connected(linked, shape, group_of[shape]) }
  claim found.size > 0
    or matches_list(traced, group_of)
    or any net: NetId { breaks.is_broken(traced, group_of, net) }
}
