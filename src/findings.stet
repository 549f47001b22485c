// All that's worked out about a board.
import ./board { Board, ShapeId }
import ./breaks { Break }
import ./groups { GroupId }
import ./links { Index }
import ./shorts { Short }

pub data Findings {
  pad_groups: List<List<ShapeId>>,
  shorts: List<Short>,
  shorted_groups: Set<GroupId>,
  breaks: List<Break>,
}

pub fn Findings.of(traced: Board) -> Findings {
  // Every pad is in exactly one group.
  claim every id, shape in traced.shapes {
    if shape.kind is :pad(_, _) {
      any pads in result.pad_groups { pads.has(id) }
    }
  }

  claim every i, pads in result.pad_groups {
    every j in 0..i {
      every pad in pads { not result.pad_groups[j].has(pad) }
    }
  }

  index = Index.of(traced)
  linked = links.find(traced, index)
  group_of = groups.find(linked)
  found_shorts = shorts.find(traced, linked)
  Findings {
    pad_groups: groups.split(group_of, traced.pads()).values(),
    shorts: found_shorts,
    shorted_groups: Set.of(found_shorts.map(short => group_of[short.chain[0]])),
    breaks: breaks.find(traced, index, group_of),
  }
}

pub fn Findings.has_faults(self) -> Bool { @shorts.size > 0 or @breaks.size > 0 }
