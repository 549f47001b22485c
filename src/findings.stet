// All that's worked out about a board.
import ./board { Board, ShapeId }
import ./groups
import ./links { Index }

pub data Findings { pad_groups: List<List<ShapeId>> }

pub fn Findings.of(traced: Board) -> Findings {
  index = Index.of(traced)
  linked = links.find(traced, index)
  group_of = groups.find(linked)
  Findings { pad_groups: groups.split(group_of, traced.pads()).values() }
}
