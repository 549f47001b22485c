// Chooses the shortest gaps whose bridging joins all the pieces of a net.
import graph { UnionFind }
import ./board { Board }
import ./box_tree { BoxTree, Item }
import ./nearest { Copper, Gap, reach_to_beat }
import ./spans { Span }

// Returns one span fewer than there are pieces. This is Borůvka's algorithm: in each round, every
// cluster of joined pieces takes the shortest span that leaves it.
pub fn shortest_spans(traced: Board, pieces: [read Copper]) -> List<Span> {
  proved require every piece in pieces { piece.is_from(traced) }

  items = List.filled_by(pieces.size, id => Item { id, bounds: pieces[id].bounds })
  var joined = UnionFind.new(), chosen = List<Span>()
  while chosen.size < pieces.size - 1 {
    clusters = items.group_by(item => joined.find(item.id)).values().map(tree_of)
    directory =
      tree_of(List.filled_by(clusters.size, id => Item { id, bounds: clusters[id].bounds() }))
    for id in 0..clusters.size {
      span = shortest_way_out(traced, pieces, clusters, directory, id)
      if joined.union(span.from, span.to) { chosen.push(span) }
    }
  }

  chosen.sorted_by(span => (span.from, span.to))
}

fn tree_of(items: List<Item>) -> BoxTree {
  claim result.is_nested() and every item: Item { result.holds(item) == items.has(item) }

  BoxTree.of(items) else panic("there are pieces")
}

// The search narrows from clusters, which `directory` holds, to their pieces, and then to shapes.
fn shortest_way_out(
  traced: Board,
  pieces: [read Copper],
  clusters: [BoxTree],
  directory: BoxTree,
  start: Size,
) -> Span {
  proved require every piece in pieces { piece.is_from(traced) }
  proved require directory.is_nested(), every cluster in clusters { cluster.is_nested() }

  var best: Span? = none
  area = BoxTree.leaf(Item { id: start, bounds: clusters[start].bounds() })
  var neighbors = area.search_pairs(directory)
  while neighbors.next_within(reach_to_beat(best?.gap)) is some((_, other)) {
    if other.id == start { continue }

    var search = clusters[start].search_pairs(clusters[other.id])
    while search.next_within(reach_to_beat(best?.gap)) is some((ours, theirs)) {
      from = min(ours.id, theirs.id)
      to = max(ours.id, theirs.id)
      found = pieces[from].nearest(pieces[to], traced, reach_to_beat(best?.gap))
      if found is some(gap) and gap.is_better_than(best?.gap) { best = Span { from, to, gap } }
    }
  }

  best else panic("there's another cluster")
}
