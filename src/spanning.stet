// Chooses the shortest gaps whose bridging joins all the pieces of a net.
import graph { UnionFind }
import ./board { Board }
import ./bounds
import ./box_tree { BoxTree, Entry }
import ./nearest { Copper, Gap, reach_to_beat }
import ./search_cache { SearchCache }
import ./spans { Division, Span, root }

part proofs/exits, proofs/rounds

// A span that leaves a cluster, and the end of it that's in that cluster.
data Exit { span: Span, inside: Size }

// Whether a bridge across the span's gap would join the two pieces that it names.
pub spec fn is_possible(span: Span, traced: Board, pieces: [read Copper]) -> Bool {
  span.from < pieces.size
    and span.to < pieces.size
    and pieces[span.from].is_bridged_to(pieces[span.to], span.gap, traced)
}

// Returns one span fewer than there are pieces, each from the lower of its two. This is Borůvka's
// algorithm: in each round, every cluster of joined pieces takes the shortest span that leaves it.
pub fn shortest_spans(
  edit searches: SearchCache,
  traced: Board,
  pieces: [read Copper],
) -> List<Span> {
  require pieces.size > 0
  proved require every piece in pieces { piece.is_from(traced) }
  proved require searches.is_from(traced), every piece in pieces { searches.has_group(piece) }
  claim searches.is_from(traced)
  claim result.size == pieces.size - 1
  claim every span in result { is_possible(span, traced, pieces) }
  claim spans.joins_all(result, pieces.size)
  claim every rival: Span {
    if is_possible(rival, traced, pieces) { spans.undercuts(result, rival) }
  }

  var joined = UnionFind.new(), chosen = List<Span>()
  while chosen.size < pieces.size - 1 {
    // Each round keeps the spans sound, and `joined` has just the clusters that they make.
    invariant is_sound(traced, pieces, chosen) and tracks(joined, chosen)

    labels = joined.labels(pieces.size)
    exits = shortest_exits(edit searches, traced, pieces, labels)
    for at, exit in exits {
      // Clusters merge during the round, but each exit is still the shortest from its own.
      invariant are_still_shortest(traced, pieces, chosen, labels, exits, at)

      // So taking one never spoils the tree.
      invariant is_sound(traced, pieces, chosen) and tracks(joined, chosen)

      proof round_goes_on(traced, pieces, chosen, labels, exits, at)

      // The span merges the same two clusters as `union` does.
      proof spans.span_merges_roots(chosen, exit.span)
      if joined.union(exit.span.from, exit.span.to) { chosen.push(exit.span) }
    }
  }

  proof ends_shortest(traced, pieces, chosen)
  spec unsorted = chosen
  chosen.sort_by(span => (span.from, span.to))
  proof spans.order_is_ignored(unsorted, chosen, pieces.size)
  chosen
}

// Returns one exit for each cluster. Pieces are in the same cluster if they have the same label.
fn shortest_exits(
  edit searches: SearchCache,
  traced: Board,
  pieces: [read Copper],
  labels: [Size],
) -> List<Exit> {
  proved require labels.size == pieces.size, every piece in pieces { piece.is_from(traced) }
  proved require searches.is_from(traced), every piece in pieces { searches.has_group(piece) }
  claim searches.is_from(traced)
  claim every exit in result { exit.is_shortest(traced, pieces, labels) }
  claim every i, exit in result {
    every j in 0..i { labels[result[j].inside] != labels[exit.inside] }
  }

  clusters = clusters_of(pieces, labels)
  entries = List.filled_by(clusters.size, id => Entry { id, bounds: clusters[id].bounds() })
  directory = tree_of(entries)
  var exits = List<Exit>()
  for id in 0..clusters.size {
    invariant exits.size == id and every i, exit in exits {
      exit.is_shortest(traced, pieces, labels) and has_piece(clusters[i], pieces, exit.inside)
    }

    exits.push(shortest_exit(edit searches, traced, pieces, clusters, directory, id))
    proof exit_is_shortest(traced, pieces, labels, clusters, id, exits[id])
  }

  exits
}

fn clusters_of(pieces: [read Copper], labels: [Size]) -> List<BoxTree> {
  proved require labels.size == pieces.size
  claim every cluster in result { is_cluster(cluster, pieces) }
  claim follow_labels(result, pieces, labels)

  entries = List.filled_by(pieces.size, id => Entry { id, bounds: pieces[id].bounds })
  members = entries.group_by(entry => labels[entry.id]).values()
  members.map(tree_of)
}

fn tree_of(entries: List<Entry>) -> BoxTree {
  claim result.is_nested() and every entry: Entry { result.holds(entry) == entries.has(entry) }

  BoxTree.of(entries) else panic("there are pieces")
}

// The search narrows from clusters, which `directory` holds, to their pieces, and then to shapes.
fn shortest_exit(
  edit searches: SearchCache,
  traced: Board,
  pieces: [read Copper],
  clusters: [BoxTree],
  directory: BoxTree,
  start: Size,
) -> Exit {
  proved require every piece in pieces { piece.is_from(traced) }
  proved require start < clusters.size, every cluster in clusters { is_cluster(cluster, pieces) }
  proved require directory.is_nested(),
    every id in 0..clusters.size { directory.holds(directory_entry(clusters[id], id)) }
  proved require searches.is_from(traced), every piece in pieces { searches.has_group(piece) }
  claim searches.is_from(traced)
  claim any id in 0..clusters.size {
    id != start and result.leads(clusters[start], clusters[id], traced, pieces)
  }

  claim every id in 0..clusters.size {
    id == start or are_apart(clusters[start], clusters[id], traced, pieces, result.span.gap.length)
  }

  var best: Exit? = none
  area = BoxTree.leaf(Entry { id: start, bounds: clusters[start].bounds() })
  var search = area.search_pairs(directory)
  proof boxes_hide_no_cluster(traced, pieces, clusters, start)
  while search.next_within(reach_to_beat(best?.span.gap)) is some((_, other)) {
    invariant every id in 0..clusters.size {
      id == start
        or are_apart(clusters[start], clusters[id], traced, pieces, reach_to_beat(best?.span.gap))
        or search.awaits(directory_entry(clusters[start], start), directory_entry(clusters[id], id))
    }

    if other.id != start {
      improve(edit best, edit searches, clusters[start], clusters[other.id], traced, pieces)
    }
  }

  best else panic("there's another cluster")
}

// Looks for a better exit from our cluster to theirs.
fn improve(
  edit best: Exit?,
  edit searches: SearchCache,
  ours: BoxTree,
  theirs: BoxTree,
  traced: Board,
  pieces: [read Copper],
) {
  proved require every piece in pieces { piece.is_from(traced) }
  proved require is_cluster(ours, pieces), is_cluster(theirs, pieces)
  proved require searches.is_from(traced), every piece in pieces { searches.has_group(piece) }
  claim searches.is_from(traced)
  claim best == old best or (best is some(exit) and exit.leads(ours, theirs, traced, pieces))
  claim reach_to_beat(best?.span.gap) <= reach_to_beat((old best)?.span.gap)
  claim are_apart(ours, theirs, traced, pieces, reach_to_beat(best?.span.gap))

  var search = ours.search_pairs(theirs)
  proof boxes_hide_no_piece(traced, pieces)
  while search.next_within(reach_to_beat(best?.span.gap)) is some((inside, outside)) {
    invariant best == old best or (best is some(exit) and exit.leads(ours, theirs, traced, pieces))
    invariant every a: Entry {
      every b: Entry {
        if search.awaits(a, b) { ours.holds(a) and theirs.holds(b) }
      }
    }

    invariant every a: Entry {
      every b: Entry {
        every limit: Int {
          if ours.holds(a) and theirs.holds(b) and are_near(traced, pieces, a.id, b.id, limit) {
            reach_to_beat(best?.span.gap) <= limit or search.awaits(a, b)
          }
        }
      }
    }

    span = span_between(
      edit searches,
      traced,
      pieces,
      inside.id,
      outside.id,
      reach_to_beat(best?.span.gap),
    ) else continue
    if span.gap.is_better_than(best?.span.gap) { best = Exit { span, inside: inside.id } }
  }
}

fn span_between(
  edit searches: SearchCache,
  traced: Board,
  pieces: [read Copper],
  a: Size,
  b: Size,
  reach: Int,
) -> Span? {
  proved require a < pieces.size, b < pieces.size, every piece in pieces { piece.is_from(traced) }
  proved require searches.is_from(traced), every piece in pieces { searches.has_group(piece) }
  claim searches.is_from(traced)
  claim if result is some(span) {
    span.from == min(a, b) and span.to == max(a, b) and is_possible(span, traced, pieces)
  }

  claim every limit: Int {
    if limit <= reach and are_near(traced, pieces, a, b, limit) {
      result is some(span) and span.gap.length <= limit
    }
  } by {
    nearness_is_mutual(traced, pieces, a, b, limit)
  }

  from = min(a, b)
  to = max(a, b)
  Span { from, to, gap: try searches.nearest(pieces[from], pieces[to], traced, reach) }
}
