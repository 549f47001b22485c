// Why a search by boxes finds the shortest way out of a cluster.
part of spanning

// Whether a bridge of at most `limit` could join pieces a and b.
spec fn are_near(traced: Board, pieces: [read Copper], a: Int, b: Int, limit: Int) -> Bool {
  opaque

  claim if result { 0 <= a < pieces.size and 0 <= b < pieces.size }

  0 <= a < pieces.size and 0 <= b < pieces.size and any gap: Gap {
    pieces[a].is_bridged_to(pieces[b], gap, traced) and gap.length <= limit
  }
}

proof fn nearness_is_mutual(traced: Board, pieces: [read Copper], a: Int, b: Int, limit: Int) {
  require are_near(traced, pieces, a, b, limit)
  claim are_near(traced, pieces, b, a, limit)

  prove every gap: Gap {
    if pieces[a].is_bridged_to(pieces[b], gap, traced) and gap.length <= limit {
      are_near(traced, pieces, b, a, limit)
    }
  } by {
    nearest.gap_is_reversible(gap, traced)
  }
}

spec fn has_piece(cluster: BoxTree, pieces: [read Copper], id: Size) -> Bool {
  opaque

  claim if result { id < pieces.size }

  id < pieces.size and cluster.holds(Entry { id, bounds: pieces[id].bounds })
}

spec fn is_cluster(tree: BoxTree, pieces: [read Copper]) -> Bool {
  tree.is_nested() and every entry: Entry {
    if tree.holds(entry) {
      entry.id < pieces.size and entry.bounds == pieces[entry.id].bounds
    }
  }
}

// Every piece is in a cluster, which it shares with just those that have its label.
spec fn follow_labels(clusters: [BoxTree], pieces: [read Copper], labels: [Size]) -> Bool {
  labels.size == pieces.size
    and (every a in 0..pieces.size {
      any i in 0..clusters.size { has_piece(clusters[i], pieces, a) }
    })
    and every i in 0..clusters.size {
      every j in 0..clusters.size {
        every a in 0..pieces.size {
          every b in 0..pieces.size {
            if has_piece(clusters[i], pieces, a) and has_piece(clusters[j], pieces, b) {
              (i == j) == (labels[a] == labels[b])
            }
          }
        }
      }
    }
}

// A cluster's entry in the directory.
spec fn directory_entry(cluster: BoxTree, id: Size) -> Entry {
  Entry { id, bounds: cluster.bounds() }
}

// Whether no bridge between the two clusters could be shorter than `length`.
spec fn are_apart(
  ours: BoxTree,
  theirs: BoxTree,
  traced: Board,
  pieces: [read Copper],
  length: Int,
) -> Bool {
  every a: Entry {
    every b: Entry {
      every limit: Int {
        if ours.holds(a) and theirs.holds(b) and are_near(traced, pieces, a.id, b.id, limit) {
          length <= limit
        }
      }
    }
  }
}

spec fn Exit.outside(self) -> Size {
  if @inside == @span.from { @span.to } else { @span.from }
}

spec fn Exit.is_real(self, traced: Board, pieces: [read Copper]) -> Bool {
  is_possible(@span, traced, pieces) and (@inside == @span.from or @inside == @span.to)
}

spec fn Exit.leads(
  self,
  ours: BoxTree,
  theirs: BoxTree,
  traced: Board,
  pieces: [read Copper],
) -> Bool {
  opaque
  @is_real(traced, pieces)
    and has_piece(ours, pieces, @inside)
    and has_piece(theirs, pieces, @outside())
}

// Whether no bridge from piece `a` to a piece with another label could be shorter than `length`.
spec fn is_clear(
  traced: Board,
  pieces: [read Copper],
  labels: [Size],
  a: Int,
  length: Int,
) -> Bool {
  every b in 0..labels.size {
    every limit: Int {
      if are_near(traced, pieces, a, b, limit) and labels.get(a) != labels[b] { length <= limit }
    }
  }
}

spec fn Exit.is_shortest(self, traced: Board, pieces: [read Copper], labels: [Size]) -> Bool {
  labels.size == pieces.size
    and @is_real(traced, pieces)
    and labels[@inside] != labels[@outside()]
    and every a in 0..pieces.size {
      if labels[a] == labels[@inside] { is_clear(traced, pieces, labels, a, @span.gap.length) }
    }
}

proof fn exit_is_shortest(
  traced: Board,
  pieces: [read Copper],
  labels: [Size],
  clusters: [BoxTree],
  start: Size,
  exit: Exit,
) {
  require start < clusters.size, follow_labels(clusters, pieces, labels)
  require any id in 0..clusters.size {
    id != start and exit.leads(clusters[start], clusters[id], traced, pieces)
  }

  require every id in 0..clusters.size {
    id == start or are_apart(clusters[start], clusters[id], traced, pieces, exit.span.gap.length)
  }

  claim exit.is_shortest(traced, pieces, labels) and has_piece(clusters[start], pieces, exit.inside)
}

proof fn boxes_hide_no_piece(traced: Board, pieces: [read Copper]) {
  require every piece in pieces { piece.is_from(traced) }
  claim every a in 0..pieces.size {
    every b in 0..pieces.size {
      every limit: Int {
        every reach: Int {
          if are_near(traced, pieces, a, b, limit) and limit <= reach {
            pieces[a].bounds.is_within(pieces[b].bounds, reach)
          }
        }
      }
    }
  } by {
    nearest.boxes_hide_no_bridge(pieces[a], pieces[b], traced, reach)
  }
}

proof fn boxes_hide_no_cluster(
  traced: Board,
  pieces: [read Copper],
  clusters: [BoxTree],
  start: Size,
) {
  require every piece in pieces { piece.is_from(traced) }
  require start < clusters.size, every cluster in clusters { is_cluster(cluster, pieces) }
  claim every other in clusters {
    every reach: Int {
      clusters[start].bounds().is_within(other.bounds(), reach)
        or are_apart(clusters[start], other, traced, pieces, reach)
    }
  } by {
    far_clusters_are_apart(traced, pieces, clusters[start], other, reach)
  }
}

proof fn far_clusters_are_apart(
  traced: Board,
  pieces: [read Copper],
  ours: BoxTree,
  theirs: BoxTree,
  reach: Int,
) {
  require every piece in pieces { piece.is_from(traced) }
  require is_cluster(ours, pieces), is_cluster(theirs, pieces)
  claim ours.bounds().is_within(theirs.bounds(), reach)
    or are_apart(ours, theirs, traced, pieces, reach)

  prove every a: Entry {
    every b: Entry {
      every limit: Int {
        if ours.holds(a)
            and theirs.holds(b)
            and are_near(traced, pieces, a.id, b.id, limit)
            and limit < reach {
          ours.bounds().is_within(theirs.bounds(), reach)
        }
      }
    }
  } by {
    nearest.boxes_hide_no_bridge(pieces[a.id], pieces[b.id], traced, limit)
    box_tree.covers_its_entries(ours, a)
    box_tree.covers_its_entries(theirs, b)
  }
}
