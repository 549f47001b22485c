// How spans join pieces into clusters.
part of spans

pub spec fn are_among(spans: [Span], piece_count: Int) -> Bool {
  every span in spans {
    span.from < piece_count and span.to < piece_count and span.gap.length >= 0
  }
}

// The first piece of this one's cluster.
pub spec fn root(spans: [Span], piece: Int) -> Int {
  claim result <= piece and (piece < 0 or result >= 0)

  last = spans.last() else return piece
  earlier = spans[..spans.size - 1]
  merged(root(earlier, piece), root(earlier, last.from), root(earlier, last.to))
}

pub spec fn merged(own: Int, a: Int, b: Int) -> Int {
  if own == max(a, b) { min(a, b) } else { own }
}

pub spec fn cluster_count(spans: [Span], piece_count: Int) -> Int {
  claim result >= 0

  if piece_count <= 0 { return 0 }
  cluster_count(spans, piece_count - 1) + Int(root(spans, piece_count - 1) == piece_count - 1)
}

pub proof fn each_starts_alone(piece_count: Int) {
  require piece_count >= 0
  claim cluster_count([], piece_count) == piece_count
}

proof fn root_is_its_own(spans: [Span], piece: Int) {
  decreases spans.size
  claim root(spans, root(spans, piece)) == root(spans, piece)

  if spans.last() is some(last) {
    earlier = spans[..spans.size - 1]
    root_is_its_own(earlier, piece)
    root_is_its_own(earlier, last.from)
    root_is_its_own(earlier, last.to)
  }
}

pub proof fn span_merges_roots(spans: [Span], span: Span) {
  claim every piece: Int {
    root(spans + [span], piece)
      == merged(root(spans, piece), root(spans, span.from), root(spans, span.to))
  }
}

// A span between two clusters makes one of them, and a span within one changes nothing.
pub proof fn span_merges_clusters(spans: [Span], span: Span, piece_count: Int) {
  spec a = root(spans, span.from)
  spec b = root(spans, span.to)

  decreases piece_count

  claim cluster_count(spans + [span], piece_count)
    == cluster_count(spans, piece_count) - Int(a != b and max(a, b) < piece_count)

  if piece_count > 0 {
    span_merges_clusters(spans, span, piece_count - 1)
    root_is_its_own(spans, span.from)
  }
}

proof fn cluster_stays_together(spans: [Span], division: Division, piece: Int) {
  require not division.is_crossed(spans)
  decreases spans.size
  claim not division.separates(piece, root(spans, piece))

  if spans.last() is some(last) {
    earlier = spans[..spans.size - 1]
    cluster_stays_together(earlier, division, piece)
    cluster_stays_together(earlier, division, last.from)
    cluster_stays_together(earlier, division, last.to)
  }
}

proof fn ends_share_a_root(spans: [Span]) {
  decreases spans.size
  claim every span in spans { root(spans, span.from) == root(spans, span.to) }

  if spans.size > 0 { ends_share_a_root(spans[..spans.size - 1]) }
}

// Divides the cluster that has this root from the others.
spec fn around(spans: [Span], its_root: Int, piece_count: Int) -> Division {
  opaque

  claim every piece in 0..piece_count {
    result.listed.has(piece) == (root(spans, piece) == its_root)
  }

  Division { listed: range_list(0, piece_count).filter(piece => root(spans, piece) == its_root) }
}

proof fn no_span_leaves_a_cluster(spans: [Span], its_root: Int, piece_count: Int) {
  require are_among(spans, piece_count)
  claim not around(spans, its_root, piece_count).is_crossed(spans)

  ends_share_a_root(spans)
}

pub proof fn one_cluster_has_one_root(spans: [Span], piece_count: Int) {
  require piece_count > 0
  decreases piece_count
  claim cluster_count(spans, piece_count) >= 1
  claim (cluster_count(spans, piece_count) == 1)
    == every piece in 0..piece_count { root(spans, piece) == 0 }

  root_is_its_own(spans, piece_count - 1)
  if piece_count > 1 { one_cluster_has_one_root(spans, piece_count - 1) }
}

pub proof fn joined_is_one_cluster(spans: [Span], piece_count: Int) {
  require piece_count > 0, are_among(spans, piece_count)
  claim joins_all(spans, piece_count) == (cluster_count(spans, piece_count) <= 1)

  one_cluster_has_one_root(spans, piece_count)
  if cluster_count(spans, piece_count) == 1 {
    prove every division: Division {
      every piece in 0..piece_count {
        if not division.is_crossed(spans) { not division.separates(0, piece) }
      }
    } by {
      cluster_stays_together(spans, division, piece)
    }
  } else {
    no_span_leaves_a_cluster(spans, 0, piece_count)
  }
}
