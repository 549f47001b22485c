// Why a tree of spans that undercuts every rival has the least total length.
//
// Take any limit. Our spans up to that length leave no more clusters than the rivals' do, so the
// rivals need at least as many longer ones. Adding that up over all the limits gives the totals.
part of spans

proof fn each_span_merges_once(spans: [Span], more: [Span], piece_count: Int) {
  decreases more.size
  claim cluster_count(spans, piece_count) <= cluster_count(spans + more, piece_count) + more.size

  if more.last() is some(last) {
    earlier = more[..more.size - 1]
    each_span_merges_once(spans, earlier, piece_count)
    span_merges_clusters(spans + earlier, last, piece_count)
  }
}

proof fn leaves_fewer_clusters(ours: [Span], rivals: [Span], piece_count: Int, counted: Int) {
  require are_among(ours, piece_count), counted <= piece_count
  require every division: Division {
    if division.is_crossed(rivals) { division.is_crossed(ours) }
  }

  decreases counted
  claim cluster_count(ours, counted) <= cluster_count(rivals, counted)

  if counted > 0 {
    piece = counted - 1
    leaves_fewer_clusters(ours, rivals, piece_count, piece)
    no_span_leaves_a_cluster(ours, piece, piece_count)
    cluster_stays_together(rivals, around(ours, piece, piece_count), piece)
  }
}

spec fn up_to(spans: [Span], limit: Int) -> [Span] {
  spans.filter(span => span.gap.length <= limit)
}

spec fn beyond(spans: [Span], limit: Int) -> [Span] {
  spans.filter(span => span.gap.length > limit)
}

spec fn is_tree_that_undercuts(ours: [Span], rivals: [Span], piece_count: Int) -> Bool {
  ours.size == piece_count - 1
    and are_among(ours, piece_count)
    and are_among(rivals, piece_count)
    and joins_all(rivals, piece_count)
    and every rival in rivals { undercuts(ours, rival) }
}

pub proof fn order_is_ignored(spans: [Span], reordered: [Span], piece_count: Int) {
  require every span in spans { reordered.has(span) }
  claim if joins_all(spans, piece_count) { joins_all(reordered, piece_count) }
  claim every rival: Span {
    if undercuts(spans, rival) { undercuts(reordered, rival) }
  }
}

proof fn needs_fewer_long_spans(ours: [Span], rivals: [Span], piece_count: Int, limit: Int) {
  require is_tree_that_undercuts(ours, rivals, piece_count)
  claim beyond(ours, limit).size <= beyond(rivals, limit).size

  prove up_to(ours, limit).size + beyond(ours, limit).size == ours.size

  each_starts_alone(piece_count)
  each_span_merges_once([], up_to(ours, limit), piece_count)
  leaves_fewer_clusters(up_to(ours, limit), up_to(rivals, limit), piece_count, piece_count)
  each_span_merges_once(up_to(rivals, limit), beyond(rivals, limit), piece_count)
  order_is_ignored(rivals, up_to(rivals, limit) + beyond(rivals, limit), piece_count)
  joined_is_one_cluster(up_to(rivals, limit) + beyond(rivals, limit), piece_count)
}

spec fn capped_total(spans: [Span], cap: Int) -> Int {
  spans.sum(span => min(span.gap.length, cap))
}

proof fn raising_the_cap(spans: [Span], cap: Int) {
  claim capped_total(spans, cap + 1) == capped_total(spans, cap) + beyond(spans, cap).size
}

proof fn capped_total_is_least(ours: [Span], rivals: [Span], piece_count: Int, cap: Int) {
  require is_tree_that_undercuts(ours, rivals, piece_count), cap >= 0
  decreases cap
  claim capped_total(ours, cap) <= capped_total(rivals, cap)

  if cap > 0 {
    capped_total_is_least(ours, rivals, piece_count, cap - 1)
    needs_fewer_long_spans(ours, rivals, piece_count, cap - 1)
    raising_the_cap(ours, cap - 1)
    raising_the_cap(rivals, cap - 1)
  }
}

pub proof fn total_is_least(ours: [Span], rivals: [Span], piece_count: Int) {
  require is_tree_that_undercuts(ours, rivals, piece_count)
  claim total_length(ours) <= total_length(rivals)

  cap = total_length(ours)
  capped_total_is_least(ours, rivals, piece_count, cap)
}
