// Why taking each cluster's shortest exit gives the shortest tree, however ties are settled.
part of spanning

spec fn tracks(joined: UnionFind, chosen: [Span]) -> Bool {
  every piece: Size { joined.smallest_in_set(piece) == root(chosen, piece) }
}

// Whether a bridge of at most `limit` could leave the cluster from piece `a`.
spec fn is_open(traced: Board, pieces: [read Copper], chosen: [Span], a: Int, limit: Int) -> Bool {
  opaque
  any b in 0..pieces.size {
    root(chosen, b) != root(chosen, a) and are_near(traced, pieces, a, b, limit)
  }
}

// Within a cluster, the division parts no two pieces that are near each other, or are both open.
spec fn keeps_together(
  traced: Board,
  pieces: [read Copper],
  chosen: [Span],
  division: Division,
  limit: Int,
) -> Bool {
  every a in 0..pieces.size {
    every b in 0..pieces.size {
      if root(chosen, a) == root(chosen, b) and division.separates(a, b) {
        not are_near(traced, pieces, a, b, limit)
          and not (is_open(traced, pieces, chosen, a, limit)
            and is_open(traced, pieces, chosen, b, limit))
      }
    }
  }
}

// The spans so far form no loop, and no bridge could replace a longer one of them, now or later.
spec fn is_sound(traced: Board, pieces: [read Copper], chosen: [Span]) -> Bool {
  opaque
  spans.cluster_count(chosen, pieces.size) == pieces.size - chosen.size
    and (every span in chosen { is_possible(span, traced, pieces) })
    and every division: Division {
      every limit: Int {
        division.is_crossed_within(chosen, limit)
          or keeps_together(traced, pieces, chosen, division, limit)
      }
    }
}

// Whether the exit is the shortest from its cluster as that is now.
spec fn Exit.is_safe(self, traced: Board, pieces: [read Copper], chosen: [Span]) -> Bool {
  @is_real(traced, pieces)
    and root(chosen, @inside) != root(chosen, @outside())
    and every a in 0..pieces.size {
      every limit: Int {
        if root(chosen, a) == root(chosen, @inside) and is_open(traced, pieces, chosen, a, limit) {
          @span.gap.length <= limit
        }
      }
    }
}

proof fn ends_are_near(traced: Board, pieces: [read Copper], exit: Exit, limit: Int) {
  require exit.is_real(traced, pieces), exit.span.gap.length <= limit
  claim are_near(traced, pieces, exit.inside, exit.outside(), limit)
  claim are_near(traced, pieces, exit.outside(), exit.inside, limit)

  nearness_is_mutual(traced, pieces, exit.span.from, exit.span.to, limit)
}

proof fn still_keeps_together(
  traced: Board,
  pieces: [read Copper],
  chosen: [Span],
  exit: Exit,
  division: Division,
  limit: Int,
) {
  spec grown = chosen + [exit.span]

  require exit.is_safe(traced, pieces, chosen),
    keeps_together(traced, pieces, chosen, division, limit)
  require exit.span.gap.length > limit or not division.separates(exit.inside, exit.outside())

  claim keeps_together(traced, pieces, grown, division, limit)

  if exit.span.gap.length <= limit { ends_are_near(traced, pieces, exit, limit) }

  prove every a in 0..pieces.size {
    every b in 0..pieces.size {
      if root(grown, a) == root(grown, b) and division.separates(a, b) {
        not are_near(traced, pieces, a, b, limit)
          and not (is_open(traced, pieces, grown, a, limit)
            and is_open(traced, pieces, grown, b, limit))
      }
    }
  } by {
    prove not (is_open(traced, pieces, chosen, a, limit)
      and is_open(traced, pieces, chosen, b, limit))
    if are_near(traced, pieces, a, b, limit) { nearness_is_mutual(traced, pieces, a, b, limit) }
  }
}

proof fn stays_sound(traced: Board, pieces: [read Copper], chosen: [Span], exit: Exit) {
  spec grown = chosen + [exit.span]

  require is_sound(traced, pieces, chosen), exit.is_safe(traced, pieces, chosen)

  claim is_sound(traced, pieces, grown)

  spans.span_merges_clusters(chosen, exit.span, pieces.size)
  prove every division: Division {
    every limit: Int {
      if not division.is_crossed_within(grown, limit) {
        keeps_together(traced, pieces, grown, division, limit)
      }
    }
  } by {
    still_keeps_together(traced, pieces, chosen, exit, division, limit)
  }
}

// A round's exits are found for the clusters that it began with, which `labels` gives. Those merge
// as it goes, but each has at most one exit still to come, and none of its parts had a shorter one.
spec fn are_still_shortest(
  traced: Board,
  pieces: [read Copper],
  chosen: [Span],
  labels: [Size],
  exits: [Exit],
  done: Int,
) -> Bool {
  opaque
  done >= 0
    and labels.size == pieces.size
    and (every a in 0..pieces.size {
      every b in 0..pieces.size {
        if labels[a] == labels[b] { root(chosen, a) == root(chosen, b) }
      }
    })
    and every i in done..exits.size {
      exits[i].is_still_shortest(traced, pieces, chosen, labels) and every j in done..i {
        root(chosen, exits[j].inside) != root(chosen, exits[i].inside)
      }
    }
}

spec fn Exit.is_still_shortest(
  self,
  traced: Board,
  pieces: [read Copper],
  chosen: [Span],
  labels: [Size],
) -> Bool {
  labels.size == pieces.size
    and @is_real(traced, pieces)
    and labels[@inside] != labels[@outside()]
    and every a in 0..pieces.size {
      if root(chosen, a) == root(chosen, @inside) {
        is_clear(traced, pieces, labels, a, @span.gap.length)
      }
    }
}

// An exit into the later one's cluster is also a way out of it, and so is no shorter than its own.
proof fn stays_shortest(
  traced: Board,
  pieces: [read Copper],
  chosen: [Span],
  labels: [Size],
  taken: Exit,
  later: Exit,
) {
  require taken.is_still_shortest(traced, pieces, chosen, labels)
  require later.is_still_shortest(traced, pieces, chosen, labels)
  require root(chosen, taken.inside) != root(chosen, later.inside)
  claim later.is_still_shortest(traced, pieces, chosen + [taken.span], labels)

  ends_are_near(traced, pieces, taken, taken.span.gap.length)
}

proof fn round_goes_on(
  traced: Board,
  pieces: [read Copper],
  chosen: [Span],
  labels: [Size],
  exits: [Exit],
  at: Int,
) {
  require 0 <= at < exits.size, is_sound(traced, pieces, chosen)
  require are_still_shortest(traced, pieces, chosen, labels, exits, at)

  spec span = exits[at].span
  spec grown = chosen + [span]
  claim are_still_shortest(traced, pieces, chosen, labels, exits, at + 1)
  claim if root(chosen, span.from) != root(chosen, span.to) {
    is_sound(traced, pieces, grown)
      and are_still_shortest(traced, pieces, grown, labels, exits, at + 1)
  }

  if root(chosen, span.from) != root(chosen, span.to) {
    stays_sound(traced, pieces, chosen, exits[at])
    prove every i in at + 1..exits.size {
      exits[i].is_still_shortest(traced, pieces, grown, labels)
    } by {
      stays_shortest(traced, pieces, chosen, labels, exits[at], exits[i])
    }
  }
}

proof fn ends_shortest(traced: Board, pieces: [read Copper], chosen: [Span]) {
  require pieces.size > 0, is_sound(traced, pieces, chosen), chosen.size >= pieces.size - 1
  claim chosen.size == pieces.size - 1 and spans.joins_all(chosen, pieces.size)
  claim every span in chosen { is_possible(span, traced, pieces) }
  claim every rival: Span {
    if is_possible(rival, traced, pieces) { spans.undercuts(chosen, rival) }
  }

  spans.one_cluster_has_one_root(chosen, pieces.size)
  spans.joined_is_one_cluster(chosen, pieces.size)
}
