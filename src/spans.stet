// What it means for some gaps to join all the pieces of a net, and to be the shortest that do.
import ./nearest { Gap }

part proofs/clusters, proofs/least_total

// `from` and `to` are positions in the list of pieces.
pub data Span { from: Size, to: Size, gap: Gap }

// Any way to divide the pieces in two: those that are listed, and the rest.
pub spec data Division { listed: List<Int> }

pub spec fn Division.separates(self, a: Int, b: Int) -> Bool { @listed.has(a) != @listed.has(b) }

pub spec fn Division.is_crossed(self, spans: [Span]) -> Bool {
  any span in spans { @separates(span.from, span.to) }
}

pub spec fn Division.is_crossed_within(self, spans: [Span], length: Int) -> Bool {
  any span in spans { @separates(span.from, span.to) and span.gap.length <= length }
}

// However the pieces are divided in two, a span runs from one part to the other.
pub spec fn joins_all(spans: [Span], piece_count: Int) -> Bool {
  opaque
  every division: Division {
    every piece in 0..piece_count {
      if division.separates(0, piece) { division.is_crossed(spans) }
    }
  }
}

// Every division that the rival crosses is also crossed by one of the spans that's no longer.
pub spec fn undercuts(spans: [Span], rival: Span) -> Bool {
  opaque
  every division: Division {
    if division.separates(rival.from, rival.to) {
      division.is_crossed_within(spans, rival.gap.length)
    }
  }
}

pub spec fn total_length(spans: [Span]) -> Int { spans.sum(span => span.gap.length) }
