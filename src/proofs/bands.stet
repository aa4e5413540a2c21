// Why the pieces that an exact map reaches are just its channels.

part of bands

// Whether the pieces are cut at the bands' edges, and have every kept channel.
spec fn are_cut_into(spans: [Span], pieces: [Span]) -> Bool {
  opaque

  are_pieces_of(pieces, spans) and every span in spans {
    span.first < span.end and every c in span.first..span.end { is_in(pieces, c) }
  }
}

// Whether the pieces are in order, and no band's edge falls inside one.
spec fn are_pieces_of(pieces: [Span], spans: [Span]) -> Bool {
  (every j in 0..pieces.size {
    every i in 0..j { pieces[i].end <= pieces[j].first }
  })
    and every piece in pieces {
      piece.first < piece.end and every span in spans { not is_split(piece.first, piece.end, span) }
    }
}

spec fn is_split(first: Int, end: Int, span: Span) -> Bool {
  first < span.first < end or first < span.end < end
}

// Whether the pieces from `first` up to `end` fill the span, with no gap.
pub spec fn make_up(pieces: [Span], first: Int, end: Int, span: Span) -> Bool {
  0 <= first < end <= pieces.size
    and pieces[first].first == span.first
    and pieces[end - 1].end == span.end
    and (every i in first..end { span.first <= pieces[i].first < pieces[i].end <= span.end })
    and every i in first + 1..end { pieces[i - 1].end == pieces[i].first }
}

proof fn pieces_make_up(bands: Bands, span: Span, first: Int, end: Int) {
  spec pieces = bands.pieces

  require span.first < span.end, is_exact_by(bands.spans, span.first, span.end)
  require 0 <= first <= pieces.size, 0 <= end <= pieces.size
  require every i, piece in pieces {
    (i < first) == (piece.end <= span.first) and (i < end) == (piece.first < span.end)
  }

  claim make_up(pieces, first, end, span)

  prove every c in span.first..span.end { is_in(pieces, c) }
  prove every i in first + 1..end { pieces[i - 1].end == pieces[i].first } by {
    prove is_in(pieces, pieces[i - 1].end)
  }
}
