// The bands whose counts are kept exactly in every pixel.
//
// Bands may overlap, so they're cut at each other's edges into pieces that don't. The file has each
// pixel's count in each piece, and any map that's made of whole pieces is exact. edges.stet says
// which channels a band has.

part proofs/bands

import ./edges { KeptBand, Version }
import ./shape { Shape, Span }

pub const max_bands = 32
pub const max_name_size = 32

// Each case but the first has the band's name.
pub type BadBands = too_many(Int) | bad_name(Text) | repeated_name(Text) | no_channel(Text)

pub BadBands is Shown {
  fn text(self) -> Text {
    match self {
      :too_many(count) => "{count} bands were named, and at most {max_bands} can be kept"
      :bad_name(name) => "a kept band's name needs 1 to {max_name_size} bytes, unlike \"{name}\""
      :repeated_name(name) => "two kept bands are named \"{name}\""
      :no_channel(name) => "the scan has no channel in the kept band \"{name}\""
    }
  }
}

pub type Bands {
  // The bands as they were given, each one's channels, and the version of the file that keeps them.
  pub readonly named: List<KeptBand>,
  pub readonly spans: List<Span>,
  pub readonly version: Version,

  // From the lowest channel up.
  pub readonly pieces: List<Span>,
}
  claim @named.size <= max_bands and @spans.size == @named.size
  claim every band in @named { 1 <= band.name.size <= max_name_size }
  claim are_cut_into(@spans, @pieces)

// Returns the bands for a new file, whose edges are always snapped.
pub fn Bands.new(shape: Shape, named: [KeptBand]) -> Bands fails BadBands {
  claim never panics
  claim if succeeds {
    identical(result.named, named) and result.is_for(shape) and every i, band in named {
      edges.span_of(shape, band.low_ev, band.high_ev, :snapped_bands) == result.spans[i]
    }
  }

  Bands.in_version(shape, named, edges.version_for(shape, named))
}

// Returns the bands as a file of this version has them.
pub fn Bands.in_version(shape: Shape, named: [KeptBand], version: Version) -> Bands fails BadBands {
  claim never panics
  claim if succeeds {
    identical(result.named, named)
      and result.version == version
      and result.pieces.size <= shape.channels
      and (every piece in result.pieces { piece.end <= shape.channels })
      and every i, band in named {
        edges.span_of(shape, band.low_ev, band.high_ev, version) == result.spans[i]
      }
  }

  if named.size > max_bands { fail :too_many(named.size) }

  var spans = List<Span>()
  for i, band in named {
    if not (1 <= band.name.size <= max_name_size) { fail :bad_name(band.name) }
    if named[..i].any(earlier => earlier.name == band.name) { fail :repeated_name(band.name) }
    span = edges.span_of(shape, band.low_ev, band.high_ev, version)
    spans.push(span else fail :no_channel(band.name))
  }

  Bands { named, spans, version, pieces: cut(spans, shape.channels) }
}

// Whether these were made for a scan of this shape, so that a reader can make them again.
pub spec fn Bands.is_for(self, shape: Shape) -> Bool {
  opaque

  @named.is_empty() == (@version is :no_bands)
    and Bands.in_version(shape, @named, @version) returns again
    and identical(again, self)
}

// Returns each run of kept channels that goes from one edge to the next.
fn cut(spans: [Span], channels: Size) -> List<Span> {
  require channels <= 1 << 16
  proved require every span in spans { span.first < span.end <= channels }
  claim result.size <= channels and every piece in result { piece.end <= channels }
  claim are_cut_into(spans, result)

  var pieces = List<Span>(), first: Size = 0
  for channel in 0..channels {
    invariant pieces.size <= first <= channel and every piece in pieces { piece.end <= first }
    invariant every span in spans { not is_split(first, channel + 1, span) }
    invariant every span in spans {
      every c in span.first..min(span.end, first) { is_in(pieces, c) }
    }

    if not has_edge(spans, channel + 1) { continue }

    if has_channel(spans, first) { pieces.push(Span { first, end: channel + 1 }) }
    first = channel + 1
  }

  pieces
}

fn has_edge(spans: [Span], edge: Int) -> Bool {
  claim result == is_edge(spans, edge)

  spans.any(span => span.first == edge or span.end == edge)
}

fn has_channel(spans: [Span], channel: Int) -> Bool {
  claim result == is_in(spans, channel)

  spans.any(span => span.first <= channel < span.end)
}

// The rule for an exact map: each of its channels is in a kept band, and both its edges are theirs.
pub spec fn is_exact_by(spans: [Span], first: Int, end: Int) -> Bool {
  is_edge(spans, first) and is_edge(spans, end) and every c in first..end { is_in(spans, c) }
}

spec fn is_edge(spans: [Span], edge: Int) -> Bool {
  any span in spans { span.first == edge or span.end == edge }
}

spec fn is_in(spans: [Span], channel: Int) -> Bool {
  any span in spans { span.first <= channel < span.end }
}

// Whether these channels are made of whole pieces, so that their map is exact.
pub fn Bands.is_exact(self, span: Span) -> Bool {
  claim result == is_exact_by(@spans, span.first, span.end)

  if not (has_edge(@spans, span.first) and has_edge(@spans, span.end)) { return false }
  for channel in span.first..span.end {
    if not has_channel(@spans, channel) { return false }
  }

  true
}

// Returns the positions of the first piece that has any of these channels, and of the one after the
// last. They're equal if there's none.
pub fn Bands.reached_by(self, span: Span) -> (Size, Size) {
  require span.first < span.end
  claim if is_exact_by(@spans, span.first, span.end) { make_up(@pieces, result.0, result.1, span) }

  first = @pieces.partition_point(piece => piece.end <= span.first)
  end = @pieces.partition_point(piece => piece.first < span.end)
  proof if is_exact_by(@spans, span.first, span.end) { pieces_make_up(self, span, first, end) }
  (first, end)
}

// A spectrum's count in some channels. It's 0 if they aren't all there.
pub spec fn total_in(spectrum: [u16], first: Int, end: Int) -> Int {
  claim 0 <= result <= 65_535 * spectrum.size

  if 0 <= first <= end <= spectrum.size { spectrum[first..end].sum(count => Int(count)) } else { 0 }
}

pub simd fn count_in(spectrum: [u16], span: Span) -> Int {
  claim result == total_in(spectrum, span.first, span.end)

  spectrum[span.first..span.end].sum(count => Int(count))
}

// The same for each piece.
pub spec fn totals_in(spectrum: [u16], pieces: [Span]) -> [Int] {
  pieces.map(piece => total_in(spectrum, piece.first, piece.end))
}
