// Draws a band's map straight from the packed form. A mixture's band is the same mixture of its
// basis spectra's bands, so a pixel costs a few multiplications however wide the band is.
// Where the band meets kept ones, the pixel's kept counts take the mixture's place.

part proofs/maps

import parallel
import ./averaging { is_flat }
import ./bands { is_exact_by, total_in }
import ./contents { Contents }
import ./format { Checked }
import ./mixture { BasisSpectrum }
import ./shape { Side, Span, tile_pixels }
import ./sharing { Split }

// Each pixel's counts in one band, row by row. An exception's are always exact. An estimate can be
// slightly negative where there's no signal, which keeps an area's average unbiased.
pub type BandMap {
  pub readonly width: Side,
  pub readonly height: Side,
  pub readonly counts: List<F64>,

  // Whether every pixel has its raw count. If not, the map is estimated, and an area of it can
  // mislead. It's exact if all of its channels are in kept bands, both its edges are theirs, and it
  // hasn't been averaged.
  pub readonly is_exact: Bool,

  // Where the scan's exceptions are in `counts`.
  pub readonly exception_pixels: List<Size> = [],
} where counts.size == width * height

// Whether each exception shows the sum of its raw counts in the band.
pub spec fn shows_exceptions(
  counts: [F64],
  file: Checked,
  held: Contents,
  first: Int,
  end: Int,
) -> Bool {
  every exception in file.layout.exceptions {
    0 <= exception.pixel < counts.size
      and shows_band(counts[exception.pixel], held.scan.spectrum(exception.pixel), first, end)
  }
}

// Whether every pixel does.
pub spec fn shows_raw(counts: [F64], held: Contents, first: Int, end: Int) -> Bool {
  every pixel, value in counts { shows_band(value, held.scan.spectrum(pixel), first, end) }
}

pub spec fn shows_band(value: F64, spectrum: [u16], first: Int, end: Int) -> Bool {
  if not (0 <= first <= end <= spectrum.size) { return false }
  total = spectrum[first..end].sum(count => Int(count))
  0 <= total <= Int.max_value() and identical(value, F64(total))
}

// The band is from channel `first` up to, but not including, `end`.
pub fn draw(file: Checked, basis: [BasisSpectrum], first: Size, end: Size) -> BandMap {
  require first < end <= file.layout.shape.channels
  claim result.is_exact == is_exact_by(file.layout.bands.spans, first, end)
  claim every held: Contents {
    if file.holds(held) and result.is_exact { shows_raw(result.counts, held, first, end) }
  }

  claim result.width == file.layout.shape.width and result.height == file.layout.shape.height
  claim every held: Contents {
    if file.holds(held) { shows_exceptions(result.counts, file, held, first, end) }
  }

  claim every exception in file.layout.exceptions { result.exception_pixels.has(exception.pixel) }

  span = Span { first, end }
  is_exact = file.layout.bands.is_exact(span)
  counts = if is_exact { exact_counts(file, span) } else { estimated_counts(file, basis, span) }
  BandMap {
    width: file.layout.shape.width,
    height: file.layout.shape.height,
    counts,
    is_exact,
    exception_pixels: file.layout.exceptions.map(exception => exception.pixel),
  }
}

// Adds up the pieces that the span is made of. An exception has its real counts in those too.
fn exact_counts(file: Checked, span: Span) -> List<F64> {
  proved require is_exact_by(file.layout.bands.spans, span.first, span.end)
  require span.first < span.end <= file.layout.shape.channels
  claim result.size == file.layout.shape.pixels()
  claim every held: Contents {
    if file.holds(held) { shows_raw(result, held, span.first, span.end) }
  }

  var counts = List.filled(file.layout.shape.pixels(), 0.0)
  counts.parallel_chunks(tile_pixels, (start, edit tile) => {
    tile.copy_from(exact_tile(file, start / tile_pixels, span))
  })

  counts
}

fn exact_tile(file: Checked, tile: Size, span: Span) -> List<F64> {
  spec pieces = file.layout.bands.pieces

  proved require is_exact_by(file.layout.bands.spans, span.first, span.end)
  require span.first < span.end <= file.layout.shape.channels
  claim result.size == file.layout.shape.pixels_in(tile)
  claim every held: Contents {
    if file.holds(held) {
      every place, value in result {
        shows_band(value, held.scan.spectrum(tile * tile_pixels + place), span.first, span.end)
      }
    }
  }

  (first, end) = file.layout.bands.reached_by(span)
  var totals = List.filled(file.layout.shape.pixels_in(tile), 0)
  for i, kept in file.kept_counts(tile, first, end) {
    invariant every held: Contents {
      if file.holds(held) {
        has_totals(
          totals,
          held,
          tile,
          span.first,
          if i == 0 { span.first } else { pieces[first + i - 1].end },
        )
      }
    }

    spec before = totals
    add_counts(edit totals, kept)
    proof piece_is_added(file, tile, before, totals, kept, span.first, first + i)
  }

  totals.map(total => F64(total))
}

fn add_counts(edit totals: [Int], counts: [Int]) {
  require counts.size == totals.size
  claim every place in 0..totals.size { totals[place] == (old totals)[place] + counts[place] }

  for place, count in counts { totals[place] += count }
}

fn estimated_counts(file: Checked, basis: [BasisSpectrum], span: Span) -> List<F64> {
  claim every held: Contents {
    if file.holds(held) { shows_exceptions(result, file, held, span.first, span.end) }
  }

  (first, end) = file.layout.bands.reached_by(span)
  overlaps = file.layout.bands.pieces[first..end].map(piece => Overlap.of(basis, piece, span))

  // The mixture alone fills the channels that no piece has.
  var unkept = sums_in(basis, span)
  for overlap in overlaps {
    for i, sum in overlap.in_part { unkept[i] -= sum }
  }

  var counts = List.filled(file.layout.shape.pixels(), 0.0)
  counts.parallel_chunks(tile_pixels, (start, edit tile) => {
    weights = file.weights(start / tile_pixels)
    add_mixtures(edit tile, weights, unkept)
    if overlaps.is_empty() { return }
    for i, kept in file.kept_counts(start / tile_pixels, first, end) {
      overlaps[i].add_to(edit tile, weights, kept)
    }
  })

  exceptions = file.layout.exceptions
  exact = parallel.map(exceptions, exception => exact_band(file, exception, span.first, span.end))
  for i, exception in exceptions {
    invariant every j in 0..i { identical(counts[exceptions[j].pixel], exact[j]) }

    counts[exception.pixel] = exact[i]
  }

  counts
}

fn sums_in(basis: [BasisSpectrum], span: Span) -> List<F64> {
  basis.map(spectrum => spectrum[span.first..span.end].sum(value => F64(value)))
}

// Adds each pixel's mixture in some channels, given each basis spectrum's sum over them.
fn add_mixtures(edit tile: [F64], weights: [List<Int>], sums: [F64]) {
  for i, column in weights {
    for place, weight in column { tile[place] += F64(weight) * sums[i] }
  }
}

// The part of a piece that a map has, with each basis spectrum's sum in the piece and in that part.
type Overlap { is_whole: Bool, in_piece: List<F64>, in_part: List<F64>, top_up_share: F64 }

fn Overlap.of(basis: [BasisSpectrum], piece: Span, span: Span) -> Overlap {
  inside = Span { first: max(piece.first, span.first), end: min(piece.end, span.end) }
  Overlap {
    is_whole: inside == piece,
    in_piece: sums_in(basis, piece),
    in_part: sums_in(basis, inside),
    top_up_share: sharing.top_up_share(basis[0], piece, inside),
  }
}

// Adds as much of each pixel's kept count as its spectrum has in the part.
fn Overlap.add_to(self, edit tile: [F64], weights: [List<Int>], kept: [Int]) {
  if @is_whole {
    for place, count in kept { tile[place] += F64(count) }
    return
  }

  var in_piece = List.filled(tile.size, 0.0), in_part = List.filled(tile.size, 0.0)
  add_mixtures(edit in_piece, weights, @in_piece)
  add_mixtures(edit in_part, weights, @in_part)
  for place, count in kept {
    tile[place] += Split.of(count, in_piece[place]).count(in_part[place], @top_up_share)
  }
}

fn exact_band(file: Checked, exception: format.Exception, first: Size, end: Size) -> F64 {
  claim every held: Contents {
    if file.holds(held) and file.layout.exceptions.has(exception) {
      shows_band(result, held.scan.spectrum(exception.pixel), first, end)
    }
  }

  F64(file.counts(exception)[first..end].sum(count => Int(count)))
}

pub fn BandMap.at(self, x: Int, y: Int) -> F64 {
  require 0 <= x < @width, 0 <= y < @height

  @counts[y * @width + x]
}

const max_radius = 32

// A map can't be averaged over the radius that was asked for.
pub data BadRadius { radius: Int }

pub BadRadius is Shown {
  fn text(self) -> Text {
    "a map's radius must be from 1 to {max_radius} pixels, not {@radius}"
  }
}

// Returns an estimated map in which each pixel has this map's mean over the square that reaches
// `radius` pixels each way from it, as far as that lies in the scan. The radius is from 1 to 32.
//
// An exception keeps its exact counts, or a lone contaminant would be smoothed away. It counts
// toward its neighbors' means like any other pixel.
pub fn BandMap.averaged(self, radius: Int) -> BandMap fails BadRadius {
  claim fails == (radius < 1 or radius > 32)
  claim if succeeds {
    not result.is_exact and result.width == @width and result.height == @height
  }

  claim every level: F64 {
    if succeeds and is_flat(@counts, level) { is_flat(result.counts, level) }
  }

  // However often a map is averaged, no exception is smoothed away.
  claim if succeeds {
    result.exception_pixels == @exception_pixels
      and every pixel in @exception_pixels { identical(result.counts[pixel], @counts[pixel]) }
  }

  if not (1 <= radius <= max_radius) { fail BadRadius { radius } }

  var counts = averaging.square_means(@counts, @width, @height, radius)
  for pixel in @exception_pixels { counts[pixel] = @counts[pixel] }
  BandMap { ..self, counts, is_exact: false }
}

// Returns the map as a gray picture in the binary PGM format, with its highest count as white.
// Brightness follows a count's square root, which keeps faint areas visible, though a bright enough
// speck still blacks them out.
pub fn BandMap.to_pgm(self) -> List<u8> {
  // A map with no whole count in it stays dark, or rounding errors would be stretched to white.
  var highest = 1.0
  for count in @counts { highest = max(highest, count) }

  shades = @counts.map(count => {
    u8((255.0 * (max(count, 0.0) / highest).sqrt()).round().to_int_clamped(0, 255))
  })

  concat(["P5\n{@width} {@height}\n255\n", shades])
}
