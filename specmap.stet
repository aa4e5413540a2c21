// Compresses a scan that has a spectrum at every pixel into a few shared basis spectra. A pixel
// that they can't explain to within counting noise is kept exactly, so a lone contaminant survives.

pub module

import ./src/bands as kept_bands { Bands }
import ./src/contents { Contents }
import ./src/edges
import ./src/fitting
import ./src/format { Checked }
import ./src/maps
import ./src/materials
import ./src/mixture { Model }
import ./src/noise
import ./src/passes { Scan }
import ./src/sample as samples { Sample }
import ./src/selection
import ./src/shape as shapes { tile_pixels }
import ./src/sharing
import ./src/writing { Written }

pub type Channels = shapes.Channels

pub type Side = shapes.Side

pub type Shape = shapes.Shape
pub type Summary = writing.Summary
pub type ScanChanged = passes.ScanChanged
pub type BandMap = maps.BandMap
pub type BadRadius = maps.BadRadius
pub type Damaged = format.Damaged
pub type KeptBand = edges.KeptBand
pub type BadBands = kept_bands.BadBands

// Packs a scan of any size, in memory that depends only on its number of channels.
//
// `read(first_pixel, edit counts)` has to fill `counts` with whole spectra, one pixel's after
// another's. `counts` starts out with an earlier call's values, so the zeros have to be set too.
// It's called for the whole scan, in order, eight times over or a few more. `write` is given the
// file a piece at a time, during the last pass. If this fails, what it wrote can't be opened.
pub fn pack<E>(shape: Shape, read: fn(Size, edit [u16]) fails E, write: fn([u8]) fails E) -> Summary
    fails E | ScanChanged {
  var scan = Scan.new(shape)
  no_bands = Bands.new(shape, []) catch _ { panic("there's no band to refuse") }
  pack_scan(edit scan, no_bands, read, write).summary
}

// The same, but it also keeps every pixel's count in each of up to 32 bands, so that their maps are
// exact. If it refuses the bands, it hasn't called `read` or `write`.
pub fn pack_with_bands<E>(
  shape: Shape,
  bands: [KeptBand],
  read: fn(Size, edit [u16]) fails E,
  write: fn([u8]) fails E,
) -> Summary fails E | BadBands | ScanChanged {
  accepted = Bands.new(shape, bands)
  var scan = Scan.new(shape)
  pack_scan(edit scan, accepted, read, write).summary
}

// The claims hold whichever counts the scan is supposed to have. proved.stet reads the file back.
internal fn pack_scan<E>(
  edit scan: Scan,
  bands: Bands,
  read: fn(Size, edit [u16]) fails E,
  write: fn([u8]) fails E,
) -> Written fails E | ScanChanged {
  proved require bands.is_for(scan.shape)
  claim scan.follows(old scan)
  claim if succeeds { result.summary.bytes == result.file.size }
  claim if succeeds and scan.is_steady {
    result.file == result.contents.file()
      and result.contents.is_faithful()
      and identical(result.contents.scan, scan.raw())
      and identical(result.contents.bands, bands)
  }

  // The size rule is about the very model that the file was written with.
  claim if succeeds and scan.is_steady {
    identical(result.contents.basis, result.model.basis)
      and identical(result.model.bands, bands)
      and result.file.size == writing.file_size(scan.raw(), result.contents.totals, result.model)
      and selection.each_spectrum_pays(scan.raw(), result.contents.totals, result.model)
  }

  // The sample is taken as the totals are read, which saves a pass.
  var sample = Sample.new(scan.shape)
  totals = scan.sum_spectrum((first_pixel, edit counts) => {
    read(first_pixel, edit counts)
    sample.add(counts)
  })

  candidates = Model.new(materials.find(edit scan, read, totals, sample), bands)
  (shortlisted, likely_limit) = selection.shortlist(edit scan, read, totals, candidates)
  var model = shortlisted
  file_size = selection.prune(edit scan, read, totals, edit model, likely_limit)
  written = writing.write_file(edit scan, read, write, totals, model)

  // Only a change to the scan that its hash missed could cause the panic.
  prove if scan.is_steady { written.summary.bytes == file_size }
  if written.summary.bytes != file_size { panic("the file has the size that it was chosen for") }
  written
}

// Packs a scan that's already in memory, with one pixel's spectrum after another's.
pub fn pack_counts(shape: Shape, counts: [u16]) -> List<u8> {
  require counts.size == shape.pixels() * shape.channels

  pack_counts_with_bands(shape, [], counts) catch _ { panic("there's no band to refuse") }
}

// The same, but it also keeps these bands, as `pack_with_bands` does.
pub fn pack_counts_with_bands(shape: Shape, bands: [KeptBand], counts: [u16]) -> List<u8>
    fails BadBands {
  require counts.size == shape.pixels() * shape.channels

  var file = List<u8>()
  _ = pack_with_bands(
    shape,
    bands,
    (first_pixel, edit into) => into.copy_from(counts[first_pixel * shape.channels..][..into.size]),
    bytes => file.extend(bytes),
  ) catch ScanChanged(_) {
    panic("borrowed counts can't change")
  }

  file
}

// A packed scan. Its pixels stay packed, and are decoded as they're asked for.
pub type Packed {
  pub readonly shape: Shape,

  // Each channel's exact total over the whole scan.
  pub readonly sum_spectrum: List<Int>,

  // The basis spectra. The ground's is first, if the scan has one, and a part's materials come
  // before its particles. Those after the first are differences between materials, so they have
  // negative parts.
  pub readonly basis: List<List<F32>>,

  // The bands whose maps are exact, in the order that they were given.
  pub readonly kept_bands: List<KeptBand>,

  file: Checked,
}
  claim identical(@shape, @file.layout.shape) and identical(@kept_bands, @file.layout.bands.named)

// Whether this was opened from the file that stands for these contents.
internal spec fn Packed.holds(self, held: Contents) -> Bool {
  held.is_faithful() and @file.holds(held) and identical(@basis, held.basis)
}

// Checks all of a packed file, so that nothing that's asked of it later can find it damaged.
pub fn open(take file: List<u8>) -> Packed fails Damaged {
  claim every held: Contents {
    if held.is_faithful() and file == held.file() {
      succeeds
        and result.holds(held)
        and identical(result.shape, held.scan.shape)
        and result.sum_spectrum == held.totals
        and identical(result.kept_bands, held.bands.named)
    }
  }

  checked = format.check(file)
  Packed {
    shape: checked.layout.shape,
    sum_spectrum: checked.totals(),
    basis: checked.basis(),
    kept_bands: checked.layout.bands.named,
    file: checked,
  }
}

pub data Point { x: Int, y: Int }

// Returns the pixels that failed the noise test, row by row. These are the ones to look at first.
pub fn Packed.exceptions(self) -> List<Point> {
  claim every x in 0..@shape.width {
    every y in 0..@shape.height {
      result.has(Point { x, y }) == format.is_listed(@file.layout.exceptions, y * @shape.width + x)
    }
  }

  @file.layout.exceptions.map(exception => Point {
    x: exception.pixel % @shape.width,
    y: exception.pixel / @shape.width,
  })
}

// An estimate has the pixel's raw count in each kept band, and otherwise no counting noise. It can
// be slightly negative where there's no signal.
pub type Spectrum = exact(List<u16>) | estimated(List<F32>)

// Whether this has a pixel's exact counts, or is an estimate that they pass the noise test against.
internal spec fn Spectrum.is_faithful_to(self, raw_counts: [u16]) -> Bool {
  match self {
    :exact(counts) => counts == raw_counts
    :estimated(estimate) => noise.is_noise(noise.as_floats(raw_counts), estimate)
  }
}

pub fn Packed.spectrum(self, x: Int, y: Int) -> Spectrum {
  require 0 <= x < @shape.width, 0 <= y < @shape.height
  claim every held: Contents {
    if @holds(held) {
      result.is_faithful_to(held.scan.spectrum(y * @shape.width + x))
    }
  }

  pixel = y * @shape.width + x
  if @file.exception_at(pixel) is some(exception) { return :exact(@file.counts(exception)) }

  pieces = @file.layout.bands.pieces
  columns = @file.kept_counts(pixel / tile_pixels, 0, pieces.size)
  kept = columns.map(column => column[pixel % tile_pixels])
  prove every held: Contents {
    if @holds(held) {
      kept == kept_bands.totals_in(held.scan.spectrum(pixel), pieces)
    }
  } by {
    format.kept_counts_are_raw(@file, held, pixel / tile_pixels, pixel % tile_pixels)
  }

  mixed = @mixture_at(pixel)
  spec alone = mixed
  estimate = sharing.share_out(mixed, @basis[0], pieces, kept)
  prove every held: Contents {
    if @holds(held) {
      noise.is_noise(noise.as_floats(held.scan.spectrum(pixel)), estimate)
    }
  } by {
    format.pixel_is_accounted_for(@file, held, pixel)
    prove if pieces.size == 0 { identical(estimate, alone) }
  }

  :estimated(estimate)
}

// A pixel's mixture alone, without its kept counts.
internal fn Packed.mixture_at(self, pixel: Size) -> List<F32> {
  require pixel < @shape.pixels()
  claim every held: Contents {
    if @holds(held) {
      row = held.fits[pixel / tile_pixels].weights[pixel % tile_pixels]
      identical(
        result,
        mixture.mixed(held.basis, fitting.stored_weights(row, held.basis.size), @shape.channels),
      )
    }
  }

  // A pixel that fails against its mixture is listed.
  claim every held: Contents {
    if @holds(held) and not format.is_listed(@file.layout.exceptions, pixel) {
      noise.is_noise(noise.as_floats(held.scan.spectrum(pixel)), result)
    }
  } by {
    format.pixel_is_accounted_for(@file, held, pixel)
  }

  columns = @file.weights(pixel / tile_pixels)
  var mixed = List.filled(@shape.channels, F32(0))
  weights = columns.map(column => F32(column[pixel % tile_pixels]))
  mixture.mix(@basis, weights, edit mixed)
  mixed
}

// No channel of the scan is centered in the band that was asked for.
pub data EmptyBand { low_ev: F64, high_ev: F64 }

pub EmptyBand is Shown {
  fn text(self) -> Text {
    "the scan has no channel from {@low_ev} eV up to {@high_ev} eV"
  }
}

// The file has no kept band with the name that was asked for.
pub data UnknownBand { name: Text }

pub UnknownBand is Shown {
  fn text(self) -> Text { "the scan has no kept band named \"{@name}\"" }
}

// Maps a kept band. The map is always exact.
pub fn Packed.kept_map(self, name: Str) -> BandMap fails UnknownBand {
  claim fails == every band in @kept_bands { band.name != name }
  claim if succeeds { result.is_exact }
  claim every held: Contents {
    if succeeds and @holds(held) {
      any band in @kept_bands {
        band.name == name
          and edges.span_of(@shape, band.low_ev, band.high_ev, held.bands.version) is some(span)
          and maps.shows_raw(result.counts, held, span.first, span.end)
      }
    }
  }

  bands = @file.layout.bands
  position = bands.named.find_where(band => band.name == name) else fail UnknownBand { name }
  @channel_map(bands.spans[position].first, bands.spans[position].end)
}

// Maps the channels that are centered from `low_ev` up to, but not including, `high_ev`. An edge
// within a millionth of a channel's width of a center counts as on it.
pub fn Packed.band_map(self, low_ev: F64, high_ev: F64) -> BandMap fails EmptyBand {
  bands = @file.layout.bands
  found = edges.span_of_map(@shape, low_ev, high_ev, bands.named, bands.version)

  // A blank map would say that the element is absent, when the scan never looked for it.
  span = found else fail EmptyBand { low_ev, high_ev }
  @channel_map(span.first, span.end)
}

// Maps the channels from `first` up to, but not including, `end`.
pub fn Packed.channel_map(self, first: Int, end: Int) -> BandMap {
  require 0 <= first < end <= @shape.channels
  claim result.width == @shape.width and result.height == @shape.height
  claim result.is_exact == kept_bands.is_exact_by(@file.layout.bands.spans, first, end)
  claim every held: Contents {
    if @holds(held) and result.is_exact { maps.shows_raw(result.counts, held, first, end) }
  }

  claim every held: Contents {
    if @holds(held) {
      maps.shows_exceptions(result.counts, @file, held, first, end)
    }
  }

  claim every exception in @file.layout.exceptions { result.exception_pixels.has(exception.pixel) }

  maps.draw(@file, @basis, first, end)
}
