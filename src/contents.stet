// What a packed file holds, and the bytes that stand for it. This is only for claims: format.stet's
// writers are proved to give these bytes, and its readers to get these contents back from them.

import crc
import ./bands { Bands, total_in }
import ./blocks { differences, series_bytes, widened }
import ./edges { KeptBand }
import ./fitting { TileFit }
import ./mixture { BasisSpectrum }
import ./raw { Raw, run_in }
import ./shape { Shape, Span, max_spectra }

// Of the scan's counts, the file has only each pixel's total in each piece of the kept bands, and
// the spectra of the pixels that the fits list as exceptions.
pub spec data Contents {
  scan: Raw,
  totals: List<Int>,
  basis: List<BasisSpectrum>,
  bands: Bands,
  fits: List<TileFit>,
}

// Whether the parts have the sizes and ranges that the format has room for.
pub spec fn Contents.is_valid(self) -> Bool {
  shape = @scan.shape
  @scan.is_whole()
    and @totals.size == shape.channels
    and (every total in @totals { 0 <= total < 1 << 56 })
    and 1 <= @basis.size <= max_spectra
    and (every spectrum in @basis { spectrum.size == shape.channels })
    and @bands.is_for(shape)
    and @fits.size == shape.tiles()
    and every tile, fit in @fits {
      fit.weights.size == shape.pixels_in(tile) and fit.is_in_order()
    }
}

// Whether the totals are the scan's, and each pixel is an exception or passes the noise test.
pub spec fn Contents.is_faithful(self) -> Bool {
  @is_valid()
    and @scan.has_totals(@totals)
    and (every spectrum in @basis {
      every value in spectrum { mixture.is_stored_exactly(value) }
    })
    and every tile, fit in @fits {
      fit.accounts_for(@scan.tile(tile), @basis, @bands.pieces, @scan.shape.channels)
    }
}

pub spec fn Contents.file(self) -> [u8] { @body() + le32_bytes(crc.crc32_of(0, @body())) }

pub spec fn Contents.body(self) -> [u8] { @up_to(@fits.size) }

// All that comes before a given tile.
pub spec fn Contents.up_to(self, tile: Int) -> [u8] {
  fit = @fits.get(tile - 1) else return head_bytes(@scan.shape, @totals, @basis, @bands)
  @up_to(tile - 1)
    + tile_bytes(@scan.tile(tile - 1), @scan.shape.channels, fit, @basis.size, @bands.pieces)
}

pub proof fn later_fits_come_later(a: Contents, b: Contents, tile: Int) {
  require identical(b, Contents { ..a, fits: b.fits }), tile <= a.fits.size <= b.fits.size
  require every i in 0..tile { identical(a.fits[i], b.fits[i]) }
  claim a.up_to(tile) == b.up_to(tile)
  decreases tile

  if tile > 0 { later_fits_come_later(a, b, tile - 1) }
}

pub spec fn head_bytes(shape: Shape, totals: [Int], basis: [BasisSpectrum], bands: Bands) -> [u8] {
  opaque

  header_bytes(shape, basis.size, version_byte(bands))
    + series_bytes(unsigned(totals))
    + columns_bytes(basis_columns(basis))
    + table_bytes(bands.named)
}

pub spec fn version_byte(bands: Bands) -> u8 {
  if bands.version is :no_bands { 1 } else if bands.version is :unsnapped_bands { 2 } else { 3 }
}

pub spec fn table_bytes(named: [KeptBand]) -> [u8] {
  if named.size == 0 { [] } else { [u8.of(named.size) else 0] + bands_bytes(named) }
}

pub spec fn bands_bytes(named: [KeptBand]) -> [u8] {
  last = named.last() else return []
  bands_bytes(named[..named.size - 1]) + band_bytes(last)
}

pub spec fn band_bytes(band: KeptBand) -> [u8] {
  claim result.size == 17 + band.name.size

  le64_bytes(band.low_ev.bits())
    + le64_bytes(band.high_ev.bits())
    + [u8.of(band.name.size) else 0]
    + band.name.bytes
}

pub spec fn header_bytes(shape: Shape, basis_count: Int, version: u8) -> [u8] {
  claim result.size == 34

  ['S', 'M', 'A', 'P', version]
    + le32_bytes(u32(shape.width))
    + le32_bytes(u32(shape.height))
    + le32_bytes(u32(shape.channels))
    + le64_bytes(shape.first_ev.bits())
    + le64_bytes(shape.ev_per_channel.bits())
    + [u8.of(basis_count) else 0]
}

pub spec fn tile_bytes(
  counts: [u16],
  channels: Int,
  fit: TileFit,
  basis_count: Int,
  pieces: [Span],
) -> [u8] {
  opaque

  columns_bytes(weight_columns(fit, basis_count))
    + columns_bytes(kept_columns(counts, channels, fit.weights.size, pieces))
    + le16_bytes(u16.of(fit.exceptions.size) else 0)
    + exceptions_bytes(counts, channels, fit.exceptions, fit.exceptions.size)
}

// The first few of a tile's exceptions.
pub spec fn exceptions_bytes(counts: [u16], channels: Int, places: [u8], count: Int) -> [u8] {
  place = places.get(count - 1) else return []
  exceptions_bytes(counts, channels, places, count - 1)
    + [place]
    + series_bytes(widened(run_in(counts, channels, place, 1)))
}

pub spec fn columns_bytes(columns: [List<Int>]) -> [u8] {
  last = columns.last() else return []
  columns_bytes(columns[..columns.size - 1]) + series_bytes(differences(last))
}

pub spec fn basis_columns(basis: [BasisSpectrum]) -> [List<Int>] {
  basis.map(spectrum => spectrum.map(value => mixture.to_fixed_point(value)))
}

pub spec fn weight_columns(fit: TileFit, basis_count: Int) -> [List<Int>] {
  range_list(0, basis_count)
    .map(lane => fit.weights.map(row => mixture.whole(row.get(lane) else 0.0)))
}

// Each pixel's raw count in each piece.
pub spec fn kept_columns(counts: [u16], channels: Int, pixels: Int, pieces: [Span]) -> [List<Int>] {
  pieces.map(piece => kept_column(counts, channels, pixels, piece))
}

pub spec fn kept_column(counts: [u16], channels: Int, pixels: Int, piece: Span) -> [Int] {
  range_list(0, pixels)
    .map(place => total_in(run_in(counts, channels, place, 1), piece.first, piece.end))
}

pub spec fn unsigned(totals: [Int]) -> [u64] { totals.map(total => u64.of(total) else 0) }

pub spec fn le16_bytes(n: u16) -> [u8] { [u8.wrap(n), u8.wrap(n >> 8)] }

spec fn le32_bytes(n: u32) -> [u8] {
  [u8.wrap(n), u8.wrap(n >> 8), u8.wrap(n >> 16), u8.wrap(n >> 24)]
}

spec fn le64_bytes(n: u64) -> [u8] {
  [u8.wrap(n), u8.wrap(n >> 8), u8.wrap(n >> 16), u8.wrap(n >> 24)]
    + [u8.wrap(n >> 32), u8.wrap(n >> 40), u8.wrap(n >> 48), u8.wrap(n >> 56)]
}
