// The packed file. Numbers are little-endian, and a series is stored as blocks.stet describes.
//
//   5 bytes   "SMAP", and the version, which is 1 with no kept band, and otherwise 2 or 3
//   3 × u32   width, height and channels
//   2 × F64   the first channel's energy, and the step between channels, in eV
//   u8        the number of basis spectra, from 1 to 16
//   series    each channel's total over the scan
//   series    for each basis spectrum: its values in units of 2^-24, as differences
//   only in versions 2 and 3:
//     u8      the number of kept bands, from 1 to 32
//     for each: 2 × F64 for its energies, a u8 for its name's size, and the name in UTF-8
//   then for each tile of 256 pixels:
//     series  for each basis spectrum: the pixels' weights, as differences
//     series  for each piece of the kept bands (see bands.stet): the pixels' counts, as differences
//     u16     the number of exceptions
//     for each exception, in order: a u8 for its place in the tile, and a series of its counts
//   u32       the CRC-32 of all that came before
//
// An exception has weights too, which mean nothing. They keep the other pixels' in their places.
// Its counts in the pieces are its real ones.
//
// Versions 2 and 3 differ only in how a band's energies pick its channels, as edges.stet says.

part proofs/format

import crc
import ./bands as kept_bands { Bands }
import ./blocks { both_appear, differences, has_series, series_bytes, widened }
import ./contents {
  Contents, band_bytes, bands_bytes, basis_columns, columns_bytes, exceptions_bytes, head_bytes,
  header_bytes, kept_columns, table_bytes, tile_bytes, unsigned, weight_columns,
}
import ./edges { KeptBand, Version }
import ./fitting { TileFit }
import ./mixture { BasisSpectrum }
import ./products { Row }
import ./raw
import ./shape { Channels, Shape, Side, Span, max_spectra, tile_pixels }

const magic = "SMAP"
const header_size = 34
const checksum_size = 4

// The widest that each kind of series can be. Reading refuses more, so no later sum can overflow.
// A piece's counts are held to the same width as weights.
const count_width = 16
const basis_width = 27
const weight_width = 46

// Returns the room that's taken by all but the tiles.
pub fn frame_size(shape: Shape, totals: [Int], basis: [BasisSpectrum], bands: Bands) -> Size {
  claim result == head_bytes(shape, totals, basis, bands).size + 4

  encode_head(shape, totals, basis, bands).size + checksum_size
}

// Returns the size of what `encode_tile` would, much faster.
pub fn tile_size(
  counts: [u16],
  channels: Size,
  fit: TileFit,
  basis_count: Size,
  pieces: [Span],
) -> Size {
  spec columns = weight_columns(fit, basis_count)

  claim result == tile_bytes(counts, channels, fit, basis_count, pieces).size

  var size = 2
  for lane in 0..basis_count {
    invariant size == 2 + columns_bytes(columns[..lane]).size

    size += weights_size(fit.weights, lane)
  }

  size += kept_size(counts, channels, fit.weights.size, pieces)
  spec before = size
  for i, place in fit.exceptions {
    invariant size == before + exceptions_bytes(counts, channels, fit.exceptions, i).size

    size += exception_size(raw.spectrum_in(counts, channels, place))
  }

  size
}

pub fn weights_size(weights: [Row], lane: Size) -> Size {
  blocks.size_of(weight_codes(weights, lane))
}

// Returns the room that's taken by a tile's counts in the kept bands.
pub fn kept_size(counts: [u16], channels: Size, pixels: Size, pieces: [Span]) -> Size {
  spec columns = kept_columns(counts, channels, pixels, pieces)

  claim result == columns_bytes(columns).size

  var size = 0
  for piece in pieces {
    size += blocks.size_of(kept_codes(counts, channels, pixels, piece))
  }

  size
}

pub fn exception_size(spectrum: [u16]) -> Size { 1 + blocks.size_of_counts(spectrum) }

fn weight_codes(weights: [Row], lane: Size) -> List<u64> {
  blocks.to_differences(mixture.column(weights, lane))
}

fn kept_codes(counts: [u16], channels: Size, pixels: Size, piece: Span) -> List<u64> {
  claim result == differences(contents.kept_column(counts, channels, pixels, piece))

  blocks.to_differences(List.filled_by(pixels, place => {
    kept_bands.count_in(raw.spectrum_in(counts, channels, place), piece)
  }))
}

// Returns all that comes before the first tile.
pub fn encode_head(shape: Shape, totals: [Int], basis: [BasisSpectrum], bands: Bands) -> List<u8> {
  spec columns = basis_columns(basis)

  claim result == head_bytes(shape, totals, basis, bands)

  var out = encode_header(shape, basis.size, bands.version.number)
  blocks.put(edit out, totals.map(total => u64(total)))
  spec before = out
  for i, spectrum in basis {
    invariant out == before + columns_bytes(columns[..i])

    values = spectrum.map(mixture.to_fixed_point)
    prove values == columns[i]
    blocks.put(edit out, blocks.to_differences(values))
  }

  out + encode_table(bands.named)
}

fn encode_table(named: [KeptBand]) -> List<u8> {
  claim result == table_bytes(named)

  if named.is_empty() { return [] }
  var out: List<u8> = [u8(named.size)]
  for i, band in named {
    invariant out == [u8(named.size)] + bands_bytes(named[..i])

    out.extend(encode_band(band))
  }

  out
}

fn encode_band(band: KeptBand) -> List<u8> {
  claim result == band_bytes(band)

  var out = List<u8>()
  for energy in [band.low_ev, band.high_ev] { out.put_le64(energy.bits()) }
  out.push(u8(band.name.size))
  out.extend(band.name)
  out
}

fn encode_header(shape: Shape, basis_count: Size, version: u8) -> List<u8> {
  claim result == header_bytes(shape, basis_count, version)

  var out = copy magic.bytes
  out.push(version)
  for size in [shape.width, shape.height, shape.channels] { out.put_le32(u32(size)) }
  for energy in [shape.first_ev, shape.ev_per_channel] { out.put_le64(energy.bits()) }
  out.push(u8(basis_count))
  out
}

pub fn encode_tile(
  counts: [u16],
  channels: Size,
  fit: TileFit,
  basis_count: Size,
  pieces: [Span],
) -> List<u8> {
  spec columns = weight_columns(fit, basis_count)
  spec piece_columns = kept_columns(counts, channels, fit.weights.size, pieces)

  require fit.exceptions.all(place => place < fit.weights.size)
  claim result == tile_bytes(counts, channels, fit, basis_count, pieces)

  var out = List<u8>()
  for lane in 0..basis_count {
    invariant out == columns_bytes(columns[..lane])

    blocks.put(edit out, weight_codes(fit.weights, lane))
  }

  for i, piece in pieces {
    invariant out == columns_bytes(columns) + columns_bytes(piece_columns[..i])

    blocks.put(edit out, kept_codes(counts, channels, fit.weights.size, piece))
  }

  out.put_le16(u16(fit.exceptions.size))
  spec before = out
  for i, place in fit.exceptions {
    invariant out == before + exceptions_bytes(counts, channels, fit.exceptions, i)

    out.push(place)
    blocks.put(edit out, raw.spectrum_in(counts, channels, place).map(count => u64(count)))
  }

  out
}

pub type Damaged = not_a_packed_scan | unknown_version(u8) | wrong_checksum | malformed

pub Damaged is Shown {
  fn text(self) -> Text {
    match self {
      :not_a_packed_scan => "this isn't a packed scan"
      :unknown_version(found) => "this packed scan has version {found}, and only 1 to 3 can be read"
      :wrong_checksum => "this packed scan is damaged or cut short: its checksum is wrong"
      :malformed => "this packed scan's checksum is right, but its parts don't fit together"
    }
  }
}

// A file, and where its parts start. Only `check` makes one, so each of them can be read.
pub type Checked { file: List<u8>, pub readonly layout: Layout }
  claim @file.size >= checksum_size and are_in_order(@layout.exceptions, @layout.shape.pixels())

// Whether this is the file that stands for these contents.
pub spec fn Checked.holds(self, held: Contents) -> Bool {
  opaque

  claim if result {
    identical(@layout.shape, held.scan.shape) and identical(@layout.bands, held.bands)
  }

  is_body_of(@body(), held) and @layout.describes(@body(), held)
}

fn Checked.body(self) -> [u8] { @file[..@file.size - checksum_size] }

pub data Layout {
  shape: Shape,
  bands: Bands,
  basis_starts: List<Size>,
  tile_starts: List<Size>,
  exceptions: List<Exception>,
}

pub data Exception { pixel: Int, start: Size }

// Checks the whole file, without unpacking any of it.
pub fn check(take file: List<u8>) -> Checked fails Damaged {
  claim never panics
  claim if succeeds { result.file == old file and has_right_checksum(result.file) }

  // Every file that's written is accepted.
  claim every held: Contents {
    if held.is_valid() and file == held.file() { succeeds and result.holds(held) }
  }

  proof written_file_is_sealed(file)

  if not file.starts_with(magic) { fail :not_a_packed_scan }
  if file.get(magic.size) is some(found) and Version.of(found) is none {
    fail :unknown_version(found)
  }

  if file.size < header_size + checksum_size { fail :wrong_checksum }

  body = file[..file.size - checksum_size]
  if crc.crc32(0, body) != file.load_le32(body.size) { fail :wrong_checksum }
  layout = find_parts(body) else fail :malformed
  Checked { file, layout }
}

spec fn has_right_checksum(file: [u8]) -> Bool {
  file.size >= 4 and file.le32(file.size - 4) == crc.crc32(0, file[..file.size - 4])
}

fn read_shape(header: [u8]) -> Shape? {
  require header.size >= header_size
  claim every shape: Shape {
    if has_shape(header, shape) { result is some(found) and identical(found, shape) }
  }

  width = try Side.of(header.load_le32(5))
  height = try Side.of(header.load_le32(9))
  channels = try Channels.of(header.load_le32(13))
  first_ev = F64.from_bits(header.load_le64(17))
  ev_per_channel = F64.from_bits(header.load_le64(25))
  if not (ev_per_channel > 0.0 and ev_per_channel.is_finite() and first_ev.is_finite()) {
    return none
  }

  Shape { width, height, channels, ev_per_channel, first_ev }
}

fn find_parts(body: [u8]) -> Layout? {
  require body.size >= header_size
  claim never panics
  claim if result is some(layout) { are_in_order(layout.exceptions, layout.shape.pixels()) }
  claim every held: Contents {
    if is_body_of(body, held) { result is some(layout) and layout.describes(body, held) }
  }

  proof written_head_is_there(body)

  version = try Version.of(body[magic.size])
  shape = try read_shape(body)
  basis_count = Int(body[header_size - 1])
  if not (1 <= basis_count <= max_spectra) { return none }

  totals_end = try blocks.end_of(body, header_size, shape.channels, blocks.max_width)
  basis = try find_columns(body, totals_end, basis_count, shape.channels, basis_width)
  prove every held: Contents {
    if is_body_of(body, held) {
      are_found(body, basis, totals_end, basis_columns(held.basis), basis_width)
    }
  }

  var at = basis.end
  named = if version is :no_bands { [] } else { try read_table(body, edit at) }
  prove every held: Contents {
    if is_body_of(body, held) {
      identical(named, held.bands.named) and at == held.up_to(0).size
    }
  }

  bands = Bands.in_version(shape, named, version) catch _ { return none }
  prove every held: Contents {
    if is_body_of(body, held) { identical(bands, held.bands) }
  }

  var tile_starts = List<Size>(), exceptions = List<Exception>()
  for tile in 0..shape.tiles() {
    invariant at <= body.size and tile_starts.size == tile and exceptions.size <= tile * tile_pixels
    invariant every held: Contents {
      if is_body_of(body, held) {
        at == held.up_to(tile).size and has_tiles(body, held, tile_starts, exceptions)
      }
    }

    tile_starts.push(at)
    at = try find_tile(body, at, shape, basis_count, bands.pieces.size, tile, edit exceptions)
  }

  if at != body.size { return none }
  Layout { shape, bands, basis_starts: basis.starts, tile_starts, exceptions }
}

// Reads the kept bands, and moves `at` past them.
fn read_table(body: [u8], edit at: Size) -> List<KeptBand>? {
  require at <= body.size
  claim never panics
  claim at <= body.size
  claim every written: List<KeptBand> {
    if written.size > 0 and has_table(body, old at, written) {
      result is some(named)
        and identical(named, written)
        and at == old at + table_bytes(written).size
    }
  }

  count = try body.get(at)
  if count == 0 { return none }
  at += 1

  var named = List<KeptBand>()
  for i in 0..Int(count) {
    invariant every written: List<KeptBand> {
      if written.size > 0 and has_table(body, old at, written) {
        count == written.size
          and identical(named, written[..i])
          and at == old at + 1 + bands_bytes(written[..i]).size
      }
    }

    proof written_band_is_there(body, old at, i)

    named.push(try read_band(body, edit at))
  }

  named
}

fn read_band(body: [u8], edit at: Size) -> KeptBand? {
  require at <= body.size
  claim never panics
  claim at <= body.size
  claim every band: KeptBand {
    if has_band(body, old at, band) {
      result is some(found) and identical(found, band) and at == old at + 17 + band.name.size
    }
  }

  size = try body.get(at + 16)
  name = try (try body.slice(at + 17, at + 17 + size)).utf8()
  (low_ev, high_ev) = (F64.from_bits(body.load_le64(at)), F64.from_bits(body.load_le64(at + 8)))
  at += 17 + size
  KeptBand { name, low_ev, high_ev }
}

data Columns { starts: List<Size>, end: Size }

// Finds several series of the same length, one after another.
fn find_columns(
  body: [u8],
  start: Size,
  count: Size,
  length: Size,
  widest: blocks.Width,
) -> Columns? {
  require start <= body.size, count <= 1 << 16
  claim never panics
  claim if result is some(found) { found.end <= body.size and found.starts.size == count }
  claim every columns: List<List<Int>> {
    if has_columns(body, start, columns, count, length, widest) {
      result is some(found) and are_found(body, found, start, columns, widest)
    }
  }

  var found = Columns { starts: [], end: start }
  for i in 0..count {
    invariant every columns: List<List<Int>> {
      if has_columns(body, start, columns, count, length, widest) {
        are_found(body, found, start, columns[..i], widest)
      }
    }

    proof written_column_is_there(body, start, count, length, widest, i)

    found.starts.push(found.end)
    found.end = try blocks.end_of(body, found.end, length, widest)
  }

  found
}

// Adds one tile's exceptions to the list, and returns where the tile ends.
fn find_tile(
  body: [u8],
  start: Size,
  shape: Shape,
  basis_count: Size,
  piece_count: Size,
  tile: Size,
  edit exceptions: List<Exception>,
) -> Size? {
  require tile < shape.tiles(),
    start <= body.size,
    basis_count <= max_spectra,
    piece_count <= shape.channels
  proved require exceptions.size <= tile * tile_pixels
    and are_in_order(exceptions, tile * tile_pixels)
  claim never panics
  claim if result is some(end) {
    end <= body.size
      and exceptions.size <= (tile + 1) * tile_pixels
      and are_in_order(exceptions, tile * tile_pixels + shape.pixels_in(tile))
  }

  claim every held: Contents {
    if is_tile_at(body, start, held, shape, basis_count, piece_count, tile) {
      result is some(end)
        and end == held.up_to(tile + 1).size
        and adds_exceptions(
          body,
          held,
          tile,
          old exceptions,
          exceptions,
          held.fits[tile].exceptions.size,
        )
    }
  }

  proof written_tile_is_there(body, tile)

  weights = try find_columns(body, start, basis_count, shape.pixels_in(tile), weight_width)
  piece_columns =
    try find_columns(body, weights.end, piece_count, shape.pixels_in(tile), weight_width)
  count = try body.le16(piece_columns.end)
  var at: Size = piece_columns.end + 2, previous = -1
  for i in 0..Int(count) {
    invariant at <= body.size and -1 <= previous < shape.pixels_in(tile)
    invariant exceptions.size <= tile * tile_pixels + previous + 1
    invariant are_in_order(exceptions, tile * tile_pixels + previous + 1)
    invariant every held: Contents {
      if is_tile_at(body, start, held, shape, basis_count, piece_count, tile) {
        count == held.fits[tile].exceptions.size
          and at == exception_start(held, tile, i)
          and previous == (if i == 0 { -1 } else { Int(held.fits[tile].exceptions[i - 1]) })
          and adds_exceptions(body, held, tile, old exceptions, exceptions, i)
      }
    }

    proof written_exception_is_there(body, tile, i)

    place = Int(try body.get(at))
    if not (previous < place < shape.pixels_in(tile)) { return none }
    exceptions.push(Exception { pixel: tile * tile_pixels + place, start: at + 1 })
    at = try blocks.end_of(body, at + 1, shape.channels, count_width)
    previous = place
  }

  at
}

pub fn Checked.exception_at(self, pixel: Int) -> Exception? {
  claim (result is not none) == is_listed(@layout.exceptions, pixel)
  claim if result is some(exception) {
    exception.pixel == pixel and @layout.exceptions.has(exception)
  }

  exceptions = @layout.exceptions
  next = try exceptions.get(exceptions.partition_point(exception => exception.pixel < pixel))
  if next.pixel == pixel { next } else { none }
}

pub fn Checked.totals(self) -> List<Int> {
  claim every held: Contents {
    if @holds(held) { result == held.totals }
  }

  @spectrum_at(header_size).map(total => Int(total))
}

pub fn Checked.basis(self) -> List<BasisSpectrum> {
  claim every held: Contents {
    if @holds(held) and held.is_faithful() { identical(result, held.basis) }
  }

  @layout.basis_starts.map(start => @basis_spectrum_at(start))
}

fn Checked.basis_spectrum_at(self, start: Size) -> BasisSpectrum {
  claim every spectrum: BasisSpectrum {
    if has_spectrum(@body(), start, spectrum, @layout.shape.channels) {
      identical(result, spectrum)
    }
  }

  blocks.from_differences(@spectrum_at(start)).map(mixture.from_fixed_point)
}

// Returns a list for each basis spectrum, with the weight of each pixel in the tile.
pub fn Checked.weights(self, tile: Size) -> List<List<Int>> {
  claim every held: Contents {
    if @holds(held) {
      tile < held.fits.size and result == weight_columns(held.fits[tile], held.basis.size)
    }
  }

  pixels = @layout.shape.pixels_in(tile)
  start = @layout.tile_starts[tile]
  proof written_tile_is_there(@body(), tile)

  read_columns(@body(), start, @layout.basis_starts.size, pixels)
}

// Returns a list for each piece from `first` up to `end`, with the count of each pixel in the tile.
pub fn Checked.kept_counts(self, tile: Size, first: Size, end: Size) -> List<List<Int>> {
  require first <= end <= @layout.bands.pieces.size
  claim result.size == end - first
  claim every held: Contents {
    if @holds(held) {
      tile < held.fits.size and result == kept_of(held, tile)[first..end]
    }
  }

  pixels = @layout.shape.pixels_in(tile)
  proof written_tile_is_there(@body(), tile)
  start = skip_columns(@body(), @layout.tile_starts[tile], @layout.basis_starts.size, pixels)
  proof written_pieces_are_there(@body(), start, tile, first, end)
  read_columns(@body(), skip_columns(@body(), start, first, pixels), end - first, pixels)
}

fn skip_columns(body: [u8], start: Size, count: Size, length: Size) -> Size {
  claim every columns: List<List<Int>> {
    if has_columns(body, start, columns, count, length, weight_width) {
      result == start + columns_bytes(columns).size
    }
  }

  found = find_columns(body, start, count, length, weight_width) else panic("the file was checked")
  found.end
}

fn read_columns(body: [u8], start: Size, count: Size, length: Size) -> List<List<Int>> {
  claim result.size == count
  claim every written: List<List<Int>> {
    if has_columns(body, start, written, count, length, weight_width) { result == written }
  }

  var at = start, columns = List<List<Int>>()
  for i in 0..count {
    invariant every written: List<List<Int>> {
      if has_columns(body, start, written, count, length, weight_width) {
        columns == written[..i] and at == start + columns_bytes(written[..i]).size
      }
    }

    proof written_column_is_there(body, start, count, length, weight_width, i)

    columns.push(blocks.from_differences(blocks.read(body, edit at, length)))
  }

  columns
}

pub fn Checked.counts(self, exception: Exception) -> List<u16> {
  claim every held: Contents {
    if @holds(held) and @layout.exceptions.has(exception) {
      result == held.scan.spectrum(exception.pixel)
    }
  }

  @spectrum_at(exception.start).map(count => u16(count))
}

fn Checked.spectrum_at(self, start: Size) -> List<u64> {
  claim every written: List<u64> {
    if written.size == @layout.shape.channels
        and has_series(@body(), start, written, blocks.max_width) {
      result == written
    }
  }

  var at = start
  blocks.read(@body(), edit at, @layout.shape.channels)
}
