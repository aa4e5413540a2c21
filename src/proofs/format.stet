// Where each part of a written file lies, and so why a reader finds it.

part of format

spec fn is_body_of(body: [u8], held: Contents) -> Bool { held.is_valid() and body == held.body() }

// Whether each exception comes after the one before, and all come before a given pixel.
pub spec fn are_in_order(exceptions: [Exception], end: Int) -> Bool {
  (every exception in exceptions { 0 <= exception.pixel < end }) and every j in 0..exceptions.size {
    every i in 0..j { exceptions[i].pixel < exceptions[j].pixel }
  }
}

spec fn Layout.describes(self, body: [u8], held: Contents) -> Bool {
  identical(@shape, held.scan.shape)
    and identical(@bands, held.bands)
    and has_series(body, header_size, unsigned(held.totals), blocks.max_width)
    and has_each(body, @basis_starts, basis_columns(held.basis), basis_width)
    and @tile_starts.size == held.fits.size
    and has_tiles(body, held, @tile_starts, @exceptions)
}

// Whether the first few tiles start here, and these are their exceptions.
spec fn has_tiles(body: [u8], held: Contents, starts: [Size], exceptions: [Exception]) -> Bool {
  starts.size <= held.fits.size
    and (every tile, start in starts { start == held.up_to(tile).size })
    and (every exception in exceptions { has_counts(body, exception, held) })
    and every tile in 0..starts.size {
      every place in held.fits[tile].exceptions {
        is_listed(exceptions, tile * tile_pixels + place)
      }
    }
}

pub spec fn is_listed(exceptions: [Exception], pixel: Int) -> Bool {
  any exception in exceptions { exception.pixel == pixel }
}

spec fn has_counts(body: [u8], exception: Exception, held: Contents) -> Bool {
  held.scan.spectrum(exception.pixel).size == held.scan.shape.channels
    and has_series(body, exception.start, widened(held.scan.spectrum(exception.pixel)), count_width)
}

// ## The checksum and the head

spec fn is_sealed(file: [u8]) -> Bool {
  file.size >= header_size + checksum_size
    and file[..4] == ['S', 'M', 'A', 'P']
    and 1 <= file[4] <= 3
    and file.load_le32(file.size - 4) == crc.crc32_of(0, file[..file.size - 4])
}

proof fn start_appears(body: [u8], held: Contents, tile: Int) {
  require 0 <= tile <= held.fits.size, body == held.body()
  claim appears_at(body, held.up_to(tile), 0)
  decreases held.fits.size - tile

  if tile < held.fits.size { start_appears(body, held, tile + 1) }
}

spec fn has_shape(header: [u8], shape: Shape) -> Bool {
  header.size >= header_size
    and header.load_le32(5) == shape.width
    and header.load_le32(9) == shape.height
    and header.load_le32(13) == shape.channels
    and header.load_le64(17) == shape.first_ev.bits()
    and header.load_le64(25) == shape.ev_per_channel.bits()
}

spec fn has_version(header: [u8], version: u8) -> Bool {
  header.size >= 5 and header[..5] == ['S', 'M', 'A', 'P', version]
}

proof fn header_reads_back(body: [u8], shape: Shape, basis_count: Int, version: u8) {
  require appears_at(body, header_bytes(shape, basis_count, version), 0),
    1 <= basis_count <= max_spectra
  claim has_shape(body, shape) and has_version(body, version) and body[33] == basis_count
}

spec fn has_head(body: [u8], held: Contents) -> Bool {
  basis_start = header_size + series_bytes(unsigned(held.totals)).size
  table_start = basis_start + columns_bytes(basis_columns(held.basis)).size
  has_shape(body, held.scan.shape)
    and has_version(body, contents.version_byte(held.bands))
    and body[header_size - 1] == held.basis.size
    and has_series(body, header_size, unsigned(held.totals), blocks.max_width)
    and has_columns(
      body,
      basis_start,
      basis_columns(held.basis),
      held.basis.size,
      held.scan.shape.channels,
      basis_width,
    )
    and has_table(body, table_start, held.bands.named)
    and held.up_to(0).size == table_start + table_bytes(held.bands.named).size
}

proof fn head_is_there(body: [u8], held: Contents) {
  require is_body_of(body, held)
  claim has_head(body, held)

  header = header_bytes(held.scan.shape, held.basis.size, contents.version_byte(held.bands))
  totals = series_bytes(unsigned(held.totals))
  start_appears(body, held, 0)
  basis = columns_bytes(basis_columns(held.basis))
  both_appear(body, header + totals + basis, table_bytes(held.bands.named), 0)
  both_appear(body, header, totals, 0)
  header_reads_back(body, held.scan.shape, held.basis.size, contents.version_byte(held.bands))
  prove every column in basis_columns(held.basis) {
    column.size == held.scan.shape.channels and is_narrow(column, basis_width)
  }
}

proof fn file_is_sealed(held: Contents) {
  require held.is_valid()
  claim is_sealed(held.file()) and held.file()[..held.file().size - 4] == held.body()

  head_is_there(held.body(), held)
}

// ## The kept bands

spec fn has_table(body: [u8], start: Int, named: [KeptBand]) -> Bool {
  named.size <= kept_bands.max_bands
    and (every band in named { band.name.size <= kept_bands.max_name_size })
    and appears_at(body, table_bytes(named), start)
}

spec fn has_band(body: [u8], at: Int, band: KeptBand) -> Bool {
  0 <= at
    and at + 17 + band.name.size <= body.size
    and body.load_le64(at) == band.low_ev.bits()
    and body.load_le64(at + 8) == band.high_ev.bits()
    and body[at + 16] == band.name.size
    and body[at + 17..at + 17 + band.name.size] == band.name.bytes
}

proof fn band_is_there(body: [u8], start: Int, named: [KeptBand], i: Int) {
  require 0 <= i < named.size, appears_at(body, bands_bytes(named), start)
  claim appears_at(body, band_bytes(named[i]), start + bands_bytes(named[..i]).size)
  decreases named.size

  earlier = named[..named.size - 1]
  if i < earlier.size { band_is_there(body, start, earlier, i) }
}

// ## Several series, one after another

// Whether the values are small enough for their differences to fit.
spec fn is_narrow(column: [Int], width: Int) -> Bool {
  (width == basis_width and blocks.are_within(column, mixture.basis_scale))
    or (width == weight_width and blocks.are_within(column, mixture.max_weight))
}

spec fn has_columns(
  body: [u8],
  start: Int,
  columns: [List<Int>],
  count: Int,
  length: Int,
  widest: Int,
) -> Bool {
  columns.size == count
    and (every column in columns { column.size == length and is_narrow(column, widest) })
    and appears_at(body, columns_bytes(columns), start)
}

spec fn has_each(body: [u8], starts: [Size], columns: [List<Int>], widest: Int) -> Bool {
  starts.size == columns.size
    and every i, start in starts { has_series(body, start, differences(columns[i]), widest) }
}

spec fn are_found(
  body: [u8],
  found: Columns,
  start: Int,
  columns: [List<Int>],
  widest: Int,
) -> Bool {
  found.end == start + columns_bytes(columns).size and has_each(body, found.starts, columns, widest)
}

proof fn column_is_there(body: [u8], start: Int, columns: [List<Int>], i: Int, widest: Int) {
  spec at = start + columns_bytes(columns[..i]).size

  require 0 <= i < columns.size,
    appears_at(body, columns_bytes(columns), start),
    is_narrow(columns[i], widest)

  claim has_series(body, at, differences(columns[i]), widest)
  claim start + columns_bytes(columns[..i + 1]).size
    == at + series_bytes(differences(columns[i])).size

  decreases columns.size

  earlier = columns[..columns.size - 1]
  if i < earlier.size { column_is_there(body, start, earlier, i, widest) }
}

proof fn columns_join(columns: [List<Int>], middle: Int) {
  require 0 <= middle <= columns.size
  claim columns_bytes(columns)
    == columns_bytes(columns[..middle]) + columns_bytes(columns[middle..])
  decreases columns.size

  if middle < columns.size { columns_join(columns[..columns.size - 1], middle) }
}

proof fn columns_split(body: [u8], start: Int, columns: [List<Int>], length: Int, middle: Int) {
  spec rest = start + columns_bytes(columns[..middle]).size

  require 0 <= middle <= columns.size,
    has_columns(body, start, columns, columns.size, length, weight_width)

  claim has_columns(body, start, columns[..middle], middle, length, weight_width)
  claim has_columns(body, rest, columns[middle..], columns.size - middle, length, weight_width)

  columns_join(columns, middle)
}

spec fn has_spectrum(body: [u8], start: Int, spectrum: BasisSpectrum, channels: Int) -> Bool {
  spectrum.size == channels
    and (every value in spectrum { mixture.is_stored_exactly(value) })
    and has_series(
      body,
      start,
      differences(spectrum.map(value => mixture.to_fixed_point(value))),
      basis_width,
    )
}

// ## A tile

spec fn is_tile_at(
  body: [u8],
  start: Int,
  held: Contents,
  shape: Shape,
  basis_count: Int,
  piece_count: Int,
  tile: Int,
) -> Bool {
  is_body_of(body, held)
    and identical(shape, held.scan.shape)
    and basis_count == held.basis.size
    and piece_count == held.bands.pieces.size
    and 0 <= tile < held.fits.size
    and start == held.up_to(tile).size
}

spec fn weights_of(held: Contents, tile: Int) -> [List<Int>] {
  fit = held.fits.get(tile) else return []
  weight_columns(fit, held.basis.size)
}

pub spec fn kept_of(held: Contents, tile: Int) -> [List<Int>] {
  fit = held.fits.get(tile) else return []
  kept_columns(held.scan.tile(tile), held.scan.shape.channels, fit.weights.size, held.bands.pieces)
}

spec fn kept_start(held: Contents, tile: Int) -> Int {
  held.up_to(tile).size + columns_bytes(weights_of(held, tile)).size
}

spec fn exceptions_of(held: Contents, tile: Int, count: Int) -> [u8] {
  fit = held.fits.get(tile) else return []
  exceptions_bytes(held.scan.tile(tile), held.scan.shape.channels, fit.exceptions, count)
}

spec fn exception_start(held: Contents, tile: Int, i: Int) -> Int {
  kept_start(held, tile)
    + columns_bytes(kept_of(held, tile)).size
    + 2
    + exceptions_of(held, tile, i).size
}

spec fn has_tile(body: [u8], held: Contents, tile: Int) -> Bool {
  fit = held.fits.get(tile) else return false
  first = exception_start(held, tile, 0)
  has_columns(
    body,
    held.up_to(tile).size,
    weights_of(held, tile),
    held.basis.size,
    fit.weights.size,
    weight_width,
  )
    and has_columns(
      body,
      kept_start(held, tile),
      kept_of(held, tile),
      held.bands.pieces.size,
      fit.weights.size,
      weight_width,
    )
    and appears_at(body, exceptions_of(held, tile, fit.exceptions.size), first)
    and first >= 2
    and body.load_le16(first - 2) == fit.exceptions.size
    and held.up_to(tile + 1).size == exception_start(held, tile, fit.exceptions.size)
}

proof fn tile_is_there(body: [u8], held: Contents, tile: Int) {
  require is_body_of(body, held), 0 <= tile < held.fits.size
  claim has_tile(body, held, tile)

  fit = held.fits[tile]
  start = held.up_to(tile).size
  weights = columns_bytes(weights_of(held, tile))
  piece_bytes = columns_bytes(kept_of(held, tile))
  count = contents.le16_bytes(u16(fit.exceptions.size))
  start_appears(body, held, tile + 1)
  unfold tile_bytes(
    held.scan.tile(tile),
    held.scan.shape.channels,
    fit,
    held.basis.size,
    held.bands.pieces,
  )
  both_appear(
    body,
    weights + piece_bytes + count,
    exceptions_of(held, tile, fit.exceptions.size),
    start,
  )
  both_appear(body, weights + piece_bytes, count, start)
  both_appear(body, weights, piece_bytes, start)
  count_start = start + weights.size + piece_bytes.size
  prove body[count_start] == count[0] and body[count_start + 1] == count[1]
  prove every column in kept_of(held, tile) {
    column.size == fit.weights.size and is_narrow(column, weight_width)
  }

  prove every column in weights_of(held, tile) {
    column.size == fit.weights.size and is_narrow(column, weight_width)
  }
}

proof fn first_exceptions_appear(body: [u8], held: Contents, tile: Int, count: Int) {
  require has_tile(body, held, tile), 0 <= count <= held.fits[tile].exceptions.size
  claim appears_at(body, exceptions_of(held, tile, count), exception_start(held, tile, 0))
  decreases held.fits[tile].exceptions.size - count

  if held.fits[tile].exceptions.get(count) is some(place) {
    first_exceptions_appear(body, held, tile, count + 1)
  }
}

spec fn has_exception(body: [u8], held: Contents, tile: Int, i: Int) -> Bool {
  fit = held.fits.get(tile) else return false
  place = fit.exceptions.get(i) else return false
  at = exception_start(held, tile, i)
  counts = widened(held.scan.spectrum(tile * tile_pixels + place))
  body.get(at) == place
    and counts.size == held.scan.shape.channels
    and has_series(body, at + 1, counts, count_width)
    and exception_start(held, tile, i + 1) == at + 1 + series_bytes(counts).size
}

proof fn exception_is_there(body: [u8], held: Contents, tile: Int, i: Int) {
  require held.is_valid(), has_tile(body, held, tile), 0 <= i < held.fits[tile].exceptions.size
  claim has_exception(body, held, tile, i)

  place = held.fits[tile].exceptions[i]
  raw.tile_has_spectrum(held.scan, tile, place)
  first_exceptions_appear(body, held, tile, i + 1)
}

// Whether the list has gained the first few of a tile's exceptions.
spec fn adds_exceptions(
  body: [u8],
  held: Contents,
  tile: Int,
  before: [Exception],
  after: [Exception],
  count: Int,
) -> Bool {
  fit = held.fits.get(tile) else return false
  0 <= count <= fit.exceptions.size
    and after.size == before.size + count
    and (every i, exception in before { after[i] == exception })
    and every i in before.size..after.size {
      after[i].pixel == tile * tile_pixels + fit.exceptions[i - before.size]
        and has_counts(body, after[i], held)
    }
}

// A pixel's counts in the file's pieces are its raw ones.
pub proof fn kept_counts_are_raw(file: Checked, held: Contents, tile: Size, place: Int) {
  spec spectrum = held.scan.spectrum(tile * tile_pixels + place)

  require file.holds(held),
    tile < held.scan.shape.tiles(),
    0 <= place < held.scan.shape.pixels_in(tile)

  claim spectrum.size == held.scan.shape.channels
    and kept_of(held, tile).size == held.bands.pieces.size
  claim every i, piece in held.bands.pieces {
    kept_of(held, tile)[i].size == held.scan.shape.pixels_in(tile)
      and kept_of(held, tile)[i][place] == kept_bands.total_in(spectrum, piece.first, piece.end)
  }

  raw.tile_has_spectrum(held.scan, tile, place)
}

// What a pixel was tested against is what its stored weights give.
pub proof fn pixel_is_accounted_for(file: Checked, held: Contents, pixel: Size) {
  require file.holds(held), held.is_faithful(), pixel < held.scan.shape.pixels()
  claim pixel / tile_pixels < held.fits.size
    and pixel % tile_pixels < held.fits[pixel / tile_pixels].weights.size
  claim held.scan.spectrum(pixel).size == held.scan.shape.channels
  claim is_listed(file.layout.exceptions, pixel)
    or fitting.explains(
      held.basis,
      held.bands.pieces,
      held.fits[pixel / tile_pixels].weights[pixel % tile_pixels],
      held.scan.spectrum(pixel),
    )

  prove held.fits[pixel / tile_pixels].accounts_for(
    held.scan.tile(pixel / tile_pixels),
    held.basis,
    held.bands.pieces,
    held.scan.shape.channels,
  )
}

// ## The same facts as a reader uses them, for whichever contents may have been written

proof fn written_file_is_sealed(file: [u8]) {
  claim every held: Contents {
    if held.is_valid() and file == held.file() {
      is_sealed(file) and is_body_of(file[..file.size - 4], held)
    }
  } by {
    file_is_sealed(held)
  }
}

proof fn written_head_is_there(body: [u8]) {
  claim every held: Contents {
    if is_body_of(body, held) { has_head(body, held) }
  } by {
    head_is_there(body, held)
  }
}

proof fn written_band_is_there(body: [u8], start: Int, i: Size) {
  claim every named: List<KeptBand> {
    if has_table(body, start, named) and i < named.size {
      at = start + 1 + bands_bytes(named[..i]).size
      has_band(body, at, named[i])
        and bands_bytes(named[..i + 1]).size
          == bands_bytes(named[..i]).size + 17 + named[i].name.size
    }
  } by {
    band_is_there(body, start + 1, named, i)
  }
}

proof fn written_pieces_are_there(body: [u8], start: Int, tile: Size, first: Size, end: Size) {
  claim every held: Contents {
    if has_tile(body, held, tile)
        and start == kept_start(held, tile)
        and first <= end <= held.bands.pieces.size {
      (columns, pixels) = (kept_of(held, tile), held.fits[tile].weights.size)
      rest = start + columns_bytes(columns[..first]).size
      has_columns(body, start, columns[..first], first, pixels, weight_width)
        and has_columns(body, rest, columns[first..end], end - first, pixels, weight_width)
    }
  } by {
    columns_split(body, start, kept_of(held, tile)[..end], held.fits[tile].weights.size, first)
  }
}

proof fn written_column_is_there(
  body: [u8],
  start: Int,
  count: Int,
  length: Int,
  widest: Int,
  i: Int,
) {
  require 0 <= i < count
  claim every columns: List<List<Int>> {
    if has_columns(body, start, columns, count, length, widest) {
      at = start + columns_bytes(columns[..i]).size
      codes = differences(columns[i])
      has_series(body, at, codes, widest)
        and has_series(body, at, codes, blocks.max_width)
        and codes.size == length
        and blocks.are_within(columns[i], 1 << 53)
        and start + columns_bytes(columns[..i + 1]).size == at + series_bytes(codes).size
    }
  } by {
    column_is_there(body, start, columns, i, widest)
  }
}

proof fn written_tile_is_there(body: [u8], tile: Size) {
  claim every held: Contents {
    if is_body_of(body, held) and tile < held.fits.size { has_tile(body, held, tile) }
  } by {
    tile_is_there(body, held, tile)
  }
}

proof fn written_exception_is_there(body: [u8], tile: Size, i: Size) {
  claim every held: Contents {
    if held.is_valid() and has_tile(body, held, tile) and i < held.fits[tile].exceptions.size {
      has_exception(body, held, tile, i)
    }
  } by {
    exception_is_there(body, held, tile, i)
  }
}
