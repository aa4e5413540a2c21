// Why the tiles that are written one after another make up the whole file.

part of writing

// Whether the bytes stand for the head and the first few tiles, and those are right.
spec fn is_written(
  bytes: [u8],
  held: Contents,
  scan: Raw,
  totals: [Int],
  model: Model,
  tiles: Int,
) -> Bool {
  identical(held, Contents {
    scan,
    totals,
    basis: model.basis,
    bands: model.bands,
    fits: held.fits,
  })
    and held.fits.size == tiles
    and tiles <= scan.shape.tiles()
    and bytes == held.body()
    and bytes.size + 4 == size_up_to(scan, totals, model, tiles)
    and every tile, fit in held.fits {
      fit.weights.size == scan.shape.pixels_in(tile)
        and fit.is_in_order()
        and fit.accounts_for(scan.tile(tile), model.basis, model.bands.pieces, scan.shape.channels)
    }
}

proof fn one_more_is_written(
  bytes: [u8],
  before: Contents,
  scan: Raw,
  totals: [Int],
  model: Model,
  tile: Int,
  packed: PackedTile,
) {
  spec after = Contents { ..before, fits: before.fits + [packed.fit] }

  require is_written(bytes, before, scan, totals, model, tile), tile < scan.shape.tiles()
  require scan.is_whole(),
    model.channels() == scan.shape.channels,
    packed.is_for(scan.tile(tile), model)

  claim is_written(bytes + packed.bytes, after, scan, totals, model, tile + 1)

  unfold packed.is_for(scan.tile(tile), model)
  contents.later_fits_come_later(before, after, tile)
  prove packed.fit.weights.size == scan.shape.pixels_in(tile)
}

proof fn all_are_written(bytes: [u8], held: Contents, scan: Raw, totals: [Int], model: Model) {
  require is_written(bytes, held, scan, totals, model, scan.shape.tiles())
  require scan.is_whole(), model.channels() == scan.shape.channels

  claim if scan.has_totals(totals) and model.bands.is_for(scan.shape) { held.is_faithful() }
}
