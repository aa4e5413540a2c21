// Why a tile's counts in neighboring pieces add up to its raw counts in all of their channels.

part of maps

// Whether these are the raw counts of a tile's pixels, in the channels from `first` up to `end`.
spec fn has_totals(totals: [Int], held: Contents, tile: Int, first: Int, end: Int) -> Bool {
  every place, total in totals {
    total == total_in(held.scan.spectrum(tile * tile_pixels + place), first, end)
  }
}

proof fn piece_is_added(
  file: Checked,
  tile: Size,
  before: [Int],
  after: [Int],
  kept: [Int],
  first: Int,
  i: Size,
) {
  spec piece = file.layout.bands.pieces[i]
  spec shape = file.layout.shape

  require i < file.layout.bands.pieces.size,
    0 <= first <= piece.first <= piece.end <= shape.channels
  require tile < shape.tiles(),
    before.size == shape.pixels_in(tile),
    after.size == before.size,
    kept.size == before.size
  require every place in 0..after.size { after[place] == before[place] + kept[place] }

  claim every held: Contents {
    if file.holds(held)
        and format.kept_of(held, tile).get(i) == kept
        and has_totals(before, held, tile, first, piece.first) {
      has_totals(after, held, tile, first, piece.end) and every place in 0..after.size {
        held.scan.spectrum(tile * tile_pixels + place).size == shape.channels
      }
    }
  } by {
    prove every place in 0..after.size {
      spectrum = held.scan.spectrum(tile * tile_pixels + place)
      spectrum.size == shape.channels and after[place] == total_in(spectrum, first, piece.end)
    } by {
      format.kept_counts_are_raw(file, held, tile, place)
    }
  }
}
