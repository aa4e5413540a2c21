// Why the tiles' sums add up to the whole scan's.

part of passes

// Whether these are the totals of the first few tiles.
spec fn has_sums(scan: Raw, totals: [Int], tiles: Int) -> Bool {
  pixels = min(tiles * tile_pixels, scan.shape.pixels())
  every c in 0..totals.size {
    totals[c] == channel_total(scan.counts, scan.shape.channels, c, pixels)
  }
}

proof fn one_more_is_summed(scan: Raw, before: [Int], after: [Int], sums: [u32], tile: Size) {
  spec channels = scan.shape.channels

  require tile < scan.shape.tiles(), has_sums(scan, before, tile)
  require scan.is_whole()
  require before.size == channels, after.size == channels, sums.size == channels
  require every c in 0..channels {
    after[c] == before[c] + sums[c]
      and sums[c] == channel_total(scan.tile(tile), channels, c, scan.tile(tile).size / channels)
  }

  claim has_sums(scan, after, tile + 1)

  pixels = scan.shape.pixels_in(tile)
  prove scan.tile(tile).size / channels == pixels
}
