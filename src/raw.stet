// A scan's raw counts. Claims speak of them all, though the code only ever holds a few tiles.

import ./shape { Shape, tile_pixels }

// One pixel's spectrum comes after another's.
pub spec data Raw { shape: Shape, counts: List<u16> }

pub spec fn Raw.is_whole(self) -> Bool { @counts.size == @shape.pixels() * @shape.channels }

// The spectra of some consecutive pixels.
pub spec fn Raw.run(self, first_pixel: Int, pixels: Int) -> [u16] {
  run_in(@counts, @shape.channels, first_pixel, pixels)
}

pub spec fn Raw.spectrum(self, pixel: Int) -> [u16] { @run(pixel, 1) }

pub spec fn Raw.tile(self, tile: Int) -> [u16] {
  claim result.size <= tile_pixels * @shape.channels
  claim if @is_whole() and 0 <= tile < @shape.tiles() {
    result.size == @shape.pixels_in(tile) * @shape.channels
  }

  @run(tile * tile_pixels, min(tile_pixels, @shape.pixels() - tile * tile_pixels))
}

// Each channel's total over the whole scan.
pub spec fn Raw.has_totals(self, totals: [Int]) -> Bool {
  totals.size == @shape.channels and every channel, total in totals {
    total == channel_total(@counts, @shape.channels, channel, @shape.pixels())
  }
}

// Returns one pixel's spectrum from a tile.
pub inline fn spectrum_in(counts: [u16], channels: Size, place: Size) -> [u16] {
  claim result == run_in(counts, channels, place, 1)

  counts[place * channels..][..channels]
}

pub simd fn total_count(spectrum: [u16]) -> u32 {
  // This can't wrap, since it adds at most 65,536 counts of 16 bits.
  var total = u32(0)
  for count in spectrum { total = total +% u32(count) }
  total
}

// This is empty if the run isn't all there.
pub spec fn run_in(counts: [u16], channels: Int, first_pixel: Int, pixels: Int) -> [u16] {
  start = first_pixel * channels
  end = start + pixels * channels
  if 0 <= start <= end <= counts.size { counts[start..end] } else { [] }
}

// One channel's total over the first few pixels.
pub spec fn channel_total(counts: [u16], channels: Int, channel: Int, pixels: Int) -> Int {
  claim 0 <= result <= max(pixels, 0) * 65_535

  if pixels <= 0 { return 0 }
  last = counts.get((pixels - 1) * channels + channel) else 0
  channel_total(counts, channels, channel, pixels - 1) + last
}

pub proof fn tile_has_spectrum(scan: Raw, tile: Size, place: Int) {
  spec spectrum = scan.spectrum(tile * tile_pixels + place)

  require scan.is_whole(), tile < scan.shape.tiles(), 0 <= place < scan.shape.pixels_in(tile)

  claim spectrum.size == scan.shape.channels
  claim spectrum == run_in(scan.tile(tile), scan.shape.channels, place, 1)
}
