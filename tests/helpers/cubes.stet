// A whole scan in memory, for the tests and for the programs in real_sizes/.

import parallel
import random
import ../../demo/specimen { Specimen }
import ../../specmap { KeptBand, Packed, Shape }
import ../plain

pub data Cube { shape: Shape, counts: List<u16> }

// `count_at` is given a pixel and a channel.
pub fn Cube.of(shape: Shape, count_at: fn(Int, Int) -> u16) -> Cube {
  var counts = List<u16>()
  for pixel in 0..shape.pixels() {
    for channel in 0..shape.channels { counts.push(count_at(pixel, channel)) }
  }

  Cube { shape, counts }
}

// Draws counts with counting noise, on all cores, given each pixel's mean count in each channel.
pub fn Cube.noisy(shape: Shape, seed: Int, mean_at: pure fn(Int, Int) -> F64) -> Cube {
  spectra = parallel.filled_by(shape.pixels(), pixel => {
    var rng = random.stream(seed, pixel)
    List.filled_by(shape.channels, channel => plain.noisy_count(edit rng, mean_at(pixel, channel)))
  })

  Cube { shape, counts: spectra.flatten() }
}

// The scan that the demo simulates, with this many counts in an average pixel.
pub fn demo_part(dose: F64) -> Cube {
  shape = Shape { width: 256, height: 256, channels: 2048 }
  part = Specimen.new(shape, dose)
  spectra = parallel.filled_by(shape.pixels(), pixel => {
    bytes = part.record(pixel)
    List.filled_by(shape.channels, channel => bytes.load_le16(2 * channel))
  })

  Cube { shape, counts: spectra.flatten() }
}

// Adds a peak that's three channels wide to one pixel.
pub fn Cube.add_speck(edit self, pixel: Int, channel: Int, height: u16) {
  for c in channel - 1..=channel + 1 { @counts[pixel * @shape.channels + c] += height }
}

pub fn Cube.read(self, first_pixel: Size, edit counts: [u16]) {
  start = first_pixel * @shape.channels
  counts.copy_from(@counts[start..start + counts.size])
}

// Returns the numbers of the pixels that meet a test.
pub fn Cube.pixels_where(self, is_wanted: fn(Int) -> Bool) -> List<Int> {
  List.filled_by(@shape.pixels(), pixel => pixel).filter(is_wanted)
}

pub fn Cube.spectrum(self, pixel: Int) -> [u16] {
  @counts[pixel * @shape.channels..(pixel + 1) * @shape.channels]
}

// Returns a pixel's count in the channels from `first` up to, but not including, `end`.
pub fn Cube.count_in(self, pixel: Int, first: Int, end: Int) -> F64 {
  @spectrum(pixel)[first..end].sum(count => F64(count))
}

pub fn Cube.totals(self) -> List<Int> {
  var totals = List.filled(@shape.channels, 0)
  for spectrum in @counts.chunks(@shape.channels) {
    for channel, count in spectrum { totals[channel] += count }
  }

  totals
}

pub fn Cube.file(self, bands: [KeptBand] = []) -> List<u8> {
  specmap.pack_counts_with_bands(@shape, bands, @counts)
}

pub fn Cube.packed(self, bands: [KeptBand] = []) -> Packed { specmap.open(@file(bands)) }

// Draws up to six bands. Their edges come from a few channels, so they often share one.
pub fn Cube.random_bands(self, edit rng: random.Rng) -> List<KeptBand> {
  edges = List.filled_by(2 + rng.below(6), _ => rng.below(@shape.channels + 1))
  var bands = List<KeptBand>()
  for i in 0..=rng.below(6) {
    first = min(edges[rng.below(edges.size)], @shape.channels - 1)
    end = max(edges[rng.below(edges.size)], first + 1)
    (low_ev, high_ev) = (@shape.energy_of(first), @shape.energy_of(end))
    bands.push(KeptBand { name: "band {i}", low_ev, high_ev })
  }

  bands
}
