// Small scans for the tests, held in memory.

import random
import ../src/bands { Bands, KeptBand }
import ../src/census
import ../src/kinds
import ../src/layers { Layer }
import ../src/sample as samples { Sample }
import ../src/mixture { Model }
import ../src/passes { Scan }
import ../src/power { Directions }
import ../src/writing
import ../src/shape { Shape }
import ./plain

pub data Cube { shape: Shape, counts: List<u16> }

pub fn Cube.of(shape: Shape, count_at: fn(Int, Int) -> u16) -> Cube {
  var counts = List<u16>()
  for pixel in 0..shape.pixels() {
    for channel in 0..shape.channels { counts.push(count_at(pixel, channel)) }
  }

  Cube { shape, counts }
}

pub fn Cube.read(self, first_pixel: Size, edit counts: [u16]) {
  start = first_pixel * @shape.channels
  counts.copy_from(@counts[start..start + counts.size])
}

pub fn Cube.spectrum(self, pixel: Int) -> [u16] {
  @counts[pixel * @shape.channels..(pixel + 1) * @shape.channels]
}

pub fn Cube.totals(self) -> List<Int> {
  var totals = List.filled(@shape.channels, 0)
  for at, count in @counts { totals[at % @shape.channels] += count }
  totals
}

pub fn Cube.ground(self) -> List<Int>? {
  kinds.pooled(@shape.channels, try @layers().first()).totals
}

pub fn Cube.layers(self) -> List<Layer> {
  var scan = Scan.new(@shape), sample = Sample.new(@shape)
  sample.add(@counts)
  layers.arrange(
    @shape,
    census.run(edit scan, (first, edit counts) => @read(first, edit counts), sample),
  )
}

pub fn Cube.directions(self) -> Directions {
  var scan = Scan.new(@shape)
  power.find(edit scan, (first, edit counts) => @read(first, edit counts), @totals(), @layers())
}

// Returns all 16 basis spectra that power iteration finds.
pub fn Cube.model(self, named: [KeptBand] = []) -> Model {
  Model.new(@directions(), Bands.new(@shape, named))
}

// Returns the file that's written for a given basis.
pub fn Cube.file_with(self, model: Model) -> List<u8> {
  var scan = Scan.new(@shape), file = List<u8>()
  _ = writing.write_file(
    edit scan,
    (first, edit counts) => @read(first, edit counts),
    bytes => file.extend(bytes),
    @totals(),
    model,
  )

  file
}

// Writes the file without each of the model's later spectra, and without all from that one on, and
// expects each to be larger than `size`. Only the real writer will do, since a shortcut can share a
// mistake with the code that chose the model.
pub fn Cube.expect_each_spectrum_pays(self, model: Model, size: Int) {
  all = List.filled_by(model.basis.size, i => i)
  for dropped in all[1..] {
    expect @file_with(model.keeping(all.filter(i => i != dropped))).size > size
    expect @file_with(model.keeping(all[..dropped])).size > size
  }
}

// The mean count of a made-up material, which has a flat background and a peak of its own.
pub fn material(kind: Int, channel: Int) -> F64 {
  distance = F64(channel - (4 + 8 * kind))
  0.02 + (-distance * distance / 3.0).exp()
}

// A scan of 48 channels, with each material in a stripe of its own. The tallest peak's mean count
// is `brightness`. There's room for five materials, and channels from 42 up have only background.
pub fn striped(side: Int, materials: Int, brightness: F64, seed: Int = 1) -> Cube {
  var rng = random.new(seed)
  Cube.of(Shape { width: side, height: side, channels: 48 }, (pixel, channel) => {
    plain.noisy_count(edit rng, brightness * material(pixel % side * materials / side, channel))
  })
}

// Draws up to six bands. Their edges come from a few channels, so they often share one.
pub fn Cube.random_bands(self, edit rng: random.Rng) -> List<KeptBand> {
  edges = List.filled_by(2 + rng.below(6), _ => rng.below(@shape.channels + 1))
  var bands = List<KeptBand>()
  for i in 0..=rng.below(6) {
    first = min(edges[rng.below(edges.size)], @shape.channels - 1)
    end = max(edges[rng.below(edges.size)], first + 1)
    (low_ev, high_ev) = (@shape.energy_of(first), @shape.energy_of(end))
    bands.push(KeptBand { name: "band {i}", low_ev, high_ev })
  }

  bands
}

// Adds a peak that's three channels wide to one pixel.
pub fn Cube.add_speck(edit self, pixel: Int, channel: Int, height: u16) {
  for c in channel - 1..=channel + 1 { @counts[pixel * @shape.channels + c] += height }
}
