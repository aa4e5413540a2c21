// Small made-up scans that several files of tests use. Channel c is centered on 10c eV.

import random
import ../../specmap { KeptBand, Shape }
import ../plain
import ./cubes { Cube }

// The mean count of a made-up material, which has a flat background and a peak of its own.
pub fn material(kind: Int, channel: Int) -> F64 {
  distance = F64(channel - (4 + 8 * kind))
  0.02 + (-distance * distance / 3.0).exp()
}

// A scan of 48 channels, with each material in a stripe of its own. The tallest peak's mean count
// is `brightness`. There's room for five materials, and channels from 42 up have only background.
pub fn striped(side: Int, materials: Int, brightness: F64, seed: Int = 1) -> Cube {
  var rng = random.new(seed)
  Cube.of(Shape { width: side, height: side, channels: 48 }, (pixel, channel) => {
    plain.noisy_count(edit rng, brightness * material(pixel % side * materials / side, channel))
  })
}

// A striped scan of any brightness, from nearly empty to blinding, with up to three specks.
pub fn random_striped(seed: Int) -> Cube {
  var rng = random.new(seed)
  var cube = striped(1 + rng.below(19), 1 + rng.below(5), 10.0.pow(rng.float() * 5.0 - 1.0), seed)
  for _ in 0..rng.below(4) {
    cube.add_speck(rng.below(cube.shape.pixels()), 1 + rng.below(46), u16(1 << rng.below(13)))
  }

  cube
}

// A scan of one material, which has `dose` counts a pixel, most of them in the first eighth of the
// channels.
pub fn one_material(shape: Shape, dose: F64, edit rng: random.Rng) -> Cube {
  Cube.of(shape, (_, channel) => {
    height = if channel < shape.channels / 8 { 6.6 } else { 0.2 }
    plain.noisy_count(edit rng, dose * height / F64(shape.channels))
  })
}

// Channels 260 to 264.
pub const chlorine = KeptBand { name: "Cl", low_ev: 2600.0, high_ev: 2650.0 }

// A square scan with no noise. Each of its 1,024 channels has 2 counts, and whatever `extra` gives
// for a pixel's x and y and that channel.
pub fn flat(side: Int, extra: fn(Int, Int, Int) -> u16) -> Cube {
  Cube.of(Shape { width: side, height: side, channels: 1024 }, (pixel, channel) => {
    2 + extra(pixel % side, pixel / side, channel)
  })
}

// A flat scan of 32 × 32 pixels. Those in the top left 8 × 8 have 15 counts of chlorine, not 10.
pub fn corner_film() -> Cube {
  flat(32, (x, y, channel) => if x < 8 and y < 8 and 260 <= channel <= 264 { 1 } else { 0 })
}

// A flat scan of 32 × 32 pixels, with 40 counts in channel 262 of pixel (7, 20).
pub fn chlorine_speck() -> Cube {
  flat(32, (x, y, channel) => if (x, y, channel) == (7, 20, 262) { 38 } else { 0 })
}
