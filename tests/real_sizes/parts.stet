// Packs scans of a part with particles on it, and compares its clean pixels' maps with their raw
// counts.

import ../../specmap { Shape }
import ../helpers/cubes { Cube }
import ../helpers/trials { Band, Trial, aluminum, chlorine, iron }

const shape = Shape { width: 128, height: 128, channels: 1024 }

fn main() {
  for seed in 1..=3 {
    small_parts(seed)
    two_materials(seed)
  }
}

// A square of iron in the top left corner. Every `step`th of its pixels has a particle.
data Corner {
  side: Int = 40,
  dose: F64 = 30.0,
  background: F64 = 0.3,
  step: Int = 11,
  particle_counts: F64 = 100.0,
  stray_counts: F64 = 0.0,
}

fn small_parts(seed: Int) {
  bright = Corner { dose: 2000.0, background: 0.05, step: 101, particle_counts: 300.0 }
  for (name, corner, allowance) in [
    ("a small part", Corner {}, 500.0),
    ("among stray counts", Corner { stray_counts: 1.0 }, 1000.0),
    ("a larger part", Corner { side: 56 }, 1000.0),
    ("a bright part", bright, 290.0),
  ] {
    trial = corner.trial(name, seed)
    trial.check_map(chlorine, counts: allowance)
    trial.check_map(iron, share: 0.02)
    trial.check(trial.listed_clean() <= 3, "at most three clean pixels are listed")
  }
}

fn Corner.trial(self, name: Str, seed: Int) -> Trial {
  cube = Cube.noisy(shape, seed, (pixel, channel) => {
    place = @place_of(pixel) else return @stray_counts / 1024.0
    particle = if place % @step == 0 { @particle_counts } else { 0.0 }
    @dose * share_in(iron, @background, channel) + particle * chlorine.share_in(channel)
  })

  Trial.new(name, cube, pixel => @place_of(pixel) is some(place) and place % @step != 0)
}

// A pixel's number within the part.
fn Corner.place_of(self, pixel: Int) -> Int? {
  (x, y) = (pixel % 128, pixel / 128)
  if x < @side and y < @side { y * @side + x } else { none }
}

fn share_in(band: Band, background: F64, channel: Int) -> F64 {
  background / 1024.0 + (1.0 - background) * band.share_in(channel)
}

// The top 96 rows are iron, and the others aluminum.
fn two_materials(seed: Int) {
  cube = Cube.noisy(shape, seed, (pixel, channel) => {
    particle = if pixel % 211 == 0 { 1000.0 * chlorine.share_in(channel) } else { 0.0 }
    particle + 30.0 * share_in(if pixel < 96 * 128 { iron } else { aluminum }, 0.05, channel)
  })

  trial = Trial.new("two materials", cube, pixel => pixel % 211 != 0)
  trial.check_map(chlorine, counts: 1000.0)
  trial.check(trial.listed_clean() <= 3, "at most three clean pixels are listed")
  for (band, is_on_top) in [(iron, true), (aluminum, false)] {
    trial.check_map(band, share: 0.02)
    trial.within(pixel => (pixel < 96 * 128) == is_on_top).check_map(band, share: 0.02)
  }
}
