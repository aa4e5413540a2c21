// Packs scans of bright particles on a dim ground, and compares the ground's maps with its raw
// counts.

import ../../specmap { Shape }
import ../helpers/cubes { Cube }
import ../helpers/trials { Band, Trial, aluminum, chlorine, iron }

// Pixel `start`, and every `step`th after it, has this many more counts in a band.
data Particles { start: Int = 0, step: Int, counts: F64, band: Band = chlorine }

fn Particles.cover(self, pixel: Int) -> Bool { pixel % @step == @start }

fn main() {
  few = film("41 particles", 5.0, [Particles { step: 400, counts: 200.0 }])
  few.check_map(iron, share: 0.02)
  few.check_map(chlorine, counts: 1000.0)
  few.check(few.listed_particles() == 41 or few.scan.basis.size == 2, "particles are listed")
  few.check(few.listed_clean() <= 1, "the ground isn't listed")

  bright = film("41 bright particles", 20.0, [Particles { step: 400, counts: 2000.0 }])
  bright.check_map(chlorine, counts: 235.0)
  bright.check(bright.scan.basis.size == 1, "there's one basis spectrum")
  bright.check(bright.listed_particles() == 41, "particles are listed")

  dim = film("205 particles", 1.0, [Particles { step: 80, counts: 200.0 }])
  check_ground_is_first(dim)
  dim.check_map(iron, share: 0.06)
  dim.check_map(chlorine, counts: 500.0)

  many = film("1,490 particles", 5.0, [Particles { step: 11, counts: 2000.0 }])
  check_ground_is_first(many)
  many.check_map(iron, share: 0.02)
  many.check_map(chlorine, counts: 1000.0)
  many.check(many.scan.basis.size == 2, "there are two basis spectra")
  many.check(many.listed_particles() == 0, "no particle is listed")

  mixed = film("two kinds", 5.0, [
    Particles { step: 400, counts: 100.0 },
    Particles { start: 200, step: 400, counts: 100.0, band: aluminum },
  ])

  mixed.check_map(iron, share: 0.02)
  mixed.check_map(chlorine, counts: 1000.0)
  mixed.check_map(aluminum, counts: 1000.0)

  // Channels are 10 eV wide, so these bands start at 6,250 eV and 2,520 eV.
  part = speckled_part()
  part.check_map(Band { ..iron, first: 625, end: 655 }, share: 0.05)
  part.check_map(Band { ..chlorine, first: 252, end: 272 }, counts: 1000.0)
  part.check(part.listed_clean() <= 10, "the ground isn't listed")
}

// The ground has `dose` counts a pixel, of which 70% are iron, and the rest are in all channels.
fn film(name: Str, dose: F64, kinds: [Particles]) -> Trial {
  cube = Cube.noisy(Shape { width: 128, height: 128, channels: 1024 }, 1, (pixel, channel) => {
    ground = dose * (0.7 * iron.share_in(channel) + 0.3 / 1024.0)
    ground + kinds.sum(kind => {
      if kind.cover(pixel) { kind.counts * kind.band.share_in(channel) } else { 0.0 }
    })
  })

  Trial.new(name, cube, pixel => not kinds.any(kind => kind.cover(pixel)))
}

// The demo's part at 5 counts a pixel, with 40 specks.
fn speckled_part() -> Trial {
  var cube = cubes.demo_part(5.0)
  for pixel in 800..256 * 256 by 1620 {
    for channel in 257..=266 { cube.counts[pixel * 2048 + channel] += 200 }
  }

  Trial.new("the demo's part", cube, pixel => pixel % 1620 != 800)
}

fn check_ground_is_first(trial: Trial) {
  first = trial.scan.basis[0]
  share = first[iron.first..iron.end].sum() / first.sum()
  trial.check(0.68 <= share <= 0.73, "the ground is first")
}
