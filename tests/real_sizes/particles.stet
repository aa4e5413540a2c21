// Packs real-sized scans of bright particles on a dim ground, and compares the ground's maps with
// its raw counts. That would take too long unoptimized, so test/real_sizes.py builds and runs this.

import parallel
import random
import ../../demo/specimen { Specimen }
import ../../specmap { Packed, Shape }
import ../plain

// The channels from `first` up to, but not including, `end`.
pub data Band { name: Text, first: Int, end: Int }

pub const iron = Band { name: "iron", first: 630, end: 650 }
pub const chlorine = Band { name: "chlorine", first: 255, end: 270 }
pub const aluminum = Band { name: "aluminum", first: 145, end: 155 }

// Pixel `start`, and every `step`th after it, has this many more counts in a band.
data Particles { start: Int = 0, step: Int, counts: F64, band: Band = chlorine }

fn Particles.cover(self, pixel: Int) -> Bool { pixel % @step == @start }

// The clean pixels are those of the part that have no particle.
pub type Trial { name: Text, spectra: List<List<u16>>, is_clean: List<Bool>, scan: Packed }

fn main() {
  few = film("41 particles", 5.0, [Particles { step: 400, counts: 200.0 }])
  few.check_map(iron, share: 0.02)
  few.check_map(chlorine, counts: 1000.0)
  few.check(few.listed_particles() == 41 or few.scan.basis.size == 2, "particles are listed")
  few.check(few.listed_clean() <= 1, "the ground isn't listed")

  bright = film("41 bright particles", 20.0, [Particles { step: 400, counts: 2000.0 }])
  bright.check_map(chlorine, counts: 235.0)
  bright.check(bright.scan.basis.size == 1, "there's one basis spectrum")
  bright.check(bright.listed_particles() == 41, "particles are listed")

  dim = film("205 particles", 1.0, [Particles { step: 80, counts: 200.0 }])
  dim.check_first_spectrum()
  dim.check_map(iron, share: 0.06)
  dim.check_map(chlorine, counts: 500.0)

  many = film("1,490 particles", 5.0, [Particles { step: 11, counts: 2000.0 }])
  many.check_first_spectrum()
  many.check_map(iron, share: 0.02)
  many.check_map(chlorine, counts: 1000.0)
  many.check(many.scan.basis.size == 2, "there are two basis spectra")
  many.check(many.listed_particles() == 0, "no particle is listed")

  mixed = film("two kinds", 5.0, [
    Particles { step: 400, counts: 100.0 },
    Particles { start: 200, step: 400, counts: 100.0, band: aluminum },
  ])

  mixed.check_map(iron, share: 0.02)
  mixed.check_map(chlorine, counts: 1000.0)
  mixed.check_map(aluminum, counts: 1000.0)

  // Channels are 10 eV wide, so these bands start at 6,250 eV and 2,520 eV.
  part = speckled_part()
  part.check_map(Band { ..iron, first: 625, end: 655 }, share: 0.05)
  part.check_map(Band { ..chlorine, first: 252, end: 272 }, counts: 1000.0)
  part.check(part.listed_clean() <= 10, "the ground isn't listed")
}

// Returns how much of a count falls in one channel, if it's spread evenly over the band.
pub fn Band.share_in(self, channel: Int) -> F64 {
  if @first <= channel < @end { 1.0 / F64(@end - @first) } else { 0.0 }
}

// The ground has `dose` counts a pixel, of which 70% are iron, and the rest are in all channels.
fn film(name: Str, dose: F64, kinds: [Particles]) -> Trial {
  shape = Shape { width: 128, height: 128, channels: 1024 }
  spectra = parallel.filled_by(shape.pixels(), pixel => {
    var rng = random.stream(1, pixel)
    present = kinds.filter(kind => kind.cover(pixel))
    List.filled_by(shape.channels, channel => {
      ground = dose * (0.7 * iron.share_in(channel) + 0.3 / 1024.0)
      added = present.sum(kind => kind.counts * kind.band.share_in(channel))
      plain.noisy_count(edit rng, ground + added)
    })
  })

  Trial.new(name, shape, spectra, pixel => not kinds.any(kind => kind.cover(pixel)))
}

// The demo's part at 5 counts a pixel, with 40 specks.
fn speckled_part() -> Trial {
  shape = Shape { width: 256, height: 256, channels: 2048 }
  part = Specimen.new(shape, 5.0)
  spectra = parallel.filled_by(shape.pixels(), pixel => {
    bytes = part.record(pixel)
    List.filled_by(shape.channels, channel => {
      bytes.load_le16(2 * channel)
        + if pixel % 1620 == 800 and 257 <= channel <= 266 { 200 } else { 0 }
    })
  })

  Trial.new("the demo's part", shape, spectra, pixel => pixel % 1620 != 800)
}

pub fn Trial.new(
  name: Str,
  shape: Shape,
  take spectra: List<List<u16>>,
  is_clean: fn(Int) -> Bool,
) -> Trial {
  scan = specmap.open(specmap.pack_counts(shape, spectra.flatten())) catch e { panic("{e}") }
  Console.print("{name}: {scan.basis.size} basis spectra, {scan.exceptions().size} exceptions")
  for point in scan.exceptions() {
    if scan.spectrum(point.x, point.y) != :exact(copy spectra[point.y * shape.width + point.x]) {
      panic("an exception has the wrong counts")
    }
  }

  Trial { name, spectra, is_clean: List.filled_by(shape.pixels(), is_clean), scan }
}

// The same scan, with only these of its clean pixels.
pub fn Trial.within(self, is_inside: fn(Int) -> Bool) -> Trial {
  Trial { ..self, is_clean: List.filled_by(@is_clean.size, i => @is_clean[i] and is_inside(i)) }
}

pub fn Trial.check(self, holds: Bool, rule: Str) {
  if holds { return }

  Console.print("{@name}: it isn't true that {rule}")
  panic("a check failed")
}

// The ground's pixels have to add up to their raw count, to within a share of it or some counts.
pub fn Trial.check_map(self, band: Band, share: F64 = 0.0, counts: F64 = 0.0) {
  var held = 0.0, shown = 0.0
  for pixel, value in @scan.channel_map(band.first, band.end).counts {
    if not @is_clean[pixel] { continue }

    held += @spectra[pixel][band.first..band.end].sum(count => F64(count))
    shown += value
  }

  Console.print("  {band.name}: {shown.round()} for {held}")
  @check((shown - held).abs() <= share * held + counts, "the ground shows its own {band.name}")
}

fn Trial.check_first_spectrum(self) {
  first = @scan.basis[0]
  @check(0.68 <= first[iron.first..iron.end].sum() / first.sum() <= 0.73, "the ground is first")
}

fn Trial.listed_particles(self) -> Int {
  @scan.exceptions().count(point => not @is_clean[point.y * @scan.shape.width + point.x])
}

pub fn Trial.listed_clean(self) -> Int { @scan.exceptions().size - @listed_particles() }
