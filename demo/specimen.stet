// Simulates a scan of a cracked stainless steel part, with oxide along the crack, two kinds of
// inclusion, and one pixel of chlorine at the crack's tip.

import random
import ../specmap { Point, Shape }

// An X-ray line's energy in eV, and its share of a material's counts.
pub type Line = (F64, F64)

const steel: List<Line> = [
  (705.0, 0.08),
  (5415.0, 0.14),
  (6404.0, 0.38),
  (7058.0, 0.05),
  (7478.0, 0.04),
]

const oxide: List<Line> = [
  (525.0, 0.25),
  (705.0, 0.04),
  (5415.0, 0.2),
  (6404.0, 0.15),
  (7058.0, 0.02),
]

const sulfide: List<Line> = [(2308.0, 0.42), (5899.0, 0.25), (6490.0, 0.03)]
const alumina: List<Line> = [(525.0, 0.25), (1487.0, 0.55)]
const chlorine: List<Line> = [(2622.0, 0.15)]

pub type Specimen {
  shape: Shape,
  counts_per_pixel: F64,

  // The mean spectra of steel, oxide, sulfide, alumina and chlorine, for one count per pixel.
  spectra: List<List<F64>>,
  inclusions: List<Inclusion>,
}

// Positions are fractions of the scan's width and height.
data Inclusion { x: F64, y: F64, radius: F64, is_sulfide: Bool }

pub fn Specimen.new(shape: Shape, counts_per_pixel: F64) -> Specimen {
  var spectra = [steel, oxide, sulfide, alumina].map(lines => spectrum_of(shape, lines, 0.3))
  spectra.push(spectrum_of(shape, chlorine, 0.0))

  var rng = random.new(7), inclusions = List<Inclusion>()
  for i in 0..14 {
    (x, y, size) = (rng.float(), rng.float(), rng.float())
    inclusions.push(Inclusion { x, y, radius: 0.015 + 0.035 * size, is_sulfide: i % 2 == 0 })
  }

  Specimen { shape, counts_per_pixel, spectra, inclusions }
}

// Peaks that widen with energy, as a detector's do, on a background that fades toward 20 keV.
pub fn spectrum_of(shape: Shape, lines: [Line], background: F64) -> List<F64> {
  List.filled_by(shape.channels, channel => {
    ev = shape.energy_of(channel)
    var per_ev = background * ev * (-ev / 2000.0).exp() / 4e6
    for (center, share) in lines {
      sigma = (500.0 + 0.45 * center).sqrt()
      per_ev += share * (-0.5 * ((ev - center) / sigma).powi(2)).exp() / (2.5066 * sigma)
    }

    per_ev * shape.ev_per_channel
  })
}

pub fn Specimen.speck(self) -> Point { Point { x: @shape.width * 4 / 5, y: @shape.height / 2 } }

// Returns how much of each spectrum a pixel gives off.
fn Specimen.amounts(self, point: Point) -> [F64; 5] {
  (x, y) = (F64(point.x) / F64(@shape.width), F64(point.y) / F64(@shape.height))
  to_tip = max(0.8 - x, 0.0)
  crack = 0.5 + to_tip * (0.15 * (9.0 * x).sin() + 0.04 * (37.0 * x).sin())
  oxidized = if to_tip > 0.0 { (-((y - crack) / (0.07 * to_tip)).powi(2)).exp() } else { 0.0 }

  var amounts = [1.0 - oxidized, oxidized, 0.0, 0.0, if point == @speck() { 1.0 } else { 0.0 }]
  for inclusion in @inclusions {
    if (x - inclusion.x).hypot(y - inclusion.y) < inclusion.radius {
      (amounts[0], amounts[1]) = (0.0, 0.0)
      (amounts[2], amounts[3]) = if inclusion.is_sulfide { (1.0, 0.0) } else { (0.0, 1.0) }
    }
  }

  // A broken surface has ridges, which turn toward the detector and away from it.
  shade = 1.0 + 0.2 * (40.0 * (x - 0.8).hypot(y - 0.5) + 2.0 * (11.0 * y).sin()).sin()
  for edit amount in amounts { amount *= shade * @counts_per_pixel }
  amounts
}

// Returns one pixel's counts as little-endian 16-bit numbers. Photons are laid along the spectrum
// with exponential gaps, which gives each channel true counting noise.
pub fn Specimen.record(self, pixel: Int) -> List<u8> {
  amounts = @amounts(Point { x: pixel % @shape.width, y: pixel / @shape.width })
  var rng = random.stream(1, pixel), bytes = List<u8>()
  var gap = -(1.0 - rng.float()).ln()
  for channel in 0..@shape.channels {
    for i, amount in amounts { gap -= amount * @spectra[i][channel] }

    var count = u16(0)
    while gap < 0.0 {
      count += 1
      gap -= (1.0 - rng.float()).ln()
    }

    bytes.put_le16(count)
  }

  bytes
}
