// Slow and obvious versions of the package's rules, which share no code with it.

import random
import ../specmap { KeptBand, Shape }

// The noise test, as README.md words it.
pub fn fails_noise_test(counts: [u16], estimate: [F32]) -> Bool {
  var width = 1
  while width < 2 * counts.size {
    for start in 0..counts.size by max(width / 2, 1) {
      var n = 0.0, m = 0.0
      for channel in start..min(start + width, counts.size) {
        n += F64(counts[channel])
        m += F64(estimate[channel])
      }

      if (n - m).abs() > 6.0 * max(m, 0.0).sqrt() + 6.0 { return true }
    }

    width *= 2
  }

  var scatter = 0.0, variance = 0.0
  for channel, count in counts {
    n = F64(count)
    m = max(F64(estimate[channel]), 0.0)
    scatter += ((n - F64(estimate[channel])).powi(2) - n) / (m + 1.0)
    variance += 2.0 * (m / (m + 1.0)).powi(2)
  }

  scatter > 6.0 * variance.sqrt() + 36.0
}

// Each band's first channel, and the one after its last.
pub fn channels_of(shape: Shape, bands: [KeptBand]) -> List<(Int, Int)> {
  bands.map(band => {
    inside = List.filled_by(shape.channels, channel => channel).filter(channel => {
      center = shape.first_ev + F64(channel) * shape.ev_per_channel
      edges = [band.low_ev, band.high_ev].map(ev => {
        if (ev - center).abs() <= shape.ev_per_channel / 1e6 { center } else { ev }
      })

      edges[0] <= center < edges[1]
    })

    (inside[0], inside[inside.size - 1] + 1)
  })
}

// Whether a map is exact, as README.md words it, given the kept bands' channels.
pub fn is_exact(kept: [(Int, Int)], first: Int, end: Int) -> Bool {
  edges = kept.map(band => band.0) + kept.map(band => band.1)
  channels = List.filled_by(end - first, i => first + i)
  edges.has(first)
    and edges.has(end)
    and channels.all(channel => kept.any(band => band.0 <= channel < band.1))
}

// The mean of a map over the part of a pixel's square that lies in the scan.
pub fn square_mean(counts: [F64], width: Int, pixel: Int, radius: Int) -> F64 {
  var total = 0.0, pixels = 0
  for y in pixel / width - radius..=pixel / width + radius {
    if not (0 <= y < counts.size / width) { continue }
    for x in pixel % width - radius..=pixel % width + radius {
      if not (0 <= x < width) { continue }
      total += counts[y * width + x]
      pixels += 1
    }
  }

  total / F64(pixels)
}

// Draws a count with counting noise. A large one is drawn from the nearest normal distribution.
pub fn noisy_count(edit rng: random.Rng, mean: F64) -> u16 {
  if mean > 50.0 {
    return u16((mean + mean.sqrt() * rng.normal()).round().to_int_clamped(0, 65_535))
  }

  floor = (-mean).exp()
  var count = u16(0), product = rng.float()
  while product > floor {
    count += 1
    product *= rng.float()
  }

  count
}
