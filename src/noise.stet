// The noise test, which decides whether counting noise can explain what an estimate leaves over.
//
// A count that should be m varies by about √m. A pixel fails if either of these is true:
//
// - In some window of channels, its count is more than 6√m + 6 from the estimate. The windows are
//   1, 2, 4, 8… channels wide, and start at every multiple of half their width, so a peak of any
//   width lies mostly inside one. The added 6 covers the long tail of a small count: by Bernstein's
//   inequality, pure noise exceeds the limit with a chance below e^-18 on each side.
// - Its channels scatter too much, taken together. That catches an error which changes sign too
//   often to build up in any window.

const sigmas = F32(6)
const spare_counts = F32(6)

// The scatter is a sum of squares, so its tail needs more room than a count's does.
const spare_scatter = F32(36)

const row = 16

// One pixel's counts, ready to be tested against any number of estimates.
//
// Both lists hold a pyramid. Its first level is the spectrum, and each later one adds up pairs
// from the level before. A level is padded with zeros to whole pairs of rows, and one row more, so
// that no loop has a remainder. A window that reaches into the padding only repeats a narrower one.
pub type NoiseTest { channels: Size, levels: List<Level>, counts: List<F32>, estimate: List<F32> }

data Level { start: Size, size: Size }

fn Level.end(self) -> Size { @start + @size + row }

pub fn NoiseTest.new(channels: Size) -> NoiseTest {
  var levels = List<Level>(), end = 0, sums = channels
  loop {
    decreases sums

    level = Level { start: end, size: sums.round_up(2 * row) }
    levels.push(level)
    end = level.end()
    if sums <= 2 { break }
    sums = (sums + 1) / 2
  }

  // The last level's pairs are added up too, and need somewhere to go.
  zeros = List.filled(end + row, F32(0))
  NoiseTest { channels, levels, counts: zeros, estimate: zeros }
}

pub simd fn NoiseTest.set_counts(edit self, counts: [u16]) {
  require counts.size == @channels

  edit spectrum = @counts[..counts.size]
  for channel, count in counts { spectrum[channel] = F32(count) }
  for level in @levels { add_pairs(edit @counts[level.start..], level.size) }
}

// Returns whether the pixel passes, against the estimate that `fill` writes for each channel.
pub fn NoiseTest.passes(edit self, fill: fn(edit [F32])) -> Bool {
  fill(edit @estimate[..@channels])
  @fits_estimate()
}

simd fn NoiseTest.fits_estimate(edit self) -> Bool {
  spectrum = @levels[0]
  if not windows_fit<1>(@counts, @estimate, spectrum.size) { return false }
  for level in @levels {
    if not windows_fit<2>(@counts[level.start..], @estimate[level.start..], level.size) {
      return false
    }

    add_pairs(edit @estimate[level.start..], level.size)
  }

  scatter_fits(@counts, @estimate, spectrum.size)
}

// Given a pyramid from the start of one level, fills in the next.
inline fn add_pairs(edit pyramid: [F32], size: Size) {
  for at in 0..size by 2 * row {
    var pairs = [F32(0); 2 * row], sums = [F32(0); row]
    pairs.copy_from(pyramid[at..at + 2 * row])
    for k in 0..row { sums[k] = pairs[2 * k] + pairs[2 * k + 1] }
    to = size + row + at / 2
    pyramid[to..to + row].copy_from(sums)
  }
}

// Tests each run of `span` neighbors in a level, where the span is 1 or 2.
inline fn windows_fit<span>(counts: [F32], estimate: [F32], size: Size) -> Bool {
  var misfits = [u32(0); row]
  for at in 0..size by row {
    seen = counts[at..at + row + 1]
    expected = estimate[at..at + row + 1]
    for k in 0..row {
      n = if span == 1 { seen[k] } else { seen[k] + seen[k + 1] }
      m = if span == 1 { expected[k] } else { expected[k] + expected[k + 1] }

      // This compares squares, because a square root would take longer than all the rest.
      excess = (n - m).abs() - spare_counts
      is_misfit = (excess > 0.0) & (excess * excess > sigmas * sigmas * m)
      misfits[k] |= if is_misfit { ~u32(0) } else { 0 }
    }
  }

  var any_misfit = u32(0)
  for k in 0..row { any_misfit |= misfits[k] }
  any_misfit == 0
}

// For counting noise, (n - m)² - n has a mean of 0 and a variance of 2m². Dividing it by m + 1
// gives busy channels an equal say, and keeps one stray count in an empty channel from deciding.
inline fn scatter_fits(counts: [F32], estimate: [F32], size: Size) -> Bool {
  var scatters = [F32(0); row], variances = [F32(0); row]
  for at in 0..size by row {
    seen = counts[at..at + row]
    expected = estimate[at..at + row]
    for k in 0..row {
      error = seen[k] - expected[k]
      m = if expected[k] > 0.0 { expected[k] } else { 0.0 }
      weight = 1.0 / (m + 1.0)
      scatters[k] += (error * error - seen[k]) * weight
      variances[k] += (m * weight) * (m * weight)
    }
  }

  var scatter = F32(0), variance = F32(0)
  for k in 0..row {
    scatter += scatters[k]
    variance += 2.0 * variances[k]
  }

  scatter <= sigmas * variance.sqrt() + spare_scatter
}
