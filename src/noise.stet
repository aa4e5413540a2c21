// The noise test, which decides whether counting noise can explain what an estimate leaves over.
//
// A count that should be m varies by about √m. A pixel fails if either of these is true:
//
// - In some window of channels, its count is more than 6√m + 6 from the estimate. The windows are
//   1, 2, 4, 8… channels wide, and start at every multiple of half their width, so a peak of any
//   width lies mostly inside one. The added 6 covers the long tail of a small count: by Bernstein's
//   inequality, pure noise exceeds the limit with a chance below e^-18 on each side.
// - Its channels scatter too much, taken together. That catches an error which changes sign too
//   often to build up in any window.

part proofs/noise

import math

const sigmas = F32(6)
const spare_counts = F32(6)

// The scatter is a sum of squares, so its tail needs more room than a count's does.
const spare_scatter = F32(36)

const row = 16

// The test, with none of the code's pyramids or padding. Floats round differently in another order,
// so this has to say how they're added up.
pub spec fn is_noise(counts: [F32], estimate: [F32]) -> Bool {
  opaque

  counts.size == estimate.size
    and (every channel, n in counts { not is_misfit(n, estimate[channel]) })
    and (every level in 0..max_levels {
      if level == 0 or 1 << level < counts.size { windows_are_noise(counts, estimate, level) }
    })
    and scatter_is_noise(counts, estimate, counts.size.round_up(2 * row) / row)
}

// This is enough for 65,536 channels.
const max_levels = 16

spec fn is_misfit(n: F32, m: F32) -> Bool {
  excess = (n - m).abs() - 6.0
  excess > 0.0 and excess * excess > 36.0 * m
}

// Tests the windows that are `2 << level` channels wide, and start at each multiple of half that.
spec fn windows_are_noise(counts: [F32], estimate: [F32], level: Int) -> Bool {
  every i in 0..runs_in(counts.size, level) {
    not is_misfit(
      run_sum(counts, level, i) + run_sum(counts, level, i + 1),
      run_sum(estimate, level, i) + run_sum(estimate, level, i + 1),
    )
  }
}

// How many runs of `1 << level` channels it takes to cover them all.
spec fn runs_in(channels: Int, level: Int) -> Int {
  claim if channels > 0 and level >= 0 {
    (result - 1) * (1 << level) < channels <= result * (1 << level)
  }

  if level <= 0 { channels } else { (runs_in(channels, level - 1) + 1) / 2 }
}

// The sum of run number `i`. Channels past the end hold nothing.
spec fn run_sum(values: [F32], level: Int, i: Int) -> F32 {
  decreases level

  if level <= 0 { return values.get(i) else 0.0 }
  run_sum(values, level - 1, 2 * i) + run_sum(values, level - 1, 2 * i + 1)
}

spec fn scatter_is_noise(counts: [F32], estimate: [F32], rows: Int) -> Bool {
  (scatter, variance) = all_lanes(counts, estimate, rows, row)
  scatter <= 6.0 * variance.sqrt() + 36.0
}

// The scatter and its variance, for the first few lanes. A lane has every 16th channel.
spec fn all_lanes(counts: [F32], estimate: [F32], rows: Int, lanes: Int) -> (F32, F32) {
  if lanes <= 0 { return (0.0, 0.0) }
  (scatter, variance) = all_lanes(counts, estimate, rows, lanes - 1)
  lane = one_lane(counts, estimate, rows, lanes - 1)
  (scatter + lane.0, variance + 2.0 * lane.1)
}

spec fn one_lane(counts: [F32], estimate: [F32], rows: Int, lane: Int) -> (F32, F32) {
  decreases rows

  if rows <= 0 { return (0.0, 0.0) }
  (scatter, variance) = one_lane(counts, estimate, rows - 1, lane)
  n = run_sum(counts, 0, (rows - 1) * row + lane)
  expected = run_sum(estimate, 0, (rows - 1) * row + lane)
  m = if expected > 0.0 { expected } else { 0.0 }
  weight = 1.0 / (m + 1.0)
  (scatter + ((n - expected) * (n - expected) - n) * weight, variance + (m * weight) * (m * weight))
}

pub spec fn as_floats(counts: [u16]) -> [F32] { counts.map(count => F32(count)) }

// One pixel's counts, ready to be tested against any number of estimates.
//
// Both lists hold a pyramid. Its first level is the spectrum, and each later one adds up pairs
// from the level before. A level is padded with zeros to whole pairs of rows, and one row more, so
// that no loop has a remainder. A window that reaches into the padding only repeats a narrower one.
pub type NoiseTest { channels: Size, levels: List<Level>, counts: List<F32>, estimate: List<F32> }
  claim is_layout(@levels, @channels, @counts.size) and @estimate.size == @counts.size
  claim is_padded(@counts, @levels, @channels) and is_padded(@estimate, @levels, @channels)
  claim has_levels(@counts, @levels, @counts[..@channels], @levels.size)

pub spec fn NoiseTest.pixel(self) -> [F32] { @counts[..@channels] }

data Level { start: Size, size: Size }

fn Level.end(self) -> Size { @start + @size + row }

pub fn NoiseTest.new(channels: Size) -> NoiseTest {
  require 1 <= channels <= 1 << max_levels
  claim result.pixel().size == channels

  var levels = List<Level>(), end = 0, sums = channels
  loop {
    decreases sums
    invariant sums == runs_in(channels, levels.size) and is_laid_out(levels, channels, end)
    invariant levels.size == 0 or runs_in(channels, levels.size - 1) > 2

    level = Level { start: end, size: sums.round_up(2 * row) }
    levels.push(level)
    end = level.end()
    if sums <= 2 { break }
    sums = (sums + 1) / 2
  }

  // The last level's pairs are added up too, and need somewhere to go.
  zeros = List.filled(end + row, F32(0))
  proof zeros_are_a_pyramid(zeros, levels, channels)
  NoiseTest { channels, levels, counts: zeros, estimate: zeros }
}

pub simd fn NoiseTest.set_counts(edit self, counts: [u16]) {
  require counts.size == @channels
  claim identical(@pixel(), as_floats(counts))

  edit spectrum = @counts[..counts.size]
  for channel, count in counts { spectrum[channel] = F32(count) }

  spec values = @counts[..@channels]
  prove identical(values, as_floats(counts))
  proof first_level_is_ready(@counts, @levels, @channels)
  for k, level in @levels {
    invariant is_built(@counts, @levels, values, k) and @counts.size == @estimate.size

    spec before = @counts
    add_pairs(edit @counts[level.start..], level.size)
    proof next_level_is_ready(before, @counts, @levels, values, k)
  }
}

// Returns whether the pixel passes, against the estimate that `fill` writes for each channel.
pub inline fn NoiseTest.passes(edit self, fill: fn(edit [F32])) -> Bool {
  fill(edit @estimate[..@channels])
  @fits_estimate()
}

simd fn NoiseTest.fits_estimate(edit self) -> Bool {
  spec values = old @estimate[..@channels]

  claim result == is_noise(@pixel(), values)
  claim identical(@pixel(), (old self).pixel())

  spectrum = @levels[0]
  proof channels_are_tested(@counts, @estimate, @levels, @pixel(), values)
  if not windows_fit<1>(@counts, @estimate, spectrum.size) { return false }
  for k, level in @levels {
    // The levels so far hold this estimate's sums, whatever an earlier one left there.
    invariant is_built(@estimate, @levels, values, k)
    invariant every done in 0..k { windows_are_noise(@counts[..@channels], values, done) }

    proof level_is_tested(@counts, @estimate, @levels, @counts[..@channels], values, k)
    if not windows_fit<2>(@counts[level.start..], @estimate[level.start..], level.size) {
      return false
    }

    spec before = @estimate
    add_pairs(edit @estimate[level.start..], level.size)
    proof next_level_is_ready(before, @estimate, @levels, values, k)
  }

  proof all_levels_are_there(@levels, @channels, @counts.size)
  proof padding_adds_no_scatter(
    @counts,
    @estimate,
    @counts[..@channels],
    values,
    spectrum.size / row,
    row,
  )
  scatter_fits(@counts, @estimate, spectrum.size)
}

// Given a pyramid from the start of one level, fills in the next.
inline fn add_pairs(edit pyramid: [F32], size: Size) {
  proved require size % (2 * row) == 0
  claim has_pairs(old pyramid, pyramid, size, size / 2)

  for at in 0..size by 2 * row {
    invariant at % (2 * row) == 0 and has_pairs(old pyramid, pyramid, size, at / 2)

    var pairs = [F32(0); 2 * row], sums = [F32(0); row]
    pairs.copy_from(pyramid[at..at + 2 * row])
    for k in 0..row { sums[k] = pairs[2 * k] + pairs[2 * k + 1] }

    to = size + row + at / 2
    pyramid[to..to + row].copy_from(sums)
  }
}

// Tests each run of `span` neighbors in a level, where the span is 1 or 2.
inline fn windows_fit<span>(counts: [F32], estimate: [F32], size: Size) -> Bool {
  proved require size % row == 0
  claim result == every i in 0..size { not is_misfit_at(counts, estimate, span, i) }

  var misfits = [u32(0); row]
  for at in 0..size by row {
    invariant (every k in 0..row { misfits[k] == 0 })
      == every i in 0..at { not is_misfit_at(counts, estimate, span, i) }

    spec before = misfits
    seen = counts[at..at + row + 1]
    expected = estimate[at..at + row + 1]
    for k in 0..row {
      invariant every j in 0..row {
        (misfits[j] == 0)
          == (before[j] == 0 and (j >= k or not is_misfit_at(counts, estimate, span, at + j)))
      }

      n = if span == 1 { seen[k] } else { seen[k] + seen[k + 1] }
      m = if span == 1 { expected[k] } else { expected[k] + expected[k + 1] }

      // This compares squares, because a square root would take longer than all the rest.
      excess = (n - m).abs() - spare_counts
      is_too_far = (excess > 0.0) & (excess * excess > sigmas * sigmas * m)
      misfits[k] |= if is_too_far { ~u32(0) } else { 0 }
    }
  }

  var any_misfit = u32(0)
  for k in 0..row {
    invariant (any_misfit == 0) == every j in 0..k { misfits[j] == 0 }

    any_misfit |= misfits[k]
  }

  any_misfit == 0
}

// For counting noise, (n - m)² - n has a mean of 0 and a variance of 2m². Dividing it by m + 1
// gives busy channels an equal say, and keeps one stray count in an empty channel from deciding.
inline fn scatter_fits(counts: [F32], estimate: [F32], size: Size) -> Bool {
  proved require size % row == 0
  claim result == scatter_is_noise(counts, estimate, size / row)

  var scatters = [F32(0); row], variances = [F32(0); row]
  for at in 0..size by row {
    invariant at % row == 0
    invariant every j in 0..row {
      identical((scatters[j], variances[j]), one_lane(counts, estimate, at / row, j))
    }

    seen = counts[at..at + row]
    expected = estimate[at..at + row]
    for k in 0..row {
      error = seen[k] - expected[k]
      m = if expected[k] > 0.0 { expected[k] } else { 0.0 }
      weight = 1.0 / (m + 1.0)
      scatters[k] += (error * error - seen[k]) * weight
      variances[k] += (m * weight) * (m * weight)
    }
  }

  var scatter = F32(0), variance = F32(0)
  for k in 0..row {
    invariant identical((scatter, variance), all_lanes(counts, estimate, size / row, k))

    scatter += scatters[k]
    variance += 2.0 * variances[k]
  }

  scatter <= sigmas * variance.sqrt() + spare_scatter
}

// Returns how far a pixel is from an estimate, where 1 is the test's limit. This only ranks pixels,
// and has no say in which are kept exactly. The estimate can't be negative.
pub simd fn misfit(counts: [u16], take estimate: List<F32>) -> F32 {
  misfit_of_mean(counts.map(count => F32(count)), 1.0, estimate)
}

// The same for the mean of several pixels. Its error has `noise_share` of one pixel's variance.
pub simd fn misfit_of_mean(
  take mean: List<F32>,
  noise_share: F32,
  take estimate: List<F32>,
) -> F32 {
  var seen = mean, expected = estimate
  var worst = max(scatter_misfit(seen, noise_share, expected), window_misfit<1>(seen, expected))
  while seen.size > 1 {
    worst = max(worst, window_misfit<2>(seen, expected))
    (seen, expected) = (pair_sums(seen), pair_sums(expected))
  }

  worst
}

// The square root makes this grow in step with the error, as a window's misfit does.
inline fn scatter_misfit(counts: [F32], noise_share: F32, estimate: [F32]) -> F32 {
  scatter =
    math.sum_of_pairs(counts, estimate, (n, m) => ((n - m) * (n - m) - noise_share * n) / (m + 1.0))
  variance = 2.0 * math.sum_of(estimate, m => (m / (m + 1.0)) * (m / (m + 1.0)))
  (max(scatter, 0.0) / (sigmas * variance.sqrt() + spare_scatter)).sqrt()
}

// Looks at each run of `span` neighbors, where the span is 1 or 2.
inline fn window_misfit<span>(counts: [F32], estimate: [F32]) -> F32 {
  require counts.size == estimate.size

  var worst = F32(0)
  for i in 0..=counts.size - span {
    n = if span == 1 { counts[i] } else { counts[i] + counts[i + 1] }
    m = if span == 1 { estimate[i] } else { estimate[i] + estimate[i + 1] }
    worst = max(worst, (n - m).abs() / (sigmas * m.sqrt() + spare_counts))
  }

  worst
}

inline fn pair_sums(values: [F32]) -> List<F32> {
  var sums = List.filled_by(values.size / 2, i => values[2 * i] + values[2 * i + 1])
  if values.size % 2 == 1 { sums.push(values[values.size - 1]) }
  sums
}
