import random
import ../tests/plain

fn passes(counts: [u16], estimate: [F32]) -> Bool {
  var noise = NoiseTest.new(counts.size)
  noise.set_counts(counts)
  noise.passes((edit into) => into.copy_from(estimate))
}

test "one channel's limit is six standard deviations and six counts" {
  expect passes([6], [0.0]) and not passes([7], [0.0])
  expect passes([10_000], [10_000.0])
  expect passes([0], [-6.0]) and not passes([0], [-6.5])

  // Alone, a channel this far out would fail for its scatter.
  estimate = List.filled(2048, F32(100))
  var counts = List.filled(2048, u16(100))
  (count, is_noise) = each((166, true), (167, false), (34, true), (33, false))
  counts[77] = u16(count)
  expect passes(counts, estimate) == is_noise
}

test "a small peak fails wherever it is, though no one channel stands out" {
  channels = each(37, 64, 130)
  for start in 0..=channels - 6 {
    var counts = List.filled(channels, u16(0))
    counts[start..start + 6].fill(3)
    expect not passes(counts, List.filled(channels, F32(0.01)))
  }
}

test "a pixel that's a little too bright in every channel fails" {
  expect not passes(List.filled(1000, u16(102)), List.filled(1000, F32(100)))
  expect passes(List.filled(1000, u16(101)), List.filled(1000, F32(100)))
}

test "an error that cancels in every window fails for its scatter" {
  counts = List.filled_by(256, channel => if channel % 2 == 0 { u16(80) } else { 120 })
  expect not passes(counts, List.filled(256, F32(100)))
}

test "an estimate that isn't a number explains nothing" {
  var estimate = List.filled(40, F32(5))
  estimate[each(0, 39)] = each(F32.nan(), F32.infinity(), -F32.infinity())
  expect not passes(List.filled(40, u16(5)), estimate)
}

test "pure counting noise passes, however dim or bright" {
  level = each(0.002, 0.1, 1.0, 20.0, 5000.0)
  estimate = List.filled_by(300, channel => F32(level * F64(1 + channel % 7)))
  var rng = random.new(1)
  for _ in 0..100 {
    expect passes(estimate.map(mean => plain.noisy_count(edit rng, F64(mean))), estimate)
  }
}

test "a misfit says how many times the limit a pixel is from its estimate" {
  expect misfit([6, 0, 6], [0.0, 0.0, 0.0]) == 2.0
  expect misfit([0], [0.0]) == 0.0
}

// Errors of a random size and extent put many of these pixels near the limit.
test "a reused test agrees with the plain one" (seed: u32, size: u8) {
  channels = 1 + Int(size)
  var rng = random.new(seed), noise = NoiseTest.new(channels)
  for _ in 0..4 {
    level = [0.05, 2.0, 300.0][rng.below(3)]
    counts = List.filled_by(channels, _ => plain.noisy_count(edit rng, level))
    noise.set_counts(counts)
    for _ in 0..4 {
      start = rng.below(channels)
      width = 1 + rng.below(channels - start)
      error = (rng.float() - 0.5) * 24.0 * ((level * F64(width)).sqrt() + 1.0) / F64(width)
      var estimate = List.filled(channels, F32(level))
      estimate[start..start + width].fill(F32(level + error))

      is_noise = noise.passes((edit into) => into.copy_from(estimate))
      expect is_noise == not plain.fails_noise_test(counts, estimate)
      if estimate.all(mean => mean >= 0.0) { expect (misfit(counts, estimate) <= 1.0) == is_noise }
    }
  }
}
