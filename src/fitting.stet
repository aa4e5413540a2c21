// Finds each pixel's weights, and whether it passes the noise test with them.
//
// A model's rough weights treat every pixel as having an average pixel's noise. That lets the noise
// of a pixel's busy channels leak into its quiet ones, where it would fail about one ordinary pixel
// in a hundred. So they only serve to say how noisy each of this pixel's channels is, and the
// weights that are kept come from a least-squares fit that allows for that.
//
// That fit still distrusts a quiet channel by as much as the rough estimate could be wrong there.
// In a bright scan that can be many counts, so some noise still leaks in. A pixel gets up to four
// fits, each from the last one's weights and with more trust in its quiet channels. It's fitted
// again if it fails against its mixture by no more than could have leaked, or if it passes against
// that and then fails, by any amount, against the spectrum that has its kept counts.
//
// Every spectrum in a model has a say in every weight. A fit with fewer spectra can't be had
// from this one's equations: it needs a model of its own, from `Model.keeping`.

import math
import ./bands
import ./mixture { BasisSpectrum, Model }
import ./noise { NoiseTest }
import ./products { Row, lanes }
import ./raw { run_in, total_count }
import ./shape { Span }
import ./sharing

// The share of the floors that each fit of a pixel uses.
const floor_shares: [F32; 4] = [1.0, 0.125, 0.015_625, 0.001_953_125]

// A floor is about one standard deviation of what can leak into its channel.
const max_leak_in_floors = F32(3)

// Fits one pixel at a time with all of a model's basis spectra.
pub type Fitter {
  model: read Model,
  noise: NoiseTest,

  // Added to each channel's variance, since a rough estimate can't be trusted below its own error.
  // With less, a dim pixel's empty channels would outvote its counts and drag its weights down.
  // These are for a pixel of average brightness.
  floors: List<F32>,

  // The pixel's normal equations. Only the lower triangle is filled in.
  overlaps: [[F64; lanes]; lanes] = [[0.0; lanes]; lanes],
  targets: [F64; lanes] = [0.0; lanes],

  // Scratch space, with a value for each channel.
  precisions: List<F32>,
  residuals: List<F32>,
  scaled: List<F32>,
}

pub fn Fitter.new(model: Model) -> Fitter {
  // The small constant is for a channel that's empty throughout the scan.
  floors = model.rough_errors().map(error => error + 1e-9)
  zeros = List.filled(model.channels(), F32(0))
  noise = NoiseTest.new(model.channels())
  Fitter { model, noise, floors, precisions: zeros, residuals: zeros, scaled: zeros }
}

// Sets up a pixel's equations, with the floors multiplied by `floor_scale`.
simd fn Fitter.load(edit self, counts: [u16], rough: Row, floor_scale: F32) {
  claim identical(@model, old @model) and identical(@noise.pixel(), noise.as_floats(counts))

  @noise.set_counts(counts)

  channels = counts.size
  floors = @floors[..channels]
  edit precisions = @precisions[..channels]
  edit residuals = @residuals[..channels]
  edit scaled = @scaled[..channels]

  mixture.mix(@model.basis, rough, edit scaled)
  for c, count in counts {
    precisions[c] = 1.0 / (floor_scale * floors[c] + if scaled[c] > 0.0 { scaled[c] } else { 0.0 })
    residuals[c] = F32(count) - scaled[c]
  }

  // Only the residuals are summed as F32s, so a bright pixel loses no accuracy.
  for i, spectrum in @model.basis {
    values = spectrum[..channels]
    for c in 0..channels { scaled[c] = precisions[c] * values[c] }
    @targets[i] = F64(math.dot(scaled, residuals))
    for j in 0..=i {
      overlap = F64(math.dot(scaled, @model.basis[j]))
      @overlaps[i][j] = overlap
      @targets[i] += overlap * F64(rough[j])
      if j < i { @targets[j] += overlap * F64(rough[i]) }
    }
  }
}

// Whether a pixel passes the noise test with these weights, as a reader will get them. It has to
// pass against its mixture alone, or a kept band could hide a speck, and against the spectrum that
// comes back, which has its kept counts too.
pub spec fn explains(basis: [BasisSpectrum], pieces: [Span], weights: Row, counts: [u16]) -> Bool {
  opaque

  stored = stored_weights(weights, basis.size)
  mixed = mixture.mixed(basis, stored, counts.size)
  first_spectrum = basis.first() else return false
  if not noise.is_noise(noise.as_floats(counts), mixed) { return false }
  if pieces.size == 0 { return true }
  if sharing.share_out(
    mixed,
    first_spectrum,
    pieces,
    bands.totals_in(counts, pieces),
  ) returns shared {
    return noise.is_noise(noise.as_floats(counts), shared)
  }

  false
}

pub spec fn stored_weights(weights: Row, count: Int) -> [F32] {
  range_list(0, count).map(lane => F32(mixture.whole(weights.get(lane) else 0.0)))
}

// Returns the pixel's rounded weights, or none if it fails the noise test with them.
pub fn Fitter.fit(edit self, counts: [u16], rough: Row) -> Row? {
  claim identical(@model, old @model)
  claim if result is some(weights) { explains(@model.basis, @model.bands.pieces, weights, counts) }

  // The floors are for an average pixel, and noise grows with the square root of the count.
  relative_noise = ((F32(total_count(counts)) + 1.0) / (@model.mean_count + 1.0)).sqrt()
  var weights = rough
  for floor_share in floor_shares {
    floor_scale = floor_share * relative_noise
    @load(counts, weights, floor_scale)
    weights = @solve()
    match @verdict(counts, weights, floor_scale) {
      :passes => return weights
      :fails_by_possible_leak | :fails_against_kept_counts => continue
      :fails_clearly => break
    }
  }

  none
}

// How one fit of a pixel does in the noise test. The first two failures are against its mixture.
type Verdict = passes | fails_clearly | fails_by_possible_leak | fails_against_kept_counts

// Tests the pixel that was loaded against its mixture, and then against that with its kept counts.
fn Fitter.verdict(edit self, counts: [u16], weights: Row, floor_scale: F32) -> Verdict {
  proved require identical(@noise.pixel(), noise.as_floats(counts))
  claim identical(@model, old @model)
  claim if result is :passes { explains(@model.basis, @model.bands.pieces, weights, counts) }

  basis = @model.basis
  pieces = @model.bands.pieces
  stored = mixture.as_stored(weights, basis.size)[..basis.size]
  prove identical(stored, stored_weights(weights, basis.size))
  var mixed = List<F32>()
  passes_mixture = @noise.passes((edit estimate) => {
    mixture.mix(basis, stored, edit estimate)
    if not pieces.is_empty() { mixed.extend(estimate) }
  })

  if not passes_mixture {
    if @could_be_leak(counts, stored, floor_scale) { return :fails_by_possible_leak }
    return :fails_clearly
  }

  if pieces.is_empty() { return :passes }

  kept = pieces.map(piece => bands.count_in(counts, piece))
  shared = sharing.share_out(mixed, basis[0], pieces, kept)
  passes_shared = @noise.passes((edit estimate) => estimate.copy_from(shared))
  if passes_shared { :passes } else { :fails_against_kept_counts }
}

// Whether the pixel would pass if its quiet channels were put right by as much as can leak into
// them. Most failing pixels are far from that, and aren't worth another fit.
simd fn Fitter.could_be_leak(edit self, counts: [u16], weights: [F32], floor_scale: F32) -> Bool {
  claim identical(@model, old @model)

  basis = @model.basis
  floors = @floors[..counts.size]
  @noise.passes((edit estimate) => {
    mixture.mix(basis, weights, edit estimate)
    edit values = estimate[..counts.size]
    for c, count in counts {
      leak = max_leak_in_floors * floor_scale * floors[c]
      reach = if values[c] < leak { leak } else { 0.0 }
      values[c] = min(max(F32(count), values[c] - reach), values[c] + reach)
    }
  })
}

// Gaussian elimination on the lower triangle. A spectrum that's all zeros gets a weight of 0.
fn Fitter.solve(self) -> Row {
  var matrix = @overlaps, solution = @targets
  for pivot in reverse 0..@model.basis.size {
    if matrix[pivot][pivot] <= 0.0 { continue }
    for i in 0..pivot {
      factor = matrix[pivot][i] / matrix[pivot][pivot]
      for j in 0..=i { matrix[i][j] -= factor * matrix[pivot][j] }
      solution[i] -= factor * solution[pivot]
    }
  }

  var weights = [F32(0); lanes]
  for i in 0..@model.basis.size {
    for j in 0..i { solution[i] -= matrix[i][j] * solution[j] }
    solution[i] = if matrix[i][i] <= 0.0 { 0.0 } else { solution[i] / matrix[i][i] }
    weights[i] = F32(solution[i].round())
  }

  weights
}

// Every pixel has weights. An exception repeats those of the pixel before, which is cheapest to
// store. `exceptions` has their places in the tile, in order.
pub data TileFit { weights: List<Row> = [], exceptions: List<u8> = [] }

pub spec fn TileFit.is_in_order(self) -> Bool {
  @exceptions.size <= @weights.size and every i, place in @exceptions {
    place < @weights.size and (i == 0 or @exceptions[i - 1] < place)
  }
}

// Whether every pixel that fails the noise test is an exception.
pub spec fn TileFit.accounts_for(
  self,
  counts: [u16],
  basis: [BasisSpectrum],
  pieces: [Span],
  channels: Int,
) -> Bool {
  every place, weights in @weights {
    (any listed in @exceptions { listed == place })
      or explains(basis, pieces, weights, run_in(counts, channels, place, 1))
  }
}

pub fn fit_tile(counts: [u16], model: Model) -> TileFit {
  claim result.weights.size * model.channels() == counts.size and model.channels() > 0
  claim result.is_in_order()
    and result.accounts_for(counts, model.basis, model.bands.pieces, model.channels())

  var tile = TileFit {}, fitter = Fitter.new(model)
  for place, rough in model.rough_weights(counts) {
    invariant identical(fitter.model, model) and tile.weights.size == place

    fitted = fitter.fit(raw.spectrum_in(counts, model.channels(), place), rough)
    if fitted is none { tile.exceptions.push(u8(place)) }
    tile.weights.push(fitted else tile.weights.last() else [F32(0); lanes])
  }

  tile
}
