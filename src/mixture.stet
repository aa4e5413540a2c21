// Describes a pixel as a mixture of basis spectra, with a whole number as the weight of each.
//
// Each basis spectrum is scaled so that its largest band holds one count. Rounding a weight then
// moves no band by more than half a count, which is within the noise even of an empty pixel.

import math
import ./bands { Bands }
import ./power { Directions }
import ./products { Group, Row, group_pixels, lanes }
import ./shape { max_spectra }
import ./vectors { Vector }

// A basis spectrum's values are multiples of 1 / basis_scale, from -1 to 1. An F32 holds those
// exactly, so the spectra that pixels are tested against are the ones that the file stores.
pub const basis_scale = 1 << 24

pub type BasisSpectrum = List<F32>

pub fn to_fixed_point(value: F32) -> Int {
  claim -basis_scale <= result <= basis_scale

  (F64(value) * F64(basis_scale)).to_int_clamped(-basis_scale, basis_scale)
}

pub fn from_fixed_point(value: Int) -> F32 { F32(F64(value) / F64(basis_scale)) }

pub spec fn is_stored_exactly(value: F32) -> Bool {
  identical(from_fixed_point(to_fixed_point(value)), value)
}

// The file has room for no larger weight.
pub const max_weight = (1 << 44) - 1

// Returns the number that's stored for a weight. The noise test is given that number too, so a
// pixel whose weights don't fit is kept exactly.
pub fn whole(weight: F32) -> Int {
  claim -max_weight <= result <= max_weight

  weight.round().to_int_clamped(-max_weight, max_weight)
}

// Returns the first few weights as a reader will get them.
pub simd fn as_stored(weights: Row, count: Size) -> Row {
  claim every lane in 0..count {
    lane < lanes and identical(result[lane], F32(whole(weights[lane])))
  }

  var stored = [F32(0); lanes]
  for lane in 0..count { stored[lane] = F32(whole(weights[lane])) }
  stored
}

// A mixture's estimate for each channel.
pub spec fn mixed(basis: [BasisSpectrum], weights: [F32], channels: Int) -> [F32] {
  range_list(0, channels).map(channel => mixed_in(basis, weights, channel, basis.size))
}

// What the first few basis spectra add to one channel.
spec fn mixed_in(basis: [BasisSpectrum], weights: [F32], channel: Int, count: Int) -> F32 {
  decreases count

  if count <= 0 { return 0.0 }
  earlier = mixed_in(basis, weights, channel, count - 1)
  weight = weights.get(count - 1) else 0.0
  spectrum = basis.get(count - 1) else return earlier
  if weight == 0.0 { earlier } else { weight.mul_add(spectrum.get(channel) else 0.0, earlier) }
}

// Packing and reading both call this, so the estimate that comes back is bit for bit the one that
// passed the noise test.
pub simd fn mix(basis: [BasisSpectrum], weights: [F32], edit estimate: [F32]) {
  claim identical(estimate, mixed(basis, weights, estimate.size))

  estimate.fill(0.0)
  for i, spectrum in basis {
    invariant every c in 0..estimate.size { identical(estimate[c], mixed_in(basis, weights, c, i)) }

    weight = weights[i]
    if weight == 0.0 { continue }

    values = spectrum[..estimate.size]
    for channel in 0..estimate.size {
      estimate[channel] = weight.mul_add(values[channel], estimate[channel])
    }
  }
}

pub type Model {
  pub readonly basis: List<BasisSpectrum>,

  // The bands in which each pixel has its own count, and not the mixture's.
  pub readonly bands: Bands,

  // An average pixel's total count.
  pub readonly mean_count: F32,

  // How far counting noise moves each rough weight in an average pixel, as a standard deviation.
  spreads: List<F64>,

  // A pixel's dot products with these are its rough weights. The basis spectra are at right angles,
  // so each one's is the same whichever others are kept.
  probes: List<Row>,
} where 1 <= basis.size <= max_spectra
  claim every spectrum in @basis {
    spectrum.size == @probes.size and every value in spectrum { is_stored_exactly(value) }
  }

pub fn Model.new(directions: Directions, take bands: Bands) -> Model {
  claim identical(result.bands, old bands)

  var basis = List<BasisSpectrum>(), spreads = List<F64>(), probes = directions.probes()
  channels = directions.noise.size
  for i, axis in directions.axes {
    invariant every spectrum in basis {
      spectrum.size == channels and every value in spectrum { is_stored_exactly(value) }
    }

    counts = List.filled_by(channels, channel => axis[channel] * directions.noise[channel])

    // An axis may point either way, but a spectrum looks right with a positive total.
    unit = largest_band(counts).copysign(math.sum(counts))
    basis.push(counts.map(count => rounded(if unit == 0.0 { 0.0 } else { count / unit })))
    spreads.push(unit.abs())
    for edit x in probes[i] { x *= unit }
  }

  rows = products.to_rows(probes, channels)
  Model { basis, bands, mean_count: F32(directions.mean_count), spreads, probes: rows }
}

fn rounded(x: F64) -> F32 {
  claim is_stored_exactly(result)

  multiple = (x * F64(basis_scale)).round().to_int(-basis_scale, basis_scale)
  value = from_fixed_point(multiple else panic("a basis spectrum's values are from -1 to 1"))

  // The prover can't show that a float is exact, so this is checked.
  if to_fixed_point(value) != multiple { panic("an F32 holds a basis spectrum's value exactly") }
  value
}

// Returns the largest sum, of either sign, that any run of channels has.
fn largest_band(spectrum: Vector) -> F64 {
  var sum = 0.0, lowest = 0.0, highest = 0.0
  for x in spectrum {
    sum += x
    (lowest, highest) = (min(lowest, sum), max(highest, sum))
  }

  highest - lowest
}

pub fn Model.channels(self) -> Size { @probes.size }

// Returns how far counting noise moves each channel of an average pixel's rough estimate.
pub fn Model.rough_errors(self) -> List<F32> {
  var variances = List.filled(@channels(), 0.0)
  for i, spectrum in @basis {
    for channel, x in spectrum { variances[channel] += (F64(x) * @spreads[i]).powi(2) }
  }

  variances.map(variance => F32(variance.sqrt()))
}

// Returns a model with only the basis spectra at these positions.
pub fn Model.keeping(self, chosen: [Int]) -> Model {
  claim result.basis.size == chosen.size and identical(result.bands, @bands)
  claim every lane, i in chosen {
    0 <= i < @basis.size and identical(result.basis[lane], @basis[i])
  }

  probes = @probes.map(row => {
    var narrowed = [F32(0); lanes]
    for lane, i in chosen { narrowed[lane] = row[i] }
    narrowed
  })

  (basis, spreads) = (chosen.map(i => @basis[i]), chosen.map(i => @spreads[i]))
  Model { basis, bands: copy @bands, mean_count: @mean_count, spreads, probes }
}

// Returns the weights that would be best for each pixel in a tile, if it had average noise.
pub fn Model.rough_weights(self, counts: [u16]) -> List<Row> {
  require @channels() > 0, counts.size % @channels() == 0
  claim result.size == counts.size / @channels()

  var weights = List<Row>(), group = Group.new(@channels())
  pixels = counts.size / @channels()
  while weights.size < pixels {
    count = min(group_pixels, pixels - weights.size)
    group.load(counts[weights.size * @channels()..][..count * @channels()])
    weights.extend(group.scores(@probes)[..count])
  }

  weights
}

// Returns each pixel's weight for one basis spectrum.
pub fn column(weights: [Row], lane: Size) -> List<Int> { weights.map(row => whole(row[lane])) }
