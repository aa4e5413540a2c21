// Finds a scan's ground, which is the material that nearly all of its pixels have. The others fail
// the noise test against its spectrum, and are called particles.
//
// The scan's mean is no place to start from. Particles can hold nearly all of its counts, and a dim
// pixel passes the noise test against any spectrum, so nothing would show that it was wrong. The
// search counts pixels instead. It guesses the ground from most of a sample, and then tests every
// pixel against that guess. That takes one or two passes.

import math
import parallel
import random
import ./noise { NoiseTest }
import ./passes { Scan }
import ./shape { Shape }

// A guess leaves out one in this many of the sample's pixels. If a tenth of the scan is particles,
// even the smallest sample has more than that only about once in a million scans.
const trimmed_one_in = 5
const min_sample_pixels = 256
const max_sample_pixels = 1024
const max_sample_counts = 4 << 20

// Each guess is made from the pixels that best fit the last one, so it has fewer particles in it.
const max_trims = 5

// Pixels whose misfit is under this count as fitting equally well. Choosing among them would only
// choose among their noise, and leave a dim ground with nothing but its tallest peak.
const good_misfit = F32(0.5)

// A pixel with a larger misfit than this stands clear of the noise.
const clear_misfit = F32(2)

// A particle with no more than this share of a guess's counts would fail against a better one too.
const negligible_share = F32(1) / 32.0

// One pixel from each run of `one_in`, at a random place. The seed is fixed, so that a scan always
// packs to the same bytes.
pub type Sample { channels: Size, one_in: Int, spectra: List<List<u16>> = [] }

pub fn Sample.new(shape: Shape) -> Sample {
  pixels = (max_sample_counts / shape.channels).clamp(min_sample_pixels, max_sample_pixels)
  Sample { channels: shape.channels, one_in: shape.pixels().ceil_div(pixels) }
}

// Takes its share of these pixels. It has to be given the whole scan once, in order.
pub fn Sample.add(edit self, first_pixel: Size, counts: [u16]) {
  loop {
    var rng = random.stream(1, @spectra.size)
    place = @spectra.size * @one_in + rng.below(@one_in) - first_pixel
    if place >= counts.size / @channels { return }
    @spectra.push(counts[place * @channels..][..@channels])
  }
}

// Returns each channel's total over the ground's pixels, or none if no material is common enough.
pub fn find<E>(
  edit scan: Scan,
  read: fn(Size, edit [u16]) fails E,
  totals: [Int],
  take sample: Sample,
) -> List<Int>? {
  claim scan.follows(old scan)

  (likely, is_blend) = try sample.likely_ground()
  var ground = likely
  for _ in 0..2 {
    guess = Guess.of(ground)
    particles = sift(edit scan, read, guess)
    ground = List.filled_by(totals.size, channel => totals[channel] - particles.totals[channel])

    // A blend often packs smaller as its separate materials, so it needs a particle to justify it.
    if is_blend and not particles.is_any_clear { return none }
    if not particles.are_rare(scan.shape, ground) { return none }

    // A guess's own noise can fail a bright pixel. The next one has far less, from all the ground.
    if F32(particles.brightest) <= negligible_share * guess.total { break }
  }

  ground
}

// Particles may cover a tenth of the scan, and the rest of the allowance is for pixels that only
// just fail. It's larger if there's harm to prevent, which takes a clear particle and some counts
// for it to take over.
fn Particles.are_rare(self, shape: Shape, ground: [Int]) -> Bool {
  could_harm = @is_any_clear and ground.any(count => count > 0)
  @pixels <= shape.pixels() / if could_harm { trimmed_one_in } else { 8 }
}

// Returns the sum of the pixels that seem to be the ground, and whether that's a blend of materials
// which are too dim to stand clear of each other. Returns none if too few pixels are alike.
fn Sample.likely_ground(self) -> (List<Int>, Bool)? {
  size = @spectra.size
  all = List.filled_by(size, i => i)

  // Any particles in the dimmer half have too few counts to outweigh the ground there.
  var ranked = all.sorted_by(i => total_count(@spectra[i]))
  var ground = @sum(ranked[..size.ceil_div(2)]), misfits = @misfits(ground)
  for _ in 0..max_trims {
    ranked.sort_by(i => max(misfits[i], good_misfit))
    trimmed = @sum(ranked[..size - size / trimmed_one_in])
    if trimmed == ground { break }
    (ground, misfits) = (trimmed, @misfits(trimmed))
  }

  // A seventh is a tenth, with room for the luck of the sample.
  passing = all.filter(i => misfits[i] <= 1.0)
  if size - passing.size <= size / 7 { return (@sum(passing), false) }

  // Trimming may have tipped a blend toward one material, so this takes back all that come near.
  for _ in 0..2 {
    ground = @sum(all.filter(i => misfits[i] <= clear_misfit))
    misfits = @misfits(ground)
  }

  if misfits.count(misfit => misfit > 1.0) <= size / trimmed_one_in { (ground, true) } else { none }
}

fn Sample.misfits(self, ground: [Int]) -> List<F32> {
  guess = Guess.of(ground)
  parallel.map(@spectra, spectrum => guess.misfit(spectrum))
}

simd fn Sample.sum(self, chosen: [Int]) -> List<Int> {
  var totals = List.filled(@channels, 0)
  for i in chosen {
    for channel, count in @spectra[i] { totals[channel] += count }
  }

  totals
}

simd fn total_count(spectrum: [u16]) -> u32 {
  // This can't wrap, since it adds at most 65,536 counts of 16 bits.
  var total = u32(0)
  for count in spectrum { total = total +% u32(count) }
  total
}

// The summed spectrum of the pixels that are taken for the ground, and its total count.
type Guess { counts: List<F32>, total: F32 }

fn Guess.of(ground: [Int]) -> Guess {
  counts = ground.map(count => F32(count))
  Guess { counts, total: math.sum(counts) }
}

// Scales the guess to a pixel's brightness, but never up. A ground of a few stray counts could
// otherwise explain a bright particle that happens to share their channels.
inline fn Guess.estimate(self, spectrum: [u16], edit estimate: [F32]) {
  brightness = F32(total_count(spectrum))
  scale = if brightness < @total { brightness / @total } else { 1.0 }
  counts = @counts[..estimate.size]
  for channel in 0..estimate.size { estimate[channel] = scale * counts[channel] }
}

simd fn Guess.misfit(self, spectrum: [u16]) -> F32 {
  var estimate = List.filled(spectrum.size, F32(0))
  @estimate(spectrum, edit estimate)
  noise.misfit(spectrum, estimate)
}

// The pixels that fail against a guess, their total in each channel, and the most counts in one.
data Particles {
  totals: List<Int>,
  pixels: Size = 0,
  brightest: u32 = 0,
  is_any_clear: Bool = false,
}

// Makes one pass, which tests every pixel against the guess.
fn sift<E>(edit scan: Scan, read: fn(Size, edit [u16]) fails E, guess: Guess) -> Particles {
  claim scan.follows(old scan)

  var all = Particles { totals: List.filled(scan.shape.channels, 0) }
  scan.pass(
    read,
    (_, counts) => sift_tile(counts, guess),
    (take found) => {
      for channel, count in found.totals { all.totals[channel] += count }
      all.pixels += found.pixels
      all.brightest = max(all.brightest, found.brightest)
      all.is_any_clear = all.is_any_clear or found.is_any_clear
    },
  )

  all
}

simd fn sift_tile(counts: [u16], guess: Guess) -> Particles {
  channels = guess.counts.size
  var noise_test = NoiseTest.new(channels), found = Particles { totals: List.filled(channels, 0) }
  for spectrum in counts.chunks(channels) {
    noise_test.set_counts(spectrum)
    if noise_test.passes((edit estimate) => guess.estimate(spectrum, edit estimate)) { continue }

    for channel, count in spectrum { found.totals[channel] += count }
    found.pixels += 1
    found.brightest = max(found.brightest, total_count(spectrum))
    found.is_any_clear = found.is_any_clear or guess.misfit(spectrum) > clear_misfit
  }

  found
}
