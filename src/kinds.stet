// A kind is a set of pixels that have one spectrum, however bright each is. It may turn out to be
// a material, a sort of particle, or the empty space around a part.

import math
import ./noise { NoiseTest }
import ./raw { total_count }

// A kind with no more counts than this in an average pixel may be only stray ones.
const max_stray_count = 2

// A pixel with a larger misfit than this stands clear of the noise.
pub const clear_misfit = F32(2)

// A kind's pixels are expected to vary in brightness as a gamma distribution of this shape does,
// which is by about a third. That's loose enough for shadows, and keeps dim pixels out of bright
// kinds.
const brightness_shape = F32(8)

pub data Kind {
  // Each channel's total over the kind's pixels, and how many those are.
  totals: List<Int>,
  pixels: Int = 0,

  // How many ordered pairs of counts share a pixel. Stray counts add little to it, however many
  // pixels they're spread over.
  strength: F64 = 0.0,
}

pub fn Kind.empty(channels: Size) -> Kind { Kind { totals: List.filled(channels, 0) } }

pub simd fn Kind.add_pixel(edit self, spectrum: [u16]) {
  edit totals = @totals[..spectrum.size]
  for channel, count in spectrum { totals[channel] += count }
  @pixels += 1

  total = F64(total_count(spectrum))
  @strength += total * (total - 1.0)
}

pub simd fn Kind.add(edit self, other: Kind) {
  edit totals = @totals[..other.totals.size]
  for channel, count in other.totals { totals[channel] += count }
  @pixels += other.pixels
  @strength += other.strength
}

pub fn pooled(channels: Size, kinds: [Kind]) -> Kind {
  var all = Kind.empty(channels)
  for kind in kinds { all.add(kind) }
  all
}

// The mean count of the pixels that hold the kind's counts. Blank pixels don't lower it.
pub fn Kind.brightness(self) -> F64 { @strength / F64(max(@totals.sum(), 1)) }

pub fn Kind.is_nearly_empty(self) -> Bool { @totals.sum() <= max_stray_count * @pixels }

// Returns how far an average pixel is from another kind's spectrum, where 1 is the noise test's
// limit.
pub fn Kind.misfit(self, other: Kind) -> F32 {
  require @pixels > 0

  mean = @totals.map(total => F32(total) / F32(@pixels))
  counts = other.totals.map(total => F32(total))
  scale = scale_to(math.sum(mean), math.sum(counts))
  noise.misfit_of_mean(mean, 1.0 / F32(@pixels) + scale, counts.map(count => scale * count))
}

pub fn Kind.passes_for(self, other: Kind) -> Bool { @misfit(other) <= 1.0 }

pub fn Kind.is_clear_of(self, others: [Kind]) -> Bool {
  others.all(other => @misfit(other) > clear_misfit)
}

// Returns the largest misfit that any of these kinds has against their average.
pub fn spread(kinds: [Kind]) -> F32 {
  average = pooled(kinds[0].totals.size, kinds)
  kinds.map(kind => kind.misfit(average)).max() else panic("there's a first kind")
}

// Noise that's sorted into two kinds leaves them under half of the noise test's limit apart, or a
// little more if one has very few pixels.
pub fn Kind.is_like(self, other: Kind) -> Bool {
  limit = 0.5 + 0.5 / F32(min(@pixels, other.pixels))
  @misfit(other) <= limit and other.misfit(self) <= limit
}

// Joins the kinds that are alike, and puts the commonest first. Nearly empty pixels are never
// joined to others, or they'd make a material seem commoner than it is.
pub fn merged(kinds: [Kind]) -> List<Kind> {
  var joined = List<Kind>()
  for kind in kinds.sorted_by(kind => -kind.pixels) {
    if kind.pixels == 0 { break }

    twin = joined.find_where(other => {
      kind.is_nearly_empty() == other.is_nearly_empty() and kind.is_like(other)
    })

    if twin is some(i) { joined[i].add(kind) } else { joined.push(kind) }
  }

  joined.sorted_by(kind => -kind.pixels)
}

// Scales a kind's totals to a pixel's brightness, but never up. A few stray counts could otherwise
// explain a bright particle that happens to share their channels.
inline fn scale_to(brightness: F32, total: F32) -> F32 {
  if brightness < total { brightness / total } else { 1.0 }
}

// A kind's spectrum, ready to have pixels compared with it.
pub type Guess {
  counts: List<F32>,
  pub readonly total: F32,

  // The logarithm of the chance that a pixel is of this kind and has no counts, and what each count
  // in a channel adds to it. Both leave out terms that are the same for every kind.
  base: F32,
  gains: List<F32>,
}

pub fn Guess.of(kind: Kind) -> Guess {
  counts = kind.totals.map(count => F32(count))
  (total, pixels) = (math.sum(counts), F32(kind.pixels))

  // More pixels would put about as many counts in new channels as there are channels with only one.
  unseen = F32(kind.totals.count(count => count == 1) + 1) / F32(counts.size)
  room = brightness_shape * pixels + total
  Guess {
    counts,
    total,
    base: pixels.ln() + brightness_shape * (brightness_shape * pixels / room).ln(),
    gains: counts.map(count => ((count + unseen) / room).ln()),
  }
}

// Returns the position of the guess that a pixel most likely belongs to. The noise test can't say
// that, since a dim pixel passes against any spectrum.
pub simd fn likeliest(guesses: [Guess], spectrum: [u16]) -> Size {
  require not guesses.is_empty()

  if guesses.size == 1 { return 0 }

  counts = spectrum.map(count => F32(count))
  var best: Size = 0, highest = -F32.infinity()
  for i, guess in guesses {
    likelihood = guess.base + math.dot(counts, guess.gains)
    if likelihood > highest { (best, highest) = (i, likelihood) }
  }

  best
}

inline fn Guess.estimate(self, spectrum: [u16], edit estimate: [F32]) {
  scale = scale_to(F32(total_count(spectrum)), @total)
  counts = @counts[..estimate.size]
  for channel in 0..estimate.size { estimate[channel] = scale * counts[channel] }
}

pub simd fn Guess.explains(self, spectrum: [u16], edit noise_test: NoiseTest) -> Bool {
  noise_test.set_counts(spectrum)
  noise_test.passes((edit estimate) => @estimate(spectrum, edit estimate))
}

pub simd fn Guess.misfit(self, spectrum: [u16]) -> F32 {
  var estimate = List.filled(spectrum.size, F32(0))
  @estimate(spectrum, edit estimate)
  noise.misfit(spectrum, estimate)
}
