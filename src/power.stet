// Finds the directions along which a scan's spectra mostly lie, by power iteration on 16 vectors
// at once. Each pass multiplies them by the scan's second-moment matrix, which is never built.
//
// Three things suit that matrix to counts:
// - Each channel is measured in units of its own noise, so a small peak isn't lost beside a tall
//   one.
// - A pixel's pull is capped, so a few bright ones can't outrank a material that fills a region. A
//   *dominant* pixel, which holds much of what the whole scan has in its channels, is left out
//   altogether. In a dim scan even a capped pull would leave its ghost in every other pixel.
// - The diagonal that counting noise adds is taken off. That centers the noise's eigenvalues on 0,
//   so they die away in a few passes.
//
// The axes of any layers come first, however faint they are, and only the others move.

import math
import random
import ./axes as layer_axes
import ./layers { Layer }
import ./passes { Scan }
import ./products { Group, Row, group_pixels, lanes }
import ./shape { Shape, max_spectra }
import ./vectors { Vector }

const iterations = 4

// This keeps a channel that's almost always empty from getting an enormous weight.
const variance_floor = 0.01

// No pixel pulls harder than this many average ones.
const max_pull = 4.0

// A capped pixel is dominant if it holds more than this share of the counts in its own channels.
const dominant_share = F32(1) / 16.0

// No pixel can skew a layer, so there even a few particles may earn an axis. One alone can't.
const dominant_share_after_layers = F32(1) / 2.0

// Leaving dominant pixels out can uncover fainter ones that they hid. Each round costs a pass.
const max_restarts = 4

pub data Directions {
  // An average pixel's total count, without the dominant pixels.
  mean_count: F64,

  // Each channel's standard deviation in an average pixel, which is the unit of the axes.
  noise: Vector,

  // 16 vectors at right angles, most important first. Each has a length of 1, or is zero.
  axes: List<Vector>,

  // How many of the axes are the layers'. Those come first even if others are stronger.
  fixed: Size,
}

// Returns the vectors whose dot products with raw counts are a pixel's place along the axes.
pub fn Directions.probes(self) -> List<Vector> {
  @axes.map(axis => List.filled_by(axis.size, channel => axis[channel] / @noise[channel]))
}

pub fn find<E>(
  edit scan: Scan,
  read: fn(Size, edit [u16]) fails E,
  totals: [Int],
  known: [Layer],
) -> Directions {
  claim scan.follows(old scan)

  var bulk = copy totals, directions = first_guess(scan.shape, totals, known)
  var product = multiply(edit scan, read, totals, bulk, directions)

  // Dominant pixels skew the mean and the noise too, so a pass that finds some starts again.
  for _ in 0..max_restarts {
    if product.bulk == bulk { break }

    bulk = product.bulk
    directions = first_guess(scan.shape, bulk, known)
    product = multiply(edit scan, read, totals, bulk, directions)
  }

  mean_axis = directions.axes[0]
  mean_strength = math.dot(mean_axis, product.images[0])
  directions.axes = directions.next_axes(product.images)
  for _ in 1..iterations {
    product = multiply(edit scan, read, totals, bulk, directions)
    directions.axes = directions.next_axes(product.images)
  }

  if directions.fixed == 0 and is_drowned_in_noise(scan.shape, mean_strength) {
    directions.axes.insert(0, mean_axis)
    directions.axes.truncate(max_spectra)
    vectors.orthonormalize(edit directions.axes)
  }

  directions
}

// The matrix times each axis, and each channel's total without the dominant pixels.
data Product { images: List<Vector>, bulk: List<Int> }

// Makes one pass. `bulk` is the totals without the dominant pixels that were found so far, and each
// pixel is judged against it.
fn multiply<E>(
  edit scan: Scan,
  read: fn(Size, edit [u16]) fails E,
  totals: [Int],
  bulk: [Int],
  directions: Directions,
) -> Product {
  claim scan.follows(old scan)

  channels = scan.shape.channels

  // In units of noise, an average pixel's squared length is its count, plus 1 for each channel.
  cap = Cap {
    squared_length: F32(max_pull * (directions.mean_count + F64(channels))),
    channel_weights: directions.noise.map(noise => F32(1.0 / (noise * noise))),
    count_shares: bulk.map(total => 1.0 / F32(max(total, 1))),
    dominant_share: if directions.fixed > 0 { dominant_share_after_layers } else { dominant_share },
  }

  probes = products.to_rows(directions.probes(), channels)
  var sums = List.filled(channels, [0.0; lanes]), rest = copy totals
  scan.pass(
    read,
    (_, counts) => multiply_tile(counts, probes, cap),
    (take tile) => {
      add_rows(edit sums, tile.rows)
      for channel, count in tile.dominant_totals { rest[channel] -= count }
    },
  )

  images = List.filled_by(max_spectra, lane => {
    List.filled_by(channels, channel => sums[channel][lane] / directions.noise[channel])
  })

  Product { images, bulk: rest }
}

// `mean_strength` is how much the matrix stretches the mean spectrum, and noise's eigenvalues reach
// about 2√(pixels × channels). Where they come close, the first axis may look like no spectrum at
// all. The scan's total count is no guide, since a count that's alone in its pixel adds nothing.
fn is_drowned_in_noise(shape: Shape, mean_strength: F64) -> Bool {
  mean_strength < 8.0 * (F64(shape.pixels()) * F64(shape.channels)).sqrt()
}

// Starts from the layers' axes, or else the mean, and adds random ones. The seed is fixed, so that
// a scan always packs to the same bytes.
fn first_guess(shape: Shape, totals: [Int], known: [Layer]) -> Directions {
  mean = totals.map(total => F64(total) / F64(shape.pixels()))
  noise = mean.map(count => (count + variance_floor).sqrt())
  var axes = layer_axes.for_layers(known, noise)
  fixed = axes.size
  if fixed == 0 {
    axes.push(List.filled_by(mean.size, channel => mean[channel] / noise[channel]))
  }

  var rng = random.new(1)
  while axes.size < max_spectra { axes.push(mean.map(_ => rng.float() - 0.5)) }
  vectors.orthonormalize(edit axes)
  Directions { mean_count: math.sum(mean), noise, axes, fixed }
}

data Cap {
  squared_length: F32,
  channel_weights: List<F32>,

  // What share of each channel's total one count is.
  count_shares: List<F32>,
  dominant_share: F32,
}

// Returns how much a pixel counts, which is 1 for all but the brightest and oddest, or none if it's
// dominant.
inline fn Cap.weight(self, spectrum: [F32]) -> F32? {
  squared_length = math.sum_of_pairs(spectrum, @channel_weights, (n, weight) => n * n * weight)
  if squared_length <= @squared_length { return 1.0 }

  // A count is only weighed by the others in its channel, so a stray one isn't dominant.
  held = math.sum_of_pairs(spectrum, @count_shares, (n, share) => n * (n - 1.0) * share)
  if held > @dominant_share * math.sum(spectrum) { none } else { @squared_length / squared_length }
}

// One tile's share of the matrix times the axes, before it's divided by the noise, and the counts
// that its dominant pixels have in each channel.
data TileProduct { rows: List<Row>, dominant_totals: List<u32> }

simd fn multiply_tile(counts: [u16], probes: [Row], cap: Cap) -> TileProduct {
  channels = probes.size
  var rows = List.filled(channels, [F32(0); lanes]), diagonal = List.filled(channels, F32(0))
  var group = Group.new(channels), dominant_totals = List.filled(channels, u32(0))
  for spectra in counts.chunks(group_pixels * channels) {
    group.load(spectra)
    var scores = group.scores(probes)
    for pixel in 0..group_pixels {
      spectrum = group.spectrum(pixel)
      capped = cap.weight(spectrum)
      if capped is none {
        for channel, count in spectra[pixel * channels..][..channels] {
          dominant_totals[channel] += count
        }
      }

      weight = capped else 0.0
      for k in 0..lanes { scores[pixel][k] *= weight }
      for channel in 0..channels { diagonal[channel] += weight * spectrum[channel] }
    }

    group.add_to(edit rows, scores)
  }

  for channel in 0..channels {
    for k in 0..lanes { rows[channel][k] -= diagonal[channel] * probes[channel][k] }
  }

  TileProduct { rows, dominant_totals }
}

simd fn add_rows(edit sums: [[F64; lanes]], rows: [Row]) {
  require sums.size == rows.size

  for channel, row in rows {
    for k in 0..lanes { sums[channel][k] += F64(row[k]) }
  }
}

// Takes the axes' images as the next axes, after mixing them so that each holds one eigenvector
// (the Rayleigh-Ritz step). Without that, two of similar strength would take many passes to part.
fn Directions.next_axes(self, all_images: [Vector]) -> List<Vector> {
  (axes, images) = (@axes[@fixed..], all_images[@fixed..])
  overlaps = List.filled_by(axes.size, i => {
    List.filled_by(
      axes.size,
      j => (math.dot(axes[i], images[j]) + math.dot(axes[j], images[i])) / 2.0,
    )
  })

  var next = @axes[..@fixed] + vectors.eigenvectors(overlaps).map(shares => {
    var mixed = List.filled(images[0].size, 0.0)
    for i, image in images { vectors.add_multiple(edit mixed, shares[i], image) }
    mixed
  })

  vectors.orthonormalize(edit next)
  next
}
