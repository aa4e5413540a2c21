// Chooses which basis spectra to keep, by the size of the complete file.
//
// Adding them one at a time until one doesn't help would stop too soon: it can take several before
// any pixel passes the noise test. So one pass estimates how many are worth having. Further passes
// measure the file exactly, with and without each of those, and drop any that doesn't pay its way.

import ./fitting { Fitter }
import ./format
import ./mixture { Model }
import ./passes { Scan }

// The estimate fits a sample of a large scan's pixels. A material has to fill about one pixel in a
// thousand to pay for a basis spectrum, so a sample of this size has enough of any that might.
const sample_pixels = 16_384
const sparsest_sample = 16

// Some of a model's basis spectra, by position, and the size of the file that keeps them. For a
// rival that was given up on, that's only the part that was measured.
data Choice { kept: List<Int>, file_size: Int }

// Returns the model with as many of its first spectra as seem to give the smallest file, and a size
// that the file is unlikely to exceed.
pub fn shortlist<E>(
  edit scan: Scan,
  read: fn(Size, edit [u16]) fails E,
  totals: [Int],
  model: Model,
) -> (Model, Int) {
  one_in = (scan.shape.pixels() / sample_pixels).clamp(1, sparsest_sample)
  sets = List.filled_by(model.basis.size, i => first(i + 1))
  var sizes = frame_sizes(scan, totals, model, sets)
  scan.pass(
    read,
    (start, counts) => estimate_tile(start, counts, model, sets, one_in),
    (take part) => { add_sizes(edit sizes, part) },
  )

  best = sizes.find_min_by(size => size) else panic("a model has basis spectra")
  (model.keeping(sets[best]), sizes[best] + sizes[best] / 4)
}

// Drops the model's spectra until the file needs each one that's left, and returns the file's size.
// `likely_limit` only saves time. If the file exceeds it, that can cost one more pass.
pub fn prune<E>(
  edit scan: Scan,
  read: fn(Size, edit [u16]) fails E,
  totals: [Int],
  edit model: Model,
  likely_limit: Int,
) -> Int {
  var limit = likely_limit
  loop {
    measured = measure(edit scan, read, totals, model, with_rivals(first(model.basis.size)), limit)
    better = better_rival(measured[0], measured[1..]) else return measured[0].file_size

    // A rival that's over the limit may only look smaller, so the next pass measures more of it.
    if better.file_size <= limit { model = model.keeping(better.kept) }
    limit = measured[0].file_size
  }
}

// Returns the smallest rival, unless the current file is smaller than them all. A tie goes to the
// rival, which has fewer basis spectra.
fn better_rival(current: Choice, rivals: [Choice]) -> Choice? {
  claim (result is none) == every rival in rivals { current.file_size < rival.file_size }
  claim if result is some(better) { better.file_size <= current.file_size and rivals.has(better) }

  smallest = try rivals.min_by(rival => rival.file_size)
  if smallest.file_size <= current.file_size { smallest } else { none }
}

fn first(count: Size) -> List<Int> { List.filled_by(count, i => i) }

// Returns the set itself, each set that lacks one spectrum other than the first, and the first
// alone.
fn with_rivals(kept: [Int]) -> List<List<Int>> {
  var sets: List<List<Int>> = [copy kept]
  for dropped in kept[1..] { sets.push(kept.filter(i => i != dropped)) }
  if kept.size > 2 { sets.push(first(1)) }
  sets
}

fn frame_sizes(scan: Scan, totals: [Int], model: Model, sets: [List<Int>]) -> List<Int> {
  sets.map(kept => format.frame_size(scan.shape, totals, kept.map(i => model.basis[i])))
}

// Estimates a tile's size with the first spectrum, the first two, and so on. It saves time by
// assuming that a pixel which passes would also pass with more of them.
fn estimate_tile(
  start: Size,
  counts: [u16],
  model: Model,
  sets: [List<Int>],
  one_in: Int,
) -> List<Int> {
  weights = model.rough_weights(counts)
  var sizes = List<Int>(), weight_bytes = 0
  for lane in 0..sets.size {
    weight_bytes += format.weights_size(weights, lane)
    sizes.push(weight_bytes)
  }

  spectra = counts.chunks(model.channels()).list()
  var failing = first(weights.size).filter(place => is_sampled(start + place, one_in))
  for i, kept in sets {
    if failing.is_empty() { break }

    narrowed = model.keeping(kept)
    var fitter = Fitter.new(narrowed)
    failing.retain(place => fitter.fit(spectra[place], weights[place]) is none)
    sizes[i] += failing.sum(place => format.exception_size(spectra[place])) * one_in
  }

  sizes
}

// Steps of the golden ratio never repeat, so the sample can't line up with a column and miss a
// layer.
fn is_sampled(pixel: Int, one_in: Int) -> Bool {
  Int(u32.wrap(pixel) *% 0x9e37_79b9) * one_in < 1 << 32
}

// Finds the exact size of the file for each set of basis spectra, in one pass. Each takes as long
// as writing that file would, so any but the first is given up on once it's over the limit.
fn measure<E>(
  edit scan: Scan,
  read: fn(Size, edit [u16]) fails E,
  totals: [Int],
  model: Model,
  sets: [List<Int>],
  limit: Int,
) -> List<Choice> {
  var sizes = frame_sizes(scan, totals, model, sets)
  scan.rewind()
  while scan.has_more() {
    parts = scan.next_batch(read, (_, counts) => List.filled_by(sets.size, i => {
      if i > 0 and sizes[i] > limit { 0 } else { measure_tile(counts, model.keeping(sets[i])) }
    }))

    for part in parts { add_sizes(edit sizes, part) }
  }

  List.filled_by(sets.size, i => Choice { kept: sets[i], file_size: sizes[i] })
}

fn measure_tile(counts: [u16], model: Model) -> Size {
  format.tile_size(counts, fitting.fit_tile(counts, model), model.basis.size)
}

fn add_sizes(edit totals: [Int], part: [Int]) {
  for i, size in part { totals[i] += size }
}
