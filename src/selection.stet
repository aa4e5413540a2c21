// Chooses which basis spectra to keep, by the size of the complete file.
//
// Adding them one at a time until one doesn't help would stop too soon: it can take several before
// any pixel passes the noise test. So one pass estimates how many are worth having. Further passes
// measure the file exactly, with and without those, and drop any that don't pay their way.

part proofs/selection

import random
import ./fitting { Fitter }
import ./format
import ./mixture { Model }
import ./passes { Scan }
import ./raw { Raw }
import ./writing { file_size, measure_tile, size_up_to }

// The estimate fits a sample of a large scan's pixels. A material has to fill about one pixel in a
// thousand to pay for a basis spectrum, so a sample of this size has enough of any that might.
const sample_pixels = 16_384
const sparsest_sample = 16

// Some of a model's basis spectra, by position, and the size of the file that keeps them. For a
// rival that was given up on, that's only the part that was measured.
data Choice { chosen: List<Int>, file_size: Int }

// Returns the model with as many of its first spectra as seem to give the smallest file, and a size
// that the file is unlikely to exceed.
pub fn shortlist<E>(
  edit scan: Scan,
  read: fn(Size, edit [u16]) fails E,
  totals: [Int],
  model: Model,
) -> (Model, Int) {
  claim scan.follows(old scan)
  claim if succeeds { identical(result.0.bands, model.bands) }

  one_in = (scan.shape.pixels() / sample_pixels).clamp(1, sparsest_sample)
  sets = List.filled_by(model.basis.size, i => first(i + 1))
  var sizes = frame_sizes(scan, totals, model, sets)
  scan.pass(
    read,
    (start, counts) => estimate_tile(start, counts, model, sets, one_in),
    (take part) => { add_sizes(edit sizes, part) },
  )

  best = sizes.find_min_by(size => size) else panic("a model has basis spectra")
  (model.keeping(sets[best]), sizes[best] + sizes[best] / 4)
}

// The size of the file that keeps only some of a model's spectra.
spec fn size_keeping(scan: Raw, totals: [Int], model: Model, chosen: [Int]) -> Int {
  if model.keeping(chosen) returns rival { return file_size(scan, totals, rival) }
  0
}

// The size rule. The file is smaller than the one without any later spectrum, and than each one
// that stops short of the last.
pub spec fn each_spectrum_pays(scan: Raw, totals: [Int], model: Model) -> Bool {
  size = file_size(scan, totals, model)
  all = range_list(0, model.basis.size)
  (every dropped in 1..all.size {
    size < size_keeping(scan, totals, model, all.without(dropped))
  }) and every count in 1..all.size { size < size_keeping(scan, totals, model, all[..count]) }
}

// Drops the model's spectra until the file needs each one that's left, and returns the file's size.
// `likely_limit` only saves time. If the file exceeds it, that can cost one more pass.
pub fn prune<E>(
  edit scan: Scan,
  read: fn(Size, edit [u16]) fails E,
  totals: [Int],
  edit model: Model,
  likely_limit: Int,
) -> Int {
  claim scan.follows(old scan)
  claim if succeeds and scan.is_steady {
    result == file_size(scan.raw(), totals, model) and each_spectrum_pays(scan.raw(), totals, model)
  }

  claim identical(model.bands, (old model).bands)

  // Dropping spectra never makes the file larger.
  claim if succeeds and scan.is_steady { result <= file_size(scan.raw(), totals, old model) }

  var limit = likely_limit
  loop {
    invariant if scan.is_steady {
      file_size(scan.raw(), totals, model) <= file_size(scan.raw(), totals, old model)
    }

    (size, better) = judge(edit scan, read, totals, model, limit)
    rival = better else return size
    model = model.keeping(rival.chosen)
    limit = size
  }
}

// Returns the size of the model's file, and the smallest rival if that's no larger. The claims are
// about complete files, so the limit has no say in the answer.
fn judge<E>(
  edit scan: Scan,
  read: fn(Size, edit [u16]) fails E,
  totals: [Int],
  model: Model,
  likely_limit: Int,
) -> (Int, Choice?) {
  claim scan.follows(old scan)
  claim if succeeds and scan.is_steady {
    result.0 == file_size(scan.raw(), totals, model)
      and (result.1 is none) == each_spectrum_pays(scan.raw(), totals, model)
  }

  claim if succeeds and scan.is_steady and result.1 is some(better) {
    better.file_size <= result.0
      and is_best_rival(scan.raw(), totals, model, rivals_of(model.basis.size), better)
  }

  sets = rivals_of(model.basis.size)
  var limit = likely_limit
  loop {
    invariant scan.follows(old scan)

    (size, rivals) = measure(edit scan, read, totals, model, sets, limit)
    proof if scan.is_steady { rivals_decide(scan.raw(), totals, model, sets) }
    better = better_rival(size, rivals) else return (size, none)

    // A rival that's over the limit may only look smaller, so the next pass measures more of it.
    if better.file_size <= limit { return (size, better) }
    limit = size
  }
}

// Whether this is the smallest rival, with its whole size. Of several that tie, it's the first.
spec fn is_best_rival(
  scan: Raw,
  totals: [Int],
  model: Model,
  sets: [List<Int>],
  best: Choice,
) -> Bool {
  best.file_size == size_keeping(scan, totals, model, best.chosen)
    and (every chosen in sets { best.file_size <= size_keeping(scan, totals, model, chosen) })
    and any i in 0..sets.size {
      sets[i] == best.chosen
        and every j in 0..i { best.file_size < size_keeping(scan, totals, model, sets[j]) }
    }
}

// Returns the smallest rival, unless the current file is smaller than them all. A tie goes to the
// rival, which has fewer basis spectra.
fn better_rival(current_size: Int, rivals: [Choice]) -> Choice? {
  claim (result is none) == every rival in rivals { current_size < rival.file_size }
  claim if result is some(better) {
    better.file_size <= current_size
      and every rival in rivals { better.file_size <= rival.file_size }
  }

  claim if result is some(better) {
    any i in 0..rivals.size {
      rivals[i] == better and every j in 0..i { better.file_size < rivals[j].file_size }
    }
  }

  smallest = try rivals.min_by(rival => rival.file_size)
  if smallest.file_size <= current_size { smallest } else { none }
}

fn first(count: Size) -> List<Int> { List.filled_by(count, i => i) }

// Returns each set that lacks one spectrum other than the first, and then each that stops short by
// two or more. Rare materials share their spectra, so it can pay to drop them all and not just one.
fn rivals_of(count: Size) -> List<List<Int>> {
  claim result == rival_sets(count)

  var sets = List<List<Int>>()
  for dropped in 1..count {
    invariant every i in 0..sets.size { sets[i] == range_list(0, count).without(i + 1) }

    var chosen = first(count)
    chosen.remove(dropped)
    sets.push(chosen)
  }

  for chosen in 1..count - 1 { sets.push(first(chosen)) }
  sets
}

spec fn rival_sets(count: Int) -> List<List<Int>> {
  range_list(1, count).map(dropped => range_list(0, count).without(dropped))
    + range_list(1, count - 1).map(chosen => range_list(0, count)[..chosen])
}

fn frame_sizes(scan: Scan, totals: [Int], model: Model, sets: [List<Int>]) -> List<Int> {
  sets.map(
    chosen => format.frame_size(scan.shape, totals, model.keeping(chosen).basis, model.bands)
  )
}

// Estimates a tile's size with the first spectrum, the first two, and so on. It saves time by
// assuming that a pixel which passes would also pass with more of them.
fn estimate_tile(
  start: Size,
  counts: [u16],
  model: Model,
  sets: [List<Int>],
  one_in: Int,
) -> List<Int> {
  weights = model.rough_weights(counts)
  var sizes = List<Int>()
  var column_bytes: Int =
    format.kept_size(counts, model.channels(), weights.size, model.bands.pieces)
  for lane in 0..sets.size {
    column_bytes += format.weights_size(weights, lane)
    sizes.push(column_bytes)
  }

  spectra = counts.chunks(model.channels()).list()
  var failing = first(weights.size).filter(place => is_sampled(start + place, one_in))
  for i, chosen in sets {
    if failing.is_empty() { break }

    narrowed = model.keeping(chosen)
    var fitter = Fitter.new(narrowed)
    failing.retain(place => fitter.fit(spectra[place], weights[place]) is none)
    sizes[i] += failing.sum(place => format.exception_size(spectra[place])) * one_in
  }

  sizes
}

// Takes one pixel from each run of `one_in`, at a random place. Any regular step would line up with
// the columns at some widths, and miss a stripe. The seed is fixed, so the sample never changes.
fn is_sampled(pixel: Int, one_in: Int) -> Bool {
  var rng = random.stream(1, pixel / one_in)
  rng.below(one_in) == pixel % one_in
}

// Finds the exact size of the model's file and of each rival's, in one pass. Each takes as long as
// writing that file would, so a rival is given up on once it's over the limit.
fn measure<E>(
  edit scan: Scan,
  read: fn(Size, edit [u16]) fails E,
  totals: [Int],
  model: Model,
  sets: [List<Int>],
  limit: Int,
) -> (Int, List<Choice>) {
  claim scan.follows(old scan)
  claim if succeeds and scan.is_steady { result.0 == file_size(scan.raw(), totals, model) }
  claim if succeeds { result.1.size == sets.size }
  claim if succeeds and scan.is_steady {
    every i, rival in result.1 {
      rival.chosen == sets[i]
        and is_enough_of(rival.file_size, size_keeping(scan.raw(), totals, model, sets[i]), limit)
    }
  }

  var size: Int = format.frame_size(scan.shape, totals, model.basis, model.bands)
  var sizes = frame_sizes(scan, totals, model, sets)
  scan.rewind()
  while scan.has_more() {
    invariant if scan.is_steady {
      size == size_up_to(scan.raw(), totals, model, scan.tiles_done)
        and has_sizes(scan.raw(), totals, model, sets, limit, sizes, scan.tiles_done)
    }

    spec first_tile = scan.tiles_done
    is_over = sizes.map(so_far => so_far > limit)
    parts = scan.next_batch(read, (_, counts) => {
      (measure_tile(counts, model), measure_rivals(counts, model, sets, is_over))
    })

    for i, (own, rivals) in parts {
      invariant sizes.size == sets.size
        and every k in 0..sets.size { not is_over[k] or sizes[k] > limit }
      invariant if scan.is_steady {
        size == size_up_to(scan.raw(), totals, model, first_tile + i)
          and has_sizes(scan.raw(), totals, model, sets, limit, sizes, first_tile + i)
      }

      size += own
      add_sizes(edit sizes, rivals)
    }
  }

  (size, List.filled_by(sets.size, i => Choice { chosen: sets[i], file_size: sizes[i] }))
}

// Whether a measurement is the whole size, or a part of it that's already over the limit.
spec fn is_enough_of(measured: Int, whole: Int, limit: Int) -> Bool {
  measured == whole or limit < measured <= whole
}

fn measure_rivals(counts: [u16], model: Model, sets: [List<Int>], is_over: [Bool]) -> List<Int> {
  require is_over.size == sets.size
  claim result.size == sets.size
  claim every i, chosen in sets {
    result[i] == if is_over[i] { 0 } else { tile_keeping(counts, model, chosen) }
  }

  List.filled_by(sets.size, i => {
    if is_over[i] { 0 } else { measure_tile(counts, model.keeping(sets[i])) }
  })
}

fn add_sizes(edit totals: [Int], part: [Int]) {
  require part.size == totals.size
  claim every i in 0..totals.size { totals[i] == (old totals)[i] + part[i] }

  for i, size in part { totals[i] += size }
}
