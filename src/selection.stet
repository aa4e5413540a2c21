// Chooses which basis spectra to keep, by the size of the complete file.
//
// Adding them one at a time until one doesn't help would stop too soon: it can take several before
// any pixel passes the noise test. So one pass estimates how many are worth having. Further passes
// measure the file exactly, with and without each of those, and drop any that doesn't pay its way.

import ./format
import ./mixture { Model }
import ./noise { NoiseTest }
import ./passes { Scan }
import ./products { Row, lanes }

// Some of the model's basis spectra, by position, and the exact size of the file that keeps them.
pub data Choice { kept: List<Int>, file_size: Int }

pub fn choose<E>(
  edit scan: Scan,
  read: fn(Size, edit [u16]) fails E,
  totals: [Int],
  model: Model,
) -> Choice {
  var survey = Survey {}
  scan.pass(
    read,
    counts => survey_tile(counts, model),
    (take part) => {
      add_sizes(edit survey.weights, part.weights)
      add_sizes(edit survey.exceptions, part.exceptions)
    },
  )

  costs = Costs {
    fixed: format.fixed_size(scan.shape, totals),
    of_spectrum: List.filled_by(lanes, i => format.basis_size(model.basis[i]) + survey.weights[i]),
  }

  estimates = List.filled_by(lanes, i => costs.with_exceptions(first(i + 1), survey.exceptions[i]))
  var choice = estimates.min_by(each => each.file_size) else panic("there are 16 estimates")

  // The estimate for one basis spectrum is exact, and that one is never dropped.
  while choice.kept.size > 1 {
    decreases choice.kept.size

    measured = measure(edit scan, read, model, costs, [choice.kept] + smaller_sets(choice.kept))
    choice = better_rival(measured[0], measured[1..]) else return measured[0]
  }

  choice
}

// Returns the smallest rival, unless the current file is smaller than them all. A tie goes to the
// rival, which has fewer basis spectra.
fn better_rival(current: Choice, rivals: [Choice]) -> Choice? {
  claim (result is none) == every rival in rivals { current.file_size < rival.file_size }
  claim if result is some(better) { better.file_size <= current.file_size and rivals.has(better) }

  smallest = try rivals.min_by(rival => rival.file_size)
  if smallest.file_size <= current.file_size { smallest } else { none }
}

fn first(count: Size) -> List<Int> { List.filled_by(count, i => i) }

// Returns each set that lacks one spectrum other than the first, and the first spectrum alone.
fn smaller_sets(kept: [Int]) -> List<List<Int>> {
  var sets = kept[1..].map(dropped => kept.filter(i => i != dropped))
  sets.push_unique(first(1))
  sets
}

// The bytes that a file takes for everything but its exceptions. A basis spectrum's cost includes
// every pixel's weight for it.
data Costs { fixed: Int, of_spectrum: List<Int> }

fn Costs.with_exceptions(self, take kept: List<Int>, exception_bytes: Int) -> Choice {
  file_size = @fixed + kept.sum(i => @of_spectrum[i]) + exception_bytes
  Choice { kept, file_size }
}

// At position i, the bytes of the weights for spectrum i, and of the exceptions if the spectra up
// to i are kept. The latter assumes that a pixel which passes would also pass with more of them.
data Survey { weights: [Int; lanes] = [0; lanes], exceptions: [Int; lanes] = [0; lanes] }

fn survey_tile(counts: [u16], model: Model) -> Survey {
  channels = model.channels()
  weights = model.weights(counts)
  var survey = Survey {}, noise = NoiseTest.new(channels)
  for lane in 0..lanes { survey.weights[lane] = format.weights_size(weights, lane) }

  for place, row in weights {
    spectrum = counts[place * channels..][..channels]
    noise.set_counts(spectrum)
    size = format.exception_size(spectrum)
    for i in 0..lanes {
      if noise.passes((edit estimate) => mixture.mix(model.basis[..=i], row, edit estimate)) {
        break
      }

      survey.exceptions[i] += size
    }
  }

  survey
}

// Finds the exact size of the file for each set of basis spectra, in one pass.
fn measure<E>(
  edit scan: Scan,
  read: fn(Size, edit [u16]) fails E,
  model: Model,
  costs: Costs,
  sets: [List<Int>],
) -> List<Choice> {
  var exception_bytes = List.filled(sets.size, 0)
  scan.pass(
    read,
    counts => measure_tile(counts, model, sets),
    (take part) => { add_sizes(edit exception_bytes, part) },
  )

  List.filled_by(sets.size, i => costs.with_exceptions(sets[i], exception_bytes[i]))
}

fn measure_tile(counts: [u16], model: Model, sets: [List<Int>]) -> List<Int> {
  channels = model.channels()
  var exception_bytes = List.filled(sets.size, 0), noise = NoiseTest.new(channels)
  for place, row in model.weights(counts) {
    spectrum = counts[place * channels..][..channels]
    noise.set_counts(spectrum)
    size = format.exception_size(spectrum)
    for i, kept in sets {
      weights = only(row, kept)
      if not noise.passes((edit estimate) => mixture.mix(model.basis, weights, edit estimate)) {
        exception_bytes[i] += size
      }
    }
  }

  exception_bytes
}

fn only(weights: Row, kept: [Int]) -> Row {
  var chosen = [F32(0); lanes]
  for i in kept { chosen[i] = weights[i] }
  chosen
}

fn add_sizes(edit totals: [Int], part: [Int]) {
  for i, size in part { totals[i] += size }
}
