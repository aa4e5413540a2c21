// Sorts every pixel of a scan into the kinds that a sample of it has, in up to three passes.
//
// A pixel is left over if it fails the noise test against its likeliest kind. Those pixels are
// sampled in turn, for kinds that were too rare to show in the first sample.
//
// Materials that shade into each other make many small kinds, which are only the steps of a
// gradient. Power iteration finds its axis far more exactly, so such a scan keeps no small kind.

import random
import ./axes
import ./kinds { Guess, Kind }
import ./noise { NoiseTest }
import ./passes { Scan }
import ./raw { total_count }
import ./sample as samples { Sample, max_kinds }

const max_passes = 3

// To bound the memory, a tile offers the next sample at most this many pixels.
const max_offered = 64

// A pixel with no more than this share of a guess's counts would fail against a better one too.
const negligible_share = F32(1) / 32.0

// A gradient has at least this many mixtures, and a small kind at most this share of the part.
const min_gradient_steps = 3
const small_one_in = 20

pub data Census {
  // The commonest is first.
  kinds: List<Kind> = [],

  // How many pixels have no kind and could be particles. Beyond two, some aren't counted.
  specks: Int = 0,
}

pub fn run<E>(edit scan: Scan, read: fn(Size, edit [u16]) fails E, take sample: Sample) -> Census {
  claim scan.follows(old scan)

  channels = scan.shape.channels
  var left_over = sample, census = Census {}, is_in_doubt = false, has_gradient = false
  for pass in 0..max_passes {
    var seen = copy census.kinds[..]
    seen.append(replace(edit left_over, Sample.new(scan.shape)).kinds())
    var likely = kinds.merged(seen)
    likely.truncate(max_kinds)

    mixtures = axes.count_mixtures(likely.filter(kind => not kind.is_nearly_empty()))
    has_gradient = has_gradient or mixtures >= min_gradient_steps
    if has_gradient { _ = drop_small(edit likely, likely.sum(kind => kind.pixels)) }

    is_any_new = likely.any(kind => not census.kinds.any(known => kind.passes_for(known)))
    if likely.is_empty() or not (is_any_new or (pass == 1 and is_in_doubt)) { break }

    guesses = likely.map(Guess.of)
    census = Census { kinds: guesses.map(_ => Kind.empty(channels)) }
    scan.pass(
      read,
      (_, counts) => sort_tile(counts, channels, guesses),
      (take tile) => {
        for i, kind in tile.kinds { census.kinds[i].add(kind) }
        census.specks += tile.specks
        is_in_doubt = is_in_doubt or tile.is_in_doubt
        left_over.add(tile.left_over)
      },
    )

    census.kinds = kinds.merged(census.kinds)
  }

  if has_gradient {
    census.specks += drop_small(edit census.kinds, scan.shape.pixels())
  }

  census
}

// Drops the kinds that are small among this many pixels, and returns how many pixels they had.
fn drop_small(edit found: List<Kind>, pixels: Int) -> Int {
  part = pixels - found.sum(kind => if kind.is_nearly_empty() { kind.pixels } else { 0 })
  before = found.sum(kind => kind.pixels)
  found.retain(kind => kind.is_nearly_empty() or kind.pixels > part / small_one_in)
  before - found.sum(kind => kind.pixels)
}

data SortedTile {
  // The pixels that pass, by the position of their guess, and the counts of some that don't.
  kinds: Map<Int, Kind> = Map(),
  left_over: List<u16> = [],
  specks: Int = 0,

  // Whether a guess's own noise may have failed a bright pixel. The next guess will have far less.
  is_in_doubt: Bool = false,
}

fn sort_tile(counts: [u16], channels: Size, guesses: [Guess]) -> SortedTile {
  var noise_test = NoiseTest.new(channels), tile = SortedTile {}, failing = List<Int>()
  spectra = counts.chunks(channels).list()
  for place, spectrum in spectra {
    i = kinds.likeliest(guesses, spectrum)
    if guesses[i].explains(spectrum, edit noise_test) {
      tile.kinds.get_or_insert_by(i, () => Kind.empty(channels)).add_pixel(spectrum)
      continue
    }

    failing.push(place)
    if tile.specks < 2 and guesses[i].misfit(spectrum) > kinds.clear_misfit { tile.specks += 1 }
    if F32(total_count(spectrum)) > negligible_share * guesses[i].total { tile.is_in_doubt = true }
  }

  var rng = random.new(1)
  for place in rng.sample(failing, min(failing.size, max_offered)) {
    tile.left_over.extend(spectra[place])
  }

  tile
}
