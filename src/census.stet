// Sorts every pixel of a scan into the kinds that a sample of it has, in up to three passes.
//
// A pixel is left over if it fails the noise test against its likeliest kind. Those pixels are
// sampled in turn, for kinds that were too rare to show in the first sample.
//
// Materials that shade into each other make many small kinds, which are only the steps of a
// gradient. Power iteration finds its axis far more exactly, so such a scan keeps no small kind.

import random
import ./axes
import ./kinds { Guess, Kind }
import ./noise { NoiseTest }
import ./passes { Scan }
import ./raw { total_count }
import ./sample as samples { Sample, max_kinds }
import ./shape { Shape }

const max_passes = 3

// To bound the memory, a tile offers the next sample at most this many pixels.
const max_offered = 64

// A pixel with no more than this share of a guess's counts would fail against a better one too.
const negligible_share = F32(1) / 32.0

// A gradient has at least this many mixtures, and a small kind at most this share of the part.
const min_gradient_steps = 3
const small_one_in = 20

pub data Census {
  // The commonest is first.
  kinds: List<Kind>,
  outliers: Outliers,
}

// The pixels that have no kind and could be particles. They're those that stand clear of their
// likeliest kind, and all those of a gradient's steps. Only whether there's more than one matters.
pub type Outliers = zero | one | several

pub fn run<E>(edit scan: Scan, read: fn(Size, edit [u16]) fails E, take sample: Sample) -> Census {
  claim scan.follows(old scan)

  var tally = Tally { shape: scan.shape, left_over: sample }
  while tally.passes < max_passes {
    likely = tally.take_likely_kinds()
    if not tally.is_worth_a_pass(likely) { break }

    guesses = likely.map(Guess.of)
    channels = scan.shape.channels
    tally.start_pass(guesses.size)
    scan.pass(
      read,
      (_, counts) => sort_tile(counts, channels, guesses),
      (take tile) => tally.add(tile),
    )

    tally.kinds = kinds.merged(tally.kinds)
  }

  tally.finish()
}

// How the latest pass sorted the scan. Before the first one, every pixel is left over.
type Tally {
  shape: Shape,
  passes: Int = 0,
  kinds: List<Kind> = [],
  left_over: Sample,

  // These gather the tiles' fields of the same names.
  clear_pixels: Int = 0,
  is_in_doubt: Bool = false,

  // This stays true once it's set, since the steps that showed it are then dropped.
  has_gradient: Bool = false,
}

// Returns the kinds so far, with any that the left-over pixels have, and empties their sample.
fn Tally.take_likely_kinds(edit self) -> List<Kind> {
  new_kinds = replace(edit @left_over, Sample.new(@shape)).kinds()
  var likely = kinds.merged(@kinds + new_kinds)
  likely.truncate(max_kinds)

  mixtures = axes.count_mixtures(likely.filter(kind => not kind.is_nearly_empty()))
  if mixtures >= min_gradient_steps { @has_gradient = true }
  if @has_gradient { _ = drop_small(edit likely, likely.sum(kind => kind.pixels)) }
  likely
}

// Whether sorting the scan into these kinds could give another answer than the latest pass did.
fn Tally.is_worth_a_pass(self, likely: [Kind]) -> Bool {
  if likely.is_empty() { return false }
  if likely.any(kind => not @kinds.any(known => kind.passes_for(known))) { return true }

  // The first pass's guesses came from a sample, so those from the whole scan have far less noise,
  // and can settle a doubt. Later passes had such guesses already.
  @passes == 1 and @is_in_doubt
}

fn Tally.start_pass(edit self, kind_count: Size) {
  @passes += 1
  @kinds = List.filled(kind_count, Kind.empty(@shape.channels))
  (@clear_pixels, @is_in_doubt) = (0, false)
}

fn Tally.add(edit self, tile: SortedTile) {
  for i, kind in tile.kinds { @kinds[i].add(kind) }
  @left_over.add(tile.left_over)
  @clear_pixels += tile.clear_pixels
  @is_in_doubt = @is_in_doubt or tile.is_in_doubt
}

fn Tally.finish(take self) -> Census {
  var found = take @kinds
  step_pixels = if @has_gradient { drop_small(edit found, @shape.pixels()) } else { 0 }
  outliers: Outliers = match @clear_pixels + step_pixels {
    0 => :zero
    1 => :one
    else => :several
  }

  Census { kinds: found, outliers }
}

// Drops the kinds that are small among this many pixels, and returns how many pixels they had.
fn drop_small(edit found: List<Kind>, pixels: Int) -> Int {
  part = pixels - found.sum(kind => if kind.is_nearly_empty() { kind.pixels } else { 0 })
  before = found.sum(kind => kind.pixels)
  found.retain(kind => kind.is_nearly_empty() or kind.pixels > part / small_one_in)
  before - found.sum(kind => kind.pixels)
}

data SortedTile {
  // The pixels that pass, by the position of their guess, and the counts of some that don't.
  kinds: Map<Int, Kind> = Map(),
  left_over: List<u16> = [],

  // How many of the failing pixels stand clear of their guess. That's slow to find out, so the
  // count stops at two.
  clear_pixels: Int = 0,

  // Whether a guess's own noise may have failed a bright pixel.
  is_in_doubt: Bool = false,
}

fn sort_tile(counts: [u16], channels: Size, guesses: [Guess]) -> SortedTile {
  var noise_test = NoiseTest.new(channels), tile = SortedTile {}, failing = List<Int>()
  spectra = counts.chunks(channels).list()
  for place, spectrum in spectra {
    i = kinds.likeliest(guesses, spectrum)
    if guesses[i].explains(spectrum, edit noise_test) {
      tile.kinds.get_or_insert_by(i, () => Kind.empty(channels)).add_pixel(spectrum)
      continue
    }

    failing.push(place)
    if tile.clear_pixels < 2 and guesses[i].misfit(spectrum) > kinds.clear_misfit {
      tile.clear_pixels += 1
    }

    if F32(total_count(spectrum)) > negligible_share * guesses[i].total { tile.is_in_doubt = true }
  }

  var rng = random.new(1)
  for place in rng.sample(failing, min(failing.size, max_offered)) {
    tile.left_over.extend(spectra[place])
  }

  tile
}
