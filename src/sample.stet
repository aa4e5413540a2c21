// Finds the kinds of pixel in a sample that's small enough to hold in memory.
//
// A pixel and the few that are most like it give a spectrum, which gathers all that pass the noise
// test against it. That can sweep up dim pixels of any kind, so each group is then split for as
// long as its halves differ.

import math
import parallel
import random
import ./kinds { Guess, Kind }
import ./noise { NoiseTest }
import ./raw { total_count }
import ./shape { Shape }

const min_sample_pixels = 256
const max_sample_pixels = 1024
const max_sample_counts = 4 << 20

// Fewer pixels than this give too noisy a spectrum to test others against.
const min_kind_pixels = 6

// A pixel with no more counts than this passes the noise test against a blank spectrum.
const max_blank_count = 6

// These bound the time that's spent on a scan in which no two pixels are alike.
const max_seeds = 48
pub const max_kinds = 32

// A split starts from one in this many of a group's pixels, and sorts them all this many times.
const split_one_in = 8
const split_rounds = 4

// The random choices have a fixed seed, so that a scan always packs to the same bytes.
pub type Sample {
  channels: Size,
  room: Size,
  offered: Int = 0,
  spectra: List<List<u16>> = [],
  rng: random.Rng = random.new(1),
}

pub fn Sample.new(shape: Shape) -> Sample {
  room = (max_sample_counts / shape.channels).clamp(min_sample_pixels, max_sample_pixels)
  Sample { channels: shape.channels, room }
}

// Takes its share of these pixels. All that it has been offered are equally likely to be in it.
pub fn Sample.add(edit self, counts: [u16]) {
  for spectrum in counts.chunks(@channels) {
    @offered += 1
    if @spectra.size < @room {
      @spectra.push(spectrum)
      continue
    }

    place = @rng.below(@offered)
    if place < @room { @spectra[place].copy_from(spectrum) }
  }
}

// Returns the kinds that have at least a few pixels in the sample, with the commonest first.
pub fn Sample.kinds(self) -> List<Kind> {
  var rng = random.new(1), all = List.filled_by(@spectra.size, i => i)
  rng.shuffle(edit all)

  var found: List<Kind> = [@sum(all.filter(i => total_count(@spectra[i]) <= max_blank_count))]
  var groups = @gather(all.filter(i => total_count(@spectra[i]) > max_blank_count))
  while groups.pop() is some(group) {
    if group.size < min_kind_pixels { continue }

    if found.size + groups.size < max_kinds and @split(group) is some((one, other)) {
      groups += [one, other]
    } else {
      found.push(@sum(group))
    }
  }

  kinds.merged(found)
}

// Returns groups of these pixels that each pass the noise test against one spectrum.
fn Sample.gather(self, take pixels: List<Int>) -> List<List<Int>> {
  var rest = pixels, groups = List<List<Int>>()
  while rest.size >= min_kind_pixels and groups.size < max_seeds {
    seed = rest[0]
    var group = @most_like(seed, rest, min_kind_pixels)

    // The second guess is made from more pixels, so its own noise fails fewer.
    for _ in 0..2 {
      if not group.is_empty() { group = @explained_by(Guess.of(@sum(group)), rest) }
    }

    rest.retain(i => i != seed and not group.has(i))
    groups.push(group)
  }

  groups
}

// Returns two halves of a group that aren't alike, or none if it seems to be of one kind.
fn Sample.split(self, group: [Int]) -> (List<Int>, List<Int>)? {
  whole = Guess.of(@sum(group))
  misfits = parallel.map(group, i => whole.misfit(@spectra[i]))

  // The seed fits badly, but not worst of all, since that pixel may be the only one of its kind.
  seed = highest_first(group, misfits)[group.size / 32]
  var one = @most_like(seed, group, group.size.ceil_div(split_one_in))
  var other = group.filter(i => not one.has(i))
  for _ in 0..split_rounds {
    guesses = [Guess.of(@sum(one)), Guess.of(@sum(other))]
    one = group.filter(i => kinds.likeliest(guesses, @spectra[i]) == 0)
    other = group.filter(i => not one.has(i))
    if one.is_empty() or other.is_empty() { return none }
  }

  if @sum(one).is_like(@sum(other)) { none } else { (one, other) }
}

// Returns the few pixels whose counts lean furthest toward the seed's, from the whole group's.
fn Sample.most_like(self, seed: Int, group: [Int], count: Size) -> List<Int> {
  shares = shares_of(@sum(group).totals)
  own = shares_of(@sum([seed]).totals)
  leanings = List.filled_by(@channels, c => {
    if own[c] == 0.0 { 0.0 } else { (1.0 + own[c] / shares[c]).ln() }
  })

  usual = math.dot(shares, leanings)
  scores = group.map(i => lean(@spectra[i], leanings, usual))
  copy highest_first(group, scores)[..count]
}

fn shares_of(totals: [Int]) -> List<F32> {
  all = F32(totals.sum())
  totals.map(total => F32(total) / all)
}

// This is in proportion to the pixel's own noise, so that dim pixels don't lean furthest by chance.
simd fn lean(spectrum: [u16], leanings: [F32], usual: F32) -> F32 {
  math.sum_of_pairs(spectrum, leanings, (count, leaning) => F32(count) * (leaning - usual))
    / F32(total_count(spectrum)).sqrt()
}

fn highest_first(group: [Int], scores: [F32]) -> List<Int> {
  List.filled_by(group.size, at => at).sorted_by(at => -scores[at]).map(at => group[at])
}

fn Sample.explained_by(self, guess: Guess, group: [Int]) -> List<Int> {
  var noise_test = NoiseTest.new(@channels)
  group.filter(i => guess.explains(@spectra[i], edit noise_test))
}

fn Sample.sum(self, group: [Int]) -> Kind {
  var kind = Kind.empty(@channels)
  for i in group { kind.add_pixel(@spectra[i]) }
  kind
}
