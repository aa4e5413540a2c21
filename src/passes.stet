// Reads a scan from start to end as often as needed, holding only a batch of tiles at a time.

part proofs/passes

import parallel
import ./raw { Raw, channel_total }
import ./shape { Shape, tile_pixels }

const max_batch_tiles = 16
const max_batch_counts = 8 << 20

// A pass didn't read the same counts as the first one did.
pub data ScanChanged {}

pub ScanChanged is Shown {
  fn text(self) -> Text { "the scan changed while it was being packed" }
}

pub type Scan {
  pub readonly shape: Shape,

  // How many tiles the current pass has read.
  pub readonly tiles_done: Size = 0,

  batch: List<List<u16>>,
  hash_so_far: u64 = 0,
  fingerprint: u64? = none,

  // The counts that the scan is supposed to have. Every claim is proved for any value of this, and
  // it can't affect a run, so the claims apply to whatever `read` really gives.
  counts: ProofOnly<List<u16>>,

  // Whether each call of `read` so far has given the part of `counts` that it was asked for.
  pub readonly is_steady: ProofOnly<Bool>,
}
  // However many pixels there are, a batch is at most 16 MiB, or one tile if that's larger.
  claim 1 <= @batch.size <= max_batch_tiles
  claim @batch.size == 1 or @batch.size * tile_pixels * @shape.channels <= 8 << 20
  claim every counts in @batch { counts.size <= tile_pixels * @shape.channels }
  claim @tiles_done <= @shape.tiles()
  claim if @is_steady { @counts.size == @shape.pixels() * @shape.channels }
  claim every pub method { @follows(old self) }

pub spec fn Scan.raw(self) -> Raw { Raw { shape: @shape, counts: @counts } }

// Whether this is the same scan, later on.
pub spec fn Scan.follows(self, earlier: Scan) -> Bool {
  identical(@shape, earlier.shape)
    and @counts == earlier.counts
    and (earlier.is_steady or not @is_steady)
}

pub fn Scan.new(shape: Shape) -> Scan { Scan.supposing(shape, proof_only([])) }

// The same, for a proof that knows what `read` will give. The counts are never stored.
pub fn Scan.supposing(shape: Shape, take counts: ProofOnly<List<u16>>) -> Scan {
  claim identical(result.raw(), Raw { shape, counts })
  claim result.is_steady == result.raw().is_whole()

  tiles = (max_batch_counts / (tile_pixels * shape.channels)).clamp(1, max_batch_tiles)
  is_steady: ProofOnly<Bool> = proof_only(Raw { shape, counts }.is_whole())
  Scan { shape, batch: List.filled(tiles, List<u16>()), counts, is_steady }
}

// Runs `work` on each tile's first pixel number and counts, and gives the results to `gather` in
// order. A pass that has claims about its outcome spells this loop out, to give it an invariant.
pub fn Scan.pass<R: Owned, E>(
  edit self,
  read: fn(Size, edit [u16]) fails E,
  work: pure fn(Size, [u16]) -> R,
  gather: fn(take R) fails E,
) fails E | ScanChanged {
  @rewind()
  while @has_more() {
    for outcome in take @next_batch(read, work) { gather(outcome) }
  }
}

pub fn Scan.rewind(edit self) {
  claim @tiles_done == 0

  (@tiles_done, @hash_so_far) = (0, 0)
}

pub fn Scan.has_more(self) -> Bool { @tiles_done < @shape.tiles() }

// Reads the next few tiles, and runs `work` on each one's first pixel number and counts, on all
// cores. The results are in order, so they don't depend on how many cores there are. The last batch
// fails if this pass didn't read what the first one did.
pub inline fn Scan.next_batch<R: Owned, E>(
  edit self,
  read: fn(Size, edit [u16]) fails E,
  work: pure fn(Size, [u16]) -> R,
) -> List<R> fails E | ScanChanged {
  tiles = @read_batch(read)
  @finish_batch(parallel.filled_by(tiles, slot => {
    (hash(@batch[slot]), work((@tiles_done + slot) * tile_pixels, @batch[slot]))
  }))
}

// Returns how many tiles it read.
fn Scan.read_batch<E>(edit self, read: fn(Size, edit [u16]) fails E) -> Size fails E {
  require @has_more()
  claim @follows(old self) and @tiles_done == old @tiles_done
  claim if succeeds {
    0 < result <= @batch.size and @tiles_done + result <= @shape.tiles()
  }

  claim if succeeds and @is_steady {
    every slot in 0..result { @batch[slot] == @raw().tile(@tiles_done + slot) }
  }

  tiles = min(@batch.size, @shape.tiles() - @tiles_done)
  for slot in 0..tiles { @read_tile(read, @tiles_done + slot, slot) }

  tiles
}

fn Scan.read_tile<E>(edit self, read: fn(Size, edit [u16]) fails E, tile: Size, slot: Size)
    fails E {
  require tile < @shape.tiles(), slot < @batch.size
  claim @follows(old self) and @batch.size == (old @batch).size and @tiles_done == old @tiles_done
  claim every i in 0..@batch.size { i == slot or @batch[i] == (old @batch)[i] }
  claim if succeeds {
    @is_steady == (old @is_steady and @batch[slot] == @raw().tile(tile))
  }

  (first_pixel, pixels) = (tile * tile_pixels, @shape.pixels_in(tile))
  @batch[slot].truncate(pixels * @shape.channels)
  @batch[slot].grow_to(pixels * @shape.channels, 0)
  read(first_pixel, edit @batch[slot])
  @is_steady = proof_only(@is_steady and @batch[slot] == @raw().run(first_pixel, pixels))
}

// Takes each tile's hash and outcome, and returns the outcomes.
fn Scan.finish_batch<R: Owned>(edit self, take results: List<(u64, R)>) -> List<R>
    fails ScanChanged {
  require @tiles_done + results.size <= @shape.tiles()
  claim @follows(old self) and @is_steady == old @is_steady
  claim if succeeds {
    @tiles_done == old @tiles_done + results.size and result.size == results.size
  }

  claim if succeeds {
    every slot, outcome in result { identical(outcome, results[slot].1) }
  }

  var outcomes = List<R>()
  for slot, (tile_hash, outcome) in take results {
    invariant outcomes.size == slot

    @hash_so_far = stir(@hash_so_far, tile_hash)
    outcomes.push(outcome)
  }

  @tiles_done += outcomes.size
  if not @has_more() {
    if @fingerprint is some(expected) and expected != @hash_so_far { fail ScanChanged {} }
    @fingerprint = @hash_so_far
  }

  outcomes
}

// Each step can be undone, so a change to any one count changes the hash.
simd fn hash(counts: [u16]) -> u64 {
  var lanes = [u32(0); 64], at: Size = 0
  while at + 64 <= counts.size {
    for k in 0..64 {
      mixed = (lanes[k] ^ u32(counts[at + k])) *% 0x9e37_79b1
      lanes[k] = mixed ^ (mixed >> 15)
    }

    at += 64
  }

  var whole = u64(0)
  for lane in lanes { whole = stir(whole, lane) }
  for count in counts[at..] { whole = stir(whole, count) }
  whole
}

fn stir(state: u64, value: u64) -> u64 {
  ((state ^ value) *% 0x9e37_79b9_7f4a_7c15).rotate_left(29)
}

// Returns each channel's total over the whole scan.
pub fn Scan.sum_spectrum<E>(edit self, read: fn(Size, edit [u16]) fails E) -> List<Int> {
  claim if succeeds and @is_steady { @raw().has_totals(result) }

  channels = @shape.channels
  var totals = List.filled(channels, 0)
  @rewind()
  while @has_more() {
    invariant if @is_steady { has_sums(@raw(), totals, @tiles_done) }

    spec first = @tiles_done
    for i, sums in @next_batch(read, (_, counts) => sum_tile(counts, channels)) {
      invariant if @is_steady { has_sums(@raw(), totals, first + i) }

      spec before = totals
      add_sums(edit totals, sums)
      proof if @is_steady { one_more_is_summed(@raw(), before, totals, sums, first + i) }
    }
  }

  totals
}

fn add_sums(edit totals: [Int], sums: [u32]) {
  require sums.size == totals.size
  claim every c in 0..totals.size { totals[c] == (old totals)[c] + sums[c] }

  for channel, sum in sums { totals[channel] += sum }
}

simd fn sum_tile(counts: [u16], channels: Size) -> List<u32> {
  require channels > 0, counts.size % channels == 0, counts.size <= tile_pixels * channels
  claim result.size == channels
  claim every c in 0..channels {
    result[c] == channel_total(counts, channels, c, counts.size / channels)
  }

  var sums = List.filled(channels, u32(0))
  for pixel in 0..counts.size / channels {
    invariant every c in 0..channels { sums[c] == channel_total(counts, channels, c, pixel) }

    add_counts(edit sums, counts[pixel * channels..][..channels])
  }

  sums
}

inline fn add_counts(edit sums: [u32], spectrum: [u16]) {
  require sums.size == spectrum.size
  proved require every sum in sums { sum <= 255 * 65_535 }
  claim every c in 0..sums.size { sums[c] == (old sums)[c] + spectrum[c] }

  for channel, count in spectrum { sums[channel] = sums[channel] +% u32(count) }
}
