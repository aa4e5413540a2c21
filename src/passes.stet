// Reads a scan from start to end as often as needed, holding only a batch of tiles at a time.

import parallel
import ./shape { Shape, tile_pixels }

const max_batch_tiles = 16
const max_batch_counts = 8 << 20

// A pass didn't read the same counts as the first one did.
pub data ScanChanged {}

pub ScanChanged is Shown {
  fn text(self) -> Text { "the scan changed while it was being packed" }
}

pub type Scan { pub readonly shape: Shape, batch: List<List<u16>>, fingerprint: u64? }

pub fn Scan.new(shape: Shape) -> Scan {
  // However many pixels there are, a batch is at most 16 MiB, or one tile if that's larger.
  claim result.batch.size <= max_batch_tiles
  claim result.batch.size == 1 or result.batch.size * tile_pixels * shape.channels <= 8 << 20

  tiles = (max_batch_counts / (tile_pixels * shape.channels)).clamp(1, max_batch_tiles)
  Scan { shape, batch: List.filled(tiles, List<u16>()), fingerprint: none }
}

// Runs `work` on each tile's first pixel number and counts, on all cores, and gives the results to
// `gather` in order. So the outcome doesn't depend on how many cores there are.
pub fn Scan.pass<R: Owned, E>(
  edit self,
  read: fn(Size, edit [u16]) fails E,
  work: pure fn(Size, [u16]) -> R,
  gather: fn(take R) fails E,
) fails E | ScanChanged {
  var nothing = ()
  @pass_with(
    read,
    edit nothing,
    (_, first, counts) => work(first, counts),
    (edit _, take outcome) => gather(outcome),
  )
}

// The same, with a state that `gather` changes. `work` sees it as the earlier batches left it.
pub fn Scan.pass_with<S, R: Owned, E>(
  edit self,
  read: fn(Size, edit [u16]) fails E,
  edit state: S,
  work: pure fn(S, Size, [u16]) -> R,
  gather: fn(edit S, take R) fails E,
) fails E | ScanChanged {
  var fingerprint = u64(0)
  for first in 0..@shape.tiles() by @batch.size {
    tiles = min(@batch.size, @shape.tiles() - first)
    for slot in 0..tiles {
      size = @shape.pixels_in(first + slot) * @shape.channels
      edit counts = @batch[slot]
      counts.truncate(size)
      counts.grow_to(size, 0)
      read((first + slot) * tile_pixels, edit counts)
    }

    results = parallel.filled_by(tiles, slot => {
      (hash(@batch[slot]), work(state, (first + slot) * tile_pixels, @batch[slot]))
    })

    for (tile_hash, outcome) in take results {
      fingerprint = stir(fingerprint, tile_hash)
      gather(edit state, outcome)
    }
  }

  if @fingerprint is some(first) and first != fingerprint { fail ScanChanged {} }
  @fingerprint = fingerprint
}

// Each step can be undone, so a change to any one count changes the hash.
simd fn hash(counts: [u16]) -> u64 {
  var lanes = [u32(0); 64], at: Size = 0
  while at + 64 <= counts.size {
    for k in 0..64 {
      mixed = (lanes[k] ^ u32(counts[at + k])) *% 0x9e37_79b1
      lanes[k] = mixed ^ (mixed >> 15)
    }

    at += 64
  }

  var whole = u64(0)
  for lane in lanes { whole = stir(whole, lane) }
  for count in counts[at..] { whole = stir(whole, count) }
  whole
}

fn stir(state: u64, value: u64) -> u64 {
  ((state ^ value) *% 0x9e37_79b9_7f4a_7c15).rotate_left(29)
}

// Returns each channel's total over the whole scan.
pub fn Scan.sum_spectrum<E>(edit self, read: fn(Size, edit [u16]) fails E) -> List<Int> {
  channels = @shape.channels
  var totals = List.filled(channels, 0)
  @pass(
    read,
    (_, counts) => sum_tile(counts, channels),
    (take sums) => {
      for channel, sum in sums { totals[channel] += sum }
    },
  )

  totals
}

simd fn sum_tile(counts: [u16], channels: Size) -> List<u32> {
  require channels > 0, counts.size % channels == 0, counts.size <= tile_pixels * channels
  claim result.size == channels
  claim every c in 0..channels {
    result[c] == channel_total(counts, channels, c, counts.size / channels)
  }

  var sums = List.filled(channels, u32(0))
  for pixel in 0..counts.size / channels {
    invariant every c in 0..channels { sums[c] == channel_total(counts, channels, c, pixel) }

    add_counts(edit sums, counts[pixel * channels..][..channels])
  }

  sums
}

inline fn add_counts(edit sums: [u32], spectrum: [u16]) {
  require sums.size == spectrum.size
  proved require every sum in sums { sum <= 255 * 65_535 }
  claim every c in 0..sums.size { sums[c] == (old sums)[c] + spectrum[c] }

  for channel, count in spectrum { sums[channel] = sums[channel] +% u32(count) }
}

// One channel's total over the first few pixels.
spec fn channel_total(counts: [u16], channels: Int, channel: Int, pixels: Int) -> Int {
  claim 0 <= result <= max(pixels, 0) * 65_535

  if pixels <= 0 { return 0 }
  last = counts.get((pixels - 1) * channels + channel) else 0
  channel_total(counts, channels, channel, pixels - 1) + last
}
