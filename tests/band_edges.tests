// Which channels a band has, even where floats can't hold their centers exactly.

import codec
import random
import ../specmap { EmptyBand, KeptBand, Packed, Shape }
import ./plain
import ./helpers/cubes { Cube }

// Its edges are the centers of channels 258 and 263.
const chlorine = KeptBand { name: "Cl", low_ev: 2605.8, high_ev: 2656.3 }

fn counts_on_edges() -> Cube {
  Cube.of(Shape { width: 8, height: 8, channels: 1024, ev_per_channel: 10.1 }, (pixel, channel) => {
    match (pixel, channel) {
      (0, 258) => 5
      (1, 263) => 3
      else => 0
    }
  })
}

test "a band has the channels that are centered in it, and is refused if there are none" {
  shape = Shape { width: 1, height: 1, channels: 4, first_ev: 100.0, ev_per_channel: 20.0 }
  scan = Cube { shape, counts: [1000, 2000, 4000, 8000] }.packed()

  expect scan.band_map(120.0, 160.0).counts == scan.channel_map(1, 3).counts
  expect scan.band_map(121.0, 161.0).counts == scan.channel_map(2, 4).counts
  expect scan.band_map(-1e9, F64.infinity()).counts == scan.channel_map(0, 4).counts

  nan = F64.nan()
  (low, high) =
    each((0.0, 100.0), (161.0, 900.0), (121.0, 139.0), (160.0, 120.0), (nan, 150.0), (0.0, nan))
  expect scan.band_map(low, high) fails EmptyBand { .. }
}

test "a band has the channel on its lower edge, and not the one on its upper edge" {
  (low_ev, counts) = each((2605.8, [5.0, 0.0]), (2605.81, [0.0, 0.0]))
  scan = counts_on_edges().packed([KeptBand { ..chlorine, low_ev }])
  for map in [scan.kept_map("Cl"), scan.band_map(low_ev, chlorine.high_ev)] {
    expect map.is_exact and map.counts[..2] == counts
  }
}

// The energies are whole hundredths of an eV, so each edge is the float that a user would type.
test "an edge within a millionth of a channel of a center is on it, at any scale" (seed: u32) {
  var rng = random.new(seed)
  (start, step) = (rng.between(-50_000, 50_000), rng.between(1, 4000))
  (first_ev, ev_per_channel) = (F64(start) / 100.0, F64(step) / 100.0)
  shape = Shape { width: 1, height: 1, channels: 64, first_ev, ev_per_channel }
  cube = Cube.of(shape, (_, channel) => u16(1000 + channel))

  // Each edge has an energy, and the first channel that isn't below it.
  edges = [rng.between(0, 30), rng.between(32, 63)].map(channel => {
    offset = [0.0, 0.0, -0.9e-6, 0.9e-6, -1.1e-6, 1.1e-6, 0.5][rng.below(7)]
    ev = F64(start + channel * step) / 100.0 + offset * ev_per_channel
    (ev, if offset > 1e-6 { channel + 1 } else { channel })
  })

  ((low_ev, first), (high_ev, end)) = (edges[0], edges[1])
  bands = [KeptBand { name: "band", low_ev, high_ev }]
  expect plain.channels_of(shape, bands) == [(first, end)]

  (kept, unkept) = (cube.packed(bands), cube.packed())
  expect unkept.band_map(low_ev, high_ev).counts == unkept.channel_map(first, end).counts
  for map in [kept.kept_map("band"), kept.band_map(low_ev, high_ev)] {
    expect map.is_exact and map.counts == [cube.counts[first..end].sum(count => F64(count))]
  }
}

test "a file only needs the newest version if snapping gave a kept band other channels" {
  (bands, version): (List<KeptBand>, u8) =
    each(([], 1), ([KeptBand { name: "Cl", low_ev: 2600.0, high_ev: 2650.0 }], 2), ([chlorine], 3))

  cube = counts_on_edges()
  expect cube.file(bands)[4] == version
}

// These were packed from `counts_on_edges` before edges were snapped. The first keeps `chlorine`.
const old_file = """
  534d41500208000000080000000004000000000000000000003333333333332440010000000000000000000000000000
  000003400160000000000000000000000000000000000000000000000000000000000000000000000000000000000000
  00000000000000000000000000000000000000000000000019000000000000000000fdffff0900000000000000000000
  0060ffffbf00000000000000000000000000000000000000000000000000000000000000000000000000000000000000
  0000000000000000000000000000000000000000000000000000019a999999995ba4409a99999999c0a44002436c043a
  050000000000000000000370010000000000000000000ccba2ec
  """

// This also keeps "next", from 2,656.3 to 2,700 eV, and "sliver", from 2,600 to 2,605.8 eV.
const old_file_with_neighbors = """
  534d41500208000000080000000004000000000000000000003333333333332440010000000000000000000000000000
  000003400160000000000000000000000000000000000000000000000000000000000000000000000000000000000000
  00000000000000000000000000000000000000000000000019000000000000000000fdffff0900000000000000000000
  0060ffffbf00000000000000000000000000000000000000000000000000000000000000000000000000000000000000
  0000000000000000000000000000000000000000000000000000039a999999995ba4409a99999999c0a44002436c9a99
  999999c0a440000000000018a540046e657874000000000050a4409a999999995ba44006736c69766572043a05000000
  000000000000049a0000000000000000000003700100000000000000000000000000d42ce770
  """

// This keeps `chlorine` too, but was packed with its edges snapped, so it has version 3.
const snapped_file = """
  534d41500308000000080000000004000000000000000000003333333333332440010000000000000000000000000000
  000003400160000000000000000000000000000000000000000000000000000000000000000000000000000000000000
  00000000000000000000000000000000000000000000000019000000000000000000fdffff0900000000000000000000
  0060ffffbf00000000000000000000000000000000000000000000000000000000000000000000000000000000000000
  0000000000000000000000000000000000000000000000000000019a999999995ba4409a99999999c0a44002436c043a
  05000000000000000000049a0000000000000000000000004e34bcf7
  """

fn opened(hex: Str) -> Packed {
  specmap.open(codec.from_hex(hex.replace("\n", "")) else panic("the file is in hexadecimal"))
}

test "an old file's kept band has the channels that it was packed with" {
  scan = opened(each(old_file, old_file_with_neighbors))
  for map in [scan.kept_map("Cl"), scan.band_map(2605.8, 2656.3), scan.channel_map(259, 264)] {
    expect map.is_exact and map.counts[..2] == [0.0, 3.0]
  }
}

test "an old file's union of two bands is exact, and so is a band that snapping would empty" {
  scan = opened(old_file_with_neighbors)
  (union, sliver) = (scan.band_map(2605.8, 2700.0), scan.band_map(2600.0, 2605.8))
  expect union.is_exact and union.counts[..2] == [0.0, 3.0]
  expect sliver.is_exact and sliver.counts[..2] == [5.0, 0.0]
  expect scan.kept_map("sliver").counts == sliver.counts
}

test "an old file's other maps have their edges snapped" {
  scan = opened(old_file)
  map = scan.band_map(2605.8, 2620.0)
  expect not map.is_exact and map.counts == scan.channel_map(258, 260).counts
}

test "a saved file of version 3 has its kept band's edges snapped" {
  scan = opened(snapped_file)
  for map in [
    scan.kept_map("Cl"),
    scan.band_map(2605.8, 2656.3),
    scan.band_map(2605.800001, 2656.299999),
  ] {
    expect map.is_exact and map.counts[..2] == [5.0, 0.0]
  }
}
