// Which channels a band has, where floats can't hold their centers exactly.

import random
import ../specmap { KeptBand, Shape }
import ./kept_bands { packed }
import ./plain
import ./scans { Cube }

// Its edges are the centers of channels 258 and 263.
const chlorine = KeptBand { name: "Cl", low_ev: 2605.8, high_ev: 2656.3 }

fn counts_on_edges() -> Cube {
  Cube.of(Shape { width: 8, height: 8, channels: 1024, ev_per_channel: 10.1 }, (pixel, channel) => {
    match (pixel, channel) {
      (0, 258) => 5
      (1, 263) => 3
      else => 0
    }
  })
}

test "a band has the channel on its lower edge, and not the one on its upper edge" {
  (low_ev, counts) = each((2605.8, [5.0, 0.0]), (2605.81, [0.0, 0.0]))
  scan = packed(counts_on_edges(), [KeptBand { ..chlorine, low_ev }])
  for map in [scan.kept_map("Cl"), scan.band_map(low_ev, chlorine.high_ev)] {
    expect map.is_exact and map.counts[..2] == counts
  }
}

// The energies are whole hundredths of an eV, so each edge is the float that a user would type.
test "an edge within a millionth of a channel of a center is on it, at any scale" (seed: u32) {
  var rng = random.new(seed)
  (start, step) = (rng.between(-50_000, 50_000), rng.between(1, 4000))
  (first_ev, ev_per_channel) = (F64(start) / 100.0, F64(step) / 100.0)
  shape = Shape { width: 1, height: 1, channels: 64, first_ev, ev_per_channel }
  cube = Cube.of(shape, (_, channel) => u16(1000 + channel))

  // Each edge has an energy, and the first channel that isn't below it.
  edges = [rng.between(0, 30), rng.between(32, 63)].map(channel => {
    offset = [0.0, 0.0, -0.9e-6, 0.9e-6, -1.1e-6, 1.1e-6, 0.5][rng.below(7)]
    ev = F64(start + channel * step) / 100.0 + offset * ev_per_channel
    (ev, if offset > 1e-6 { channel + 1 } else { channel })
  })

  ((low_ev, first), (high_ev, end)) = (edges[0], edges[1])
  bands = [KeptBand { name: "band", low_ev, high_ev }]
  expect plain.channels_of(shape, bands) == [(first, end)]

  (kept, unkept) = (packed(cube, bands), packed(cube, []))
  expect unkept.band_map(low_ev, high_ev).counts == unkept.channel_map(first, end).counts
  for map in [kept.kept_map("band"), kept.band_map(low_ev, high_ev)] {
    expect map.is_exact and map.counts == [cube.counts[first..end].sum(count => F64(count))]
  }
}
