// Which channels a band has, where floats can't hold their centers exactly.

import ../specmap { KeptBand, Shape }
import ./kept_bands { packed }
import ./scans { Cube }

// Its edges are the centers of channels 258 and 263.
const chlorine = KeptBand { name: "Cl", low_ev: 2605.8, high_ev: 2656.3 }

fn counts_on_edges() -> Cube {
  Cube.of(Shape { width: 8, height: 8, channels: 1024, ev_per_channel: 10.1 }, (pixel, channel) => {
    match (pixel, channel) {
      (0, 258) => 5
      (1, 263) => 3
      else => 0
    }
  })
}

test "a band has the channel on its lower edge, and not the one on its upper edge" {
  (low_ev, counts) = each((2605.8, [5.0, 0.0]), (2605.81, [0.0, 0.0]))
  scan = packed(counts_on_edges(), [KeptBand { ..chlorine, low_ev }])
  for map in [scan.kept_map("Cl"), scan.band_map(low_ev, chlorine.high_ev)] {
    expect map.is_exact and map.counts[..2] == counts
  }
}
