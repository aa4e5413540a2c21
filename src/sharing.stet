// Shares a pixel's kept count among the channels of its piece.
//
// It's shared in proportion to the mixture, so that the noise of a peak stays out of the quiet
// channels beside it. A mixture with under one count in the piece is first topped up to one, in the
// shape of the first basis spectrum. The sum spectrum wouldn't do for that, since a speck can take
// it over. Each step is linear or continuous, so a map can do the same with a few sums per pixel.

import math
import ./shape { Span }

// Returns the spectrum that comes back for a pixel, given its mixture and its count in each piece.
// Packing and reading both call this, as they do `mix`.
pub simd fn share_out(
  take mixed: List<F32>,
  first_spectrum: [F32],
  pieces: [Span],
  kept: [Int],
) -> List<F32> {
  // Channels outside the kept bands have the mixture alone.
  claim result.size == (old mixed).size and every c, value in result {
    identical(value, (old mixed)[c]) or any piece in pieces { piece.first <= c < piece.end }
  }

  var estimate = mixed
  for i, piece in pieces {
    share_piece(
      edit estimate[piece.first..piece.end],
      first_spectrum[piece.first..piece.end],
      kept[i],
    )
  }

  estimate
}

inline fn share_piece(edit values: [F32], first_spectrum: [F32], kept: Int) {
  require first_spectrum.size == values.size

  split = Split.of(kept, math.sum_of(values, value => F64(value)))
  if split.top_up_count == 0.0 {
    for edit value in values { value = F32(split.mixture_scale * F64(value)) }
    return
  }

  top_up = TopUp.of(first_spectrum)
  for c in 0..values.size {
    values[c] = F32(split.count(F64(values[c]), top_up.share(positive(first_spectrum[c]), 1)))
  }
}

// How one pixel's kept count is divided between its mixture and the top-up.
pub type Split { mixture_scale: F64, top_up_count: F64 }

// `mixed` is the mixture's count in the whole piece.
pub inline fn Split.of(kept: Int, mixed: F64) -> Split {
  Split {
    mixture_scale: F64(kept) / max(mixed, 1.0),
    top_up_count: F64(kept) * max(1.0 - mixed, 0.0),
  }
}

// Returns the count in a part of the piece, given the mixture's there and its share of the top-up.
pub inline fn Split.count(self, mixed: F64, share: F64) -> F64 {
  @mixture_scale * mixed + @top_up_count * share
}

// Returns the share of a piece's top-up that goes to a part of it.
pub fn top_up_share(first_spectrum: [F32], piece: Span, part: Span) -> F64 {
  top_up = TopUp.of(first_spectrum[piece.first..piece.end])
  top_up.share(math.sum_of(first_spectrum[part.first..part.end], positive), part.end - part.first)
}

// The top-up follows the positive values of the first basis spectrum, or is even if it has none.
type TopUp { per_count: F64, per_channel: F64 }

inline fn TopUp.of(first_spectrum: [F32]) -> TopUp {
  total = math.sum_of(first_spectrum, positive)
  if total > 0.0 {
    TopUp { per_count: 1.0 / total, per_channel: 0.0 }
  } else {
    TopUp { per_count: 0.0, per_channel: 1.0 / F64(first_spectrum.size) }
  }
}

inline fn TopUp.share(self, positive_count: F64, channels: Int) -> F64 {
  @per_count * positive_count + @per_channel * F64(channels)
}

inline fn positive(value: F32) -> F64 {
  if value > 0.0 { F64(value) } else { 0.0 }
}
