// Why the pyramids hold each window's sum, however often they've been reused.

part of noise

// Whether the levels follow one another, each with room for its runs, and end at `end`.
spec fn is_laid_out(levels: [Level], channels: Int, end: Int) -> Bool {
  end == (if levels.last() is some(last) { last.start + last.size + row } else { 0 })
    and (levels.size == 0 or levels[0].start == 0)
    and (every k, level in levels {
      level.size == runs_in(channels, k).round_up(2 * row) and level.start + level.size + row <= end
    })
    and (every k in 1..levels.size {
      levels[k].start == levels[k - 1].start + levels[k - 1].size + row
        and runs_in(channels, k - 1) > 2
    })
    and every k in 0..levels.size {
      every j in 0..k { levels[j].start + levels[j].size + row <= levels[k].start }
    }
}

spec fn is_layout(levels: [Level], channels: Int, size: Int) -> Bool {
  1 <= channels <= 1 << max_levels
    and channels <= size
    and levels.size > 0
    and runs_in(channels, levels.size - 1) <= 2
    and is_laid_out(levels, channels, size - row)
}

spec fn item(pyramid: [F32], at: Int) -> F32 { pyramid.get(at) else 0.0 }

// How much of a level is ever written.
spec fn written_in(levels: [Level], channels: Int, k: Int) -> Int {
  if levels.get(k - 1) is some(below) { below.size / 2 } else { channels }
}

spec fn is_padded(pyramid: [F32], levels: [Level], channels: Int) -> Bool {
  every k, level in levels {
    every at in level.start + written_in(levels, channels, k)..level.start + level.size + row {
      identical(item(pyramid, at), F32(0))
    }
  }
}

spec fn has_level(pyramid: [F32], level: Level, values: [F32], k: Int) -> Bool {
  every i in 0..level.size + row {
    identical(item(pyramid, level.start + i), run_sum(values, k, i))
  }
}

spec fn has_levels(pyramid: [F32], levels: [Level], values: [F32], count: Int) -> Bool {
  every k in 0..min(count, levels.size) { has_level(pyramid, levels[k], values, k) }
}

// Whether the pyramid has these values, and their sums up to level `k`.
spec fn is_built(pyramid: [F32], levels: [Level], values: [F32], k: Int) -> Bool {
  is_layout(levels, values.size, pyramid.size)
    and is_padded(pyramid, levels, values.size)
    and identical(pyramid[..values.size], values)
    and has_levels(pyramid, levels, values, k + 1)
}

spec fn pair_sum(level: [F32], i: Int) -> F32 { item(level, 2 * i) + item(level, 2 * i + 1) }

// Whether the first few pairs of a level have been added up, and nothing else has changed.
spec fn has_pairs(before: [F32], after: [F32], size: Int, pairs: Int) -> Bool {
  after.size == before.size and every at in 0..after.size {
    i = at - size - row
    identical(after[at], if 0 <= i < pairs { pair_sum(before, i) } else { before[at] })
  }
}

spec fn is_misfit_at(counts: [F32], estimate: [F32], span: Int, i: Int) -> Bool {
  if span == 1 { return is_misfit(item(counts, i), item(estimate, i)) }
  is_misfit(item(counts, i) + item(counts, i + 1), item(estimate, i) + item(estimate, i + 1))
}

proof fn two_zeros(a: F32, b: F32) {
  require identical(a, F32(0)), identical(b, F32(0))
  claim identical(a + b, F32(0))
}

proof fn nothing_is_past_the_end(values: [F32], level: Int, i: Int) {
  require i >= runs_in(values.size, level)
  claim identical(run_sum(values, level, i), F32(0))
  decreases level

  if level > 0 {
    nothing_is_past_the_end(values, level - 1, 2 * i)
    nothing_is_past_the_end(values, level - 1, 2 * i + 1)
    two_zeros(run_sum(values, level - 1, 2 * i), run_sum(values, level - 1, 2 * i + 1))
  }
}

proof fn zeros_add_up_to_zero(values: [F32], level: Int, i: Int) {
  require every value in values { identical(value, F32(0)) }
  claim identical(run_sum(values, level, i), F32(0))
  decreases level

  if level > 0 {
    zeros_add_up_to_zero(values, level - 1, 2 * i)
    zeros_add_up_to_zero(values, level - 1, 2 * i + 1)
    two_zeros(run_sum(values, level - 1, 2 * i), run_sum(values, level - 1, 2 * i + 1))
  }
}

proof fn zeros_are_a_pyramid(zeros: [F32], levels: [Level], channels: Int) {
  require is_layout(levels, channels, zeros.size), every value in zeros { identical(value, F32(0)) }
  claim every k, level in levels { has_level(zeros, level, zeros[..channels], k) } by {
    prove every i in 0..level.size + row {
      identical(run_sum(zeros[..channels], k, i), F32(0))
    } by {
      zeros_add_up_to_zero(zeros[..channels], k, i)
    }
  }
}

proof fn first_level_is_ready(pyramid: [F32], levels: [Level], channels: Int) {
  require is_layout(levels, channels, pyramid.size), is_padded(pyramid, levels, channels)
  claim is_built(pyramid, levels, pyramid[..channels], 0)
}

proof fn next_level_is_ready(before: [F32], after: [F32], levels: [Level], values: [F32], k: Int) {
  require 0 <= k < levels.size, is_built(before, levels, values, k), after.size == before.size
  require identical(after[..levels[k].start], before[..levels[k].start])
  require has_pairs(
    before[levels[k].start..],
    after[levels[k].start..],
    levels[k].size,
    levels[k].size / 2,
  )
  claim is_built(after, levels, values, k + 1)

  level = levels[k]
  to = level.start + level.size + row
  prove every at in 0..after.size {
    to <= at < to + level.size / 2 or identical(after[at], before[at])
  }

  prove is_padded(after, levels, values.size)
  prove has_levels(after, levels, values, k + 1)
  if k + 1 < levels.size {
    prove every i in 0..levels[k + 1].size + row {
      identical(item(after, to + i), run_sum(values, k + 1, i))
    } by {
      if i >= level.size / 2 { nothing_is_past_the_end(values, k + 1, i) }
    }
  }
}

proof fn channels_are_tested(
  counts: [F32],
  estimate: [F32],
  levels: [Level],
  seen: [F32],
  expected: [F32],
) {
  require is_built(counts, levels, seen, 0),
    is_built(estimate, levels, expected, 0),
    seen.size == expected.size
  claim (every i in 0..levels[0].size { not is_misfit_at(counts, estimate, 1, i) })
    == every channel, n in seen { not is_misfit(n, expected[channel]) }

  prove every i in 0..levels[0].size {
    is_misfit_at(counts, estimate, 1, i) == (i < seen.size and is_misfit(seen[i], expected[i]))
  }
}

proof fn level_is_tested(
  counts: [F32],
  estimate: [F32],
  levels: [Level],
  seen: [F32],
  expected: [F32],
  k: Int,
) {
  require 0 <= k < levels.size, seen.size == expected.size, counts.size == estimate.size
  require is_layout(levels, seen.size, counts.size)
  require has_level(counts, levels[k], seen, k), has_level(estimate, levels[k], expected, k)
  claim windows_are_noise(seen, expected, k) == every i in 0..levels[k].size {
    not is_misfit_at(counts[levels[k].start..], estimate[levels[k].start..], 2, i)
  }

  claim k < max_levels and (k == 0 or 1 << k < seen.size)

  all_levels_are_there(levels, seen.size, counts.size)
  start = levels[k].start
  prove every i in 0..levels[k].size {
    is_misfit_at(counts[start..], estimate[start..], 2, i)
      == (i < runs_in(seen.size, k)
        and is_misfit(
          run_sum(seen, k, i) + run_sum(seen, k, i + 1),
          run_sum(expected, k, i) + run_sum(expected, k, i + 1),
        ))
  } by {
    prove identical(item(counts[start..], i), item(counts, start + i))
      and identical(item(counts[start..], i + 1), item(counts, start + (i + 1)))
    prove identical(item(estimate[start..], i), item(estimate, start + i))
      and identical(item(estimate[start..], i + 1), item(estimate, start + (i + 1)))
    if i >= runs_in(seen.size, k) {
      nothing_is_past_the_end(seen, k, i)
      nothing_is_past_the_end(seen, k, i + 1)
      nothing_is_past_the_end(expected, k, i)
      nothing_is_past_the_end(expected, k, i + 1)
    }
  }
}

proof fn all_levels_are_there(levels: [Level], channels: Int, size: Int) {
  require is_layout(levels, channels, size)
  claim levels.size <= max_levels
  claim every k in 1..max_levels { (k < levels.size) == (1 << k < channels) }
}

proof fn lane_ignores_padding(
  counts: [F32],
  estimate: [F32],
  seen: [F32],
  expected: [F32],
  rows: Int,
  lane: Int,
) {
  require 0 <= lane < row,
    every i in 0..rows * row {
      identical(item(counts, i), run_sum(seen, 0, i))
        and identical(item(estimate, i), run_sum(expected, 0, i))
    }

  claim identical(one_lane(counts, estimate, rows, lane), one_lane(seen, expected, rows, lane))
  decreases rows

  if rows > 0 {
    lane_ignores_padding(counts, estimate, seen, expected, rows - 1, lane)
  }
}

proof fn padding_adds_no_scatter(
  counts: [F32],
  estimate: [F32],
  seen: [F32],
  expected: [F32],
  rows: Int,
  lanes: Int,
) {
  require lanes <= row,
    every i in 0..rows * row {
      identical(item(counts, i), run_sum(seen, 0, i))
        and identical(item(estimate, i), run_sum(expected, 0, i))
    }

  claim identical(all_lanes(counts, estimate, rows, lanes), all_lanes(seen, expected, rows, lanes))
  decreases lanes

  if lanes > 0 {
    padding_adds_no_scatter(counts, estimate, seen, expected, rows, lanes - 1)
    lane_ignores_padding(counts, estimate, seen, expected, rows, lanes - 1)
  }
}
