const scan_shape = Shape { width: 1, height: 1, channels: 1024 }

fn band(name: Str, low_ev: F64 = 2600.0, high_ev: F64 = 2650.0) -> KeptBand {
  KeptBand { name, low_ev, high_ev }
}

fn of_channels(spans: [(Int, Int)]) -> Bands {
  named =
    List.filled_by(spans.size, i => { band("{i}", 10.0 * F64(spans[i].0), 10.0 * F64(spans[i].1)) })

  Bands.new(scan_shape, named)
}

fn pieces_of(spans: [(Int, Int)]) -> List<(Int, Int)> {
  of_channels(spans).pieces.map(piece => (Int(piece.first), Int(piece.end)))
}

test "bands that touch, overlap, nest or coincide are cut at each other's edges" {
  expect pieces_of([]) == []
  expect pieces_of([(1020, 2000), (-5, 3)]) == [(0, 3), (1020, 1024)]
  expect pieces_of([(2, 4), (4, 6)]) == [(2, 4), (4, 6)]
  expect pieces_of([(4, 8), (2, 6)]) == [(2, 4), (4, 6), (6, 8)]
  expect pieces_of([(2, 8), (4, 5)]) == [(2, 4), (4, 5), (5, 8)]
  expect pieces_of([(2, 8), (2, 8)]) == [(2, 8)]
}

test "a map is exact if it runs from edge to edge, with no gap" {
  bands = of_channels([(1, 4), (3, 6), (7, 9)])
  var exact = List<(Int, Int)>()
  for first in 0..11 {
    for end in first + 1..11 {
      if bands.is_exact(Span { first, end }) { exact.push((first, end)) }
    }
  }

  expect exact == [(1, 3), (1, 4), (1, 6), (3, 4), (3, 6), (4, 6), (7, 9)]
}

test "a band with no channel is refused" {
  nan = F64.nan()
  (low, high) =
    each((20_000.0, 21_000.0), (2601.0, 2609.0), (2650.0, 2600.0), (nan, 150.0), (0.0, nan))
  expect Bands.new(scan_shape, [band("S"), band("Cl", low, high)]) fails :no_channel("Cl")
}

test "a name has 1 to 32 bytes, and is used once" {
  for name in ["", "x".repeat(33), "α".repeat(17)] {
    expect Bands.new(scan_shape, [band(name)]) fails :bad_name(_)
  }

  expect Bands.new(scan_shape, [band("Cl"), band("S"), band("Cl")]) fails :repeated_name("Cl")
  expect Bands.new(scan_shape, [band("Cl"), band("cl"), band("α".repeat(16))]).named.size == 3
}

test "there can be 32 bands, and no more" {
  named = List.filled_by(33, i => band("{i}"))
  expect Bands.new(scan_shape, named[..32]).pieces == [Span { first: 260, end: 265 }]
  expect Bands.new(scan_shape, named) fails :too_many(33)
}
