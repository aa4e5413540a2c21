const small = Shape { width: 3, height: 1, channels: 2, ev_per_channel: 5.0, first_ev: -20.0 }
const small_counts: List<u16> = [4, 2, 0, 9, 2, 1]
const small_basis: List<BasisSpectrum> = [[0.75, 0.25]]

fn small_fit(exceptions: [u8] = [1]) -> TileFit {
  TileFit { weights: products.to_rows([[6.0, 9.0, 3.0]], 3), exceptions }
}

// The second band nests in the first, so each channel is a piece.
const small_bands: List<KeptBand> = [
  KeptBand { name: "Kα", low_ev: -20.0, high_ev: 2.0 },
  KeptBand { name: "L", low_ev: -16.0, high_ev: 2.0 },
]

fn small_body(exceptions: [u8] = [1], named: [KeptBand] = []) -> List<u8> {
  bands = Bands.new(small, named)
  encode_head(small, [6, 12], small_basis, bands)
    + encode_tile(small_counts, 2, small_fit(exceptions), 1, bands.pieces)
}

fn sealed(body: [u8]) -> List<u8> { concat([body, crc.crc32(0, body).le_bytes()]) }

test "a small file, worked by hand" {
  body = small_body()
  expect body[..17] == concat(["SMAP", [1, 3, 0, 0, 0, 1, 0, 0, 0, 2, 0, 0, 0]])
  expect body[33..43] == [1, 4, 0xc6, 0, 0, 0, 0, 0, 0, 0]

  // The weights' differences are 6, 3 and -6, so their codes are 12, 6 and 11.
  weights: List<u8> = [4, 0x6c, 0x0b, 0, 0, 0, 0, 0, 0]
  exceptions: List<u8> = [1, 0, 1, 4, 0x90, 0, 0, 0, 0, 0, 0, 0]
  expect body.ends_with(weights + exceptions)
}

test "a small file with kept bands, worked by hand" {
  (plain, body) = (small_body(), small_body(named: small_bands))
  tile = plain.size - 21
  expect body[4] == 2 and body[5..tile] == plain[5..tile]

  two = F64(2).bits().le_bytes()
  first = concat([F64(-20).bits().le_bytes(), two, [3], "Kα"])
  second = concat([F64(-16).bits().le_bytes(), two, [1], "L"])

  // The pieces hold 4, 0, 2 and 2, 9, 1, so their codes are 8, 7, 4 and 4, 14, 15.
  pieces: List<u8> = [4, 0x78, 0x04, 0, 0, 0, 0, 0, 0, 4, 0xe4, 0x0f, 0, 0, 0, 0, 0, 0]
  expect body[tile..]
    == concat([[2], first, second, plain[tile..tile + 9], pieces, plain[tile + 9..]])
}

test "each piece's counts read back" {
  file = check(sealed(small_body(named: small_bands)))
  expect file.kept_counts(0, 0, 2) == [[4, 0, 2], [2, 9, 1]]
  expect file.kept_counts(0, 1, 2) == [[2, 9, 1]]
}

test "every part reads back" {
  named = small_bands[..each(0..=2)]
  file = check(sealed(small_body(named: named)))
  layout = file.layout

  expect layout.shape == small
  expect layout.bands.named == named
  expect file.totals() == [6, 12]
  expect file.basis() == small_basis
  expect file.weights(0) == [[6, 9, 3]]
  expect layout.exceptions.map(exception => exception.pixel) == [1]
  expect file.counts(layout.exceptions[0]) == [0, 9]
}

test "the parts' sizes add up to the file's" {
  named = small_bands[..each(0..=2)]
  frame = frame_size(small, [6, 12], small_basis, Bands.new(small, named))
  tile = tile_size(small_counts, 2, small_fit(), 1, Bands.new(small, named).pieces)
  expect frame + tile == sealed(small_body(named: named)).size
}

test "a file that's cut short, or has any bit flipped, is refused" {
  file = sealed(small_body(named: small_bands[..each(0, 2)]))
  for at in 0..file.size {
    expect check(file[..at]) fails
    for bit in 0..8 {
      var damaged = copy file
      damaged[at] ^= u8(1) << bit
      expect check(damaged) fails
    }
  }
}

test "a refusal says what's wrong" {
  expect check(concat(["P5 3 1"])) fails :not_a_packed_scan
  expect check(concat(["SMAP", [4]])) fails :unknown_version(4)
  expect check(small_body()) fails :wrong_checksum
}

test "a right checksum doesn't excuse impossible contents" {
  body = small_body()
  for size in header_size..body.size { expect check(sealed(body[..size])) fails :malformed }
  expect check(sealed(body + [0])) fails :malformed
  expect check(sealed(small_body([1, 1]))) fails :malformed

  // No width, too many channels, a negative step, no basis, and an exception outside the scan.
  for (at, byte) in [(5, 0), (15, 2), (32, 0xc0), (33, 0), (body.size - 10, 3)] {
    var damaged = copy body
    damaged[at] = u8(byte)
    expect check(sealed(damaged)) fails :malformed
  }
}

test "a right checksum doesn't excuse impossible bands" {
  body = small_body(named: small_bands)
  for size in header_size..body.size { expect check(sealed(body[..size])) fails :malformed }

  // The wrong version, no band, too many, no channel, no name, and a name that isn't UTF-8.
  count = small_body().size - 21
  for (at, byte) in [
    (4, 1),
    (count, 0),
    (count, 33),
    (count + 8, 0x40),
    (count + 17, 0),
    (count + 18, 0xff),
  ] {
    var damaged = copy body
    damaged[at] = u8(byte)
    expect check(sealed(damaged)) fails :malformed
  }
}
