import crc
import random
import ./tests/plain
import ./tests/helpers/cubes { Cube }
import ./tests/helpers/read_back
import ./tests/helpers/scans
import ./tests/helpers/stages { expect_each_spectrum_pays, file_with, model_of }

fn expect_faithful(cube: Cube, bands: [KeptBand] = []) {
  expect read_back.faults(cube.packed(bands), cube) == []
}

fn random_scan(seed: Int) -> Cube {
  var rng = random.new(seed)
  var cube =
    scans.striped(1 + rng.below(19), 1 + rng.below(5), 10.0.pow(rng.float() * 5.0 - 1.0), seed)
  for _ in 0..rng.below(4) {
    cube.add_speck(rng.below(cube.shape.pixels()), 1 + rng.below(46), u16(1 << rng.below(13)))
  }

  cube
}

test "every pixel comes back exactly or within noise, and the sum exactly" (seed: u32) {
  expect_faithful(random_scan(seed))
}

test "that holds whatever bands are kept" (seed: u32) {
  var rng = random.new(Int(seed) + 1)
  cube = random_scan(seed)
  expect_faithful(cube, cube.random_bands(edit rng))
}

test "that holds for a nearly empty scan that once got negative estimates" {
  expect_faithful(random_scan(65_536))
}

test "that holds for counts that are nothing like a scan" (counts: List<u16>, channels: u8) {
  shape = Shape { width: 1 + counts.size / 4, height: 2, channels: 1 + Int(channels) % 20 }
  cube = Cube.of(shape, (pixel, channel) => counts.get(pixel * 3 + channel) else 0)
  var rng = random.new(counts.size)
  expect_faithful(cube)
  expect_faithful(cube, cube.random_bands(edit rng))
}

test "that holds for a blank scan, a saturated one and one that's half of each" {
  shape = Shape { width: each(1, 17), height: each(1, 16), channels: each(1, 33) }
  (even, odd) = each((0, 0), (65_535, 65_535), (0, 65_535))
  cube = Cube.of(shape, (pixel, channel) => u16([even, odd][(pixel + channel) % 2]))
  expect_faithful(cube)
  expect_faithful(cube, [KeptBand { name: "low", low_ev: 0.0, high_ev: 100.0 }])
}

// test/real_sizes.py has both at once.
test "that holds across batches, and for thousands of channels" {
  (width, channels) = each((4100, 5), (9, 2051))
  var rng = random.new(1)
  var cube = Cube.of(Shape { width, height: 2, channels }, (pixel, channel) => {
    plain.noisy_count(edit rng, if channel % 5 == pixel % 2 { 60.0 } else { 0.2 })
  })

  for pixel in [0, width - 5, width - 4, 2 * width - 1] { cube.add_speck(pixel, channels - 2, 90) }
  expect cube.packed().exceptions().size >= 4
  expect_faithful(cube)
}

test "a lone speck is the only exception, whether it's faint or blinding" {
  var cube = scans.striped(20, 3, 25.0)
  cube.add_speck(13 * 20 + 7, 45, each(u16(8), 300, 60_000))
  scan = cube.packed()

  expect scan.exceptions() == [Point { x: 7, y: 13 }]
  expect scan.spectrum(7, 13) == :exact(copy cube.spectrum(13 * 20 + 7))
  expect scan.basis.size == 3
}

test "a lone speck is still kept where ordinary exceptions cost less than a third spectrum" {
  var cube = scans.striped(20, 3, 20.0)
  (height, exceptions) = each((u16(8), 19), (300, 18), (60_000, 18))
  cube.add_speck(13 * 20 + 7, 45, height)
  scan = cube.packed()

  expect scan.exceptions().size == exceptions
  expect scan.spectrum(7, 13) == :exact(copy cube.spectrum(13 * 20 + 7))
  expect scan.basis.size == 2
}

test "a lone pixel that lacks a peak is kept too" {
  var cube = scans.striped(20, 1, 100.0)
  cube.counts[5 * 48..][2..7].fill(0)
  expect cube.packed().exceptions() == [Point { x: 5, y: 0 }]
}

// Materials that only just fail the noise test without their own spectrum make for close decisions.
test "every later basis spectrum makes the written file smaller, in a dim scan" (seed: u32) {
  var rng = random.new(seed)
  cube = scans.striped(8 + rng.below(17), 2 + rng.below(4), 10.0.pow(0.3 + 1.2 * rng.float()), seed)
  expect_smallest_file(cube, [])
}

test "so it does with kept bands, and the exceptions that they add" (seed: u32) {
  var rng = random.new(seed)
  cube = scans.striped(8 + rng.below(9), 2 + rng.below(4), 10.0.pow(0.3 + 1.2 * rng.float()), seed)
  expect_smallest_file(cube, cube.random_bands(edit rng))
}

fn expect_smallest_file(cube: Cube, bands: [KeptBand]) {
  file = cube.file(bands)

  found = model_of(cube, bands)
  kept = open(file).basis.map(spectrum => found.basis.find(spectrum) else panic("it was found"))
  model = found.keeping(kept)
  expect file_with(cube, model) == file
  expect_each_spectrum_pays(cube, model, file.size)
}

// A scan with no noise, whose left columns hold (0, count), and the rest (count, 0).
fn two_layers(left_columns: Int, count: u16) -> Cube {
  Cube.of(Shape { width: 64, height: 64, channels: 2 }, (pixel, channel) => {
    if (pixel % 64 < left_columns) == (channel == 1) { count } else { 0 }
  })
}

test "two dim layers share a basis spectrum, since their average passes the noise test" {
  cube = two_layers(32, 20)
  file = cube.file()
  scan = open(file)

  expect scan.basis.size == 1 and scan.exceptions() == []
  expect file.size <= 602
  expect scan.sum_spectrum == [40_960, 40_960]

  // The second spectrum loses on its merits, and not because its file has grown.
  expect file_with(cube, model_of(cube).keeping([0, 1])).size <= 2415
}

test "two bright layers get a basis spectrum each" {
  cube = two_layers(32, 200)
  file = cube.file()
  scan = open(file)

  expect scan.basis.size == 2 and scan.exceptions() == []
  expect file.size <= 3285
}

test "a layer that's one pixel wide is kept as exceptions" {
  cube = two_layers(1, 200)
  file = cube.file()
  scan = open(file)

  expect scan.basis.size == 1 and file.size <= 1860
  expect scan.exceptions() == List.filled_by(64, y => Point { x: 0, y })
  for y in 0..64 { expect scan.spectrum(0, y) == :exact([0, 200]) }
}

// Without any one of the three, the file is larger. It's smallest without them all.
test "three rare phases get no basis spectra, since together those cost more than they save" {
  cube = Cube.of(Shape { width: 32, height: 32, channels: 5 }, (pixel, channel) => {
    phase = if pixel % 14 < 3 { 2 + pixel % 14 } else { pixel / 512 }
    if channel == phase { 100 } else { 0 }
  })

  expect cube.file().size <= 3959
  expect cube.packed().basis.size == 2
}

test "the scan is read in order, a tile at a time, and the summary describes the file" {
  var cube = scans.striped(30, 2, 50.0), next = 0, passes_made = 0, file = List<u8>()
  cube.add_speck(3, 45, 40)
  summary = pack(
    cube.shape,
    (first, edit counts) => {
      expect first == next and counts.size <= 256 * 48
      next = (first + counts.size / 48) % 900
      if next == 0 { passes_made += 1 }
      cube.read(first, edit counts)
    },
    bytes => file.extend(bytes),
  )

  expect passes_made == 9
  expect summary == Summary { bytes: file.size, basis_spectra: 2, exceptions: 1 }
  expect file == pack_counts(cube.shape, cube.counts)
  expect file.size * 20 < cube.counts.size * 2
}

test "a scan that changes in any pass is refused" {
  cube = scans.striped(8, 2, 50.0)
  changed_pass = each(1..=9)
  var passes_made = 0
  expect pack(
    cube.shape,
    (first, edit counts) => {
      cube.read(first, edit counts)
      passes_made += 1
      if passes_made == changed_pass { counts[9] += 1 }
    },
    _ => {},
  ) fails ScanChanged {}
}

test "so is one that changes while its particles are being told from its ground" {
  var cube = scans.striped(8, 1, 50.0), passes_made = 0
  cube.add_speck(0, 45, 40)
  changed_pass = each(1..=3)
  expect pack(
    cube.shape,
    (first, edit counts) => {
      cube.read(first, edit counts)
      passes_made += 1
      if passes_made == changed_pass { counts[45] = 60_000 }
    },
    _ => {},
  ) fails ScanChanged {}
}

test "so is a dark scan that turns blinding, and what was written for it can't be opened" {
  shape = Shape { width: 4100, height: 1, channels: 3 }
  changed_pass = each(1..=9)
  var passes_made = 0, file = List<u8>()
  expect pack(
    shape,
    (first, edit counts) => {
      if first == 0 { passes_made += 1 }
      counts.fill(if passes_made == changed_pass and first == 0 { 65_535 } else { 0 })
      counts[0] = 1
    },
    bytes => file.extend(bytes),
  ) fails ScanChanged {}

  expect open(file) fails
}

type Fault = cant_read | cant_write

test "the caller's own failure is passed back" {
  cube = scans.striped(8, 2, 50.0)
  expect pack(cube.shape, (_, edit _) => { fail Fault.cant_read }, _ => {}) fails :cant_read
  expect pack(
    cube.shape,
    (first, edit counts) => cube.read(first, edit counts),
    _ => { fail Fault.cant_write },
  ) fails :cant_write
}

test "a map shows what each pixel's spectrum holds in the band" (seed: u32) {
  var rng = random.new(seed), cube = scans.striped(17, 3, 100.0, seed)
  for _ in 0..3 { cube.add_speck(rng.below(17 * 17), 1 + rng.below(46), 500) }
  scan = cube.packed()
  first = rng.below(48)
  end = rng.between(first + 1, 48)
  map = scan.channel_map(first, end)

  for pixel in 0..17 * 17 {
    (x, y) = (pixel % 17, pixel / 17)
    match scan.spectrum(x, y) {
      :exact(_) => expect map.at(x, y) == cube.count_in(pixel, first, end)
      :estimated(estimate) => {
        expect (map.at(x, y) - estimate[first..end].sum(count => F64(count))).abs() < 0.01
      }
    }
  }
}

// The scans go from nearly empty, where mixtures are zero or negative, to blinding.
test "so it does with kept bands, and one that says it's exact has the raw counts" (seed: u32) {
  var rng = random.new(Int(seed) + 1)
  cube = random_scan(seed)
  scan = cube.packed(cube.random_bands(edit rng))
  kept = plain.channels_of(cube.shape, scan.kept_bands)
  spectra = List.filled_by(cube.shape.pixels(), pixel => read_back.values(scan, pixel))

  for i, (first, end) in kept {
    map = scan.kept_map(scan.kept_bands[i].name)
    expect map.is_exact and map.counts == scan.channel_map(first, end).counts
  }

  edges = Set.of(kept.flat_map(band => [band.0, band.1]) + [rng.below(49), rng.below(49)]).keys()
  for first in edges {
    for end in edges.filter(edge => edge > first) {
      map = scan.channel_map(first, end)
      expect map.is_exact == plain.is_exact(kept, first, end)
      for pixel, shown in map.counts {
        expect (shown - spectra[pixel][first..end].sum()).abs() <= max(0.01, 1e-5 * shown)
        if map.is_exact { expect shown == cube.count_in(pixel, first, end) }
      }
    }
  }
}

test "a map is closer to the truth than the raw counts are, and a speck leaves no ghost on it" {
  var cube = scans.striped(20, 2, 50.0)
  cube.add_speck(399, 45, 60_000)
  scan = cube.packed()
  channel = each(4, 12, 45)
  map = scan.channel_map(channel, channel + 1)

  var map_error = 0.0, raw_error = 0.0
  for pixel in 0..399 {
    truth = 50.0 * scans.material(pixel % 20 / 10, channel)
    map_error += (map.counts[pixel] - truth).powi(2)
    raw_error += (F64(cube.spectrum(pixel)[channel]) - truth).powi(2)
  }

  expect map_error < 0.5 * raw_error
}

// A scan of one material, which has `dose` counts a pixel, most of them in the first eighth of the
// channels.
fn film(shape: Shape, dose: F64, edit rng: random.Rng) -> Cube {
  Cube.of(shape, (_, channel) => {
    height = if channel < shape.channels / 8 { 6.6 } else { 0.2 }
    plain.noisy_count(edit rng, dose * height / F64(shape.channels))
  })
}

test "a bright speck on a dim film doesn't take over the film's maps" {
  var rng = random.new(1)
  var cube = film(Shape { width: 24, height: 24, channels: 256 }, 2.0, edit rng)
  cube.add_speck(0, 200, 1500)
  scan = cube.packed()

  expect scan.channel_map(0, 32).counts.sum() > 0.95 * F64(cube.totals()[..32].sum())
  expect scan.channel_map(199, 202).counts[1..].sum() < 10.0
  expect scan.exceptions() == [Point { x: 0, y: 0 }]
}

// A dim pixel passes the noise test against almost any estimate, so this adds up the whole film.
// The specks may share their channels, where a bright one hides a fainter one.
test "specks are listed, and the other pixels' maps hold their own counts, at any dose" (
  seed: u32,
) {
  var rng = random.new(seed)
  shape = Shape { width: 8 + rng.below(13), height: 12, channels: 32 << rng.below(4) }
  var cube = film(shape, 10.0.pow(3.0 * rng.float() - 1.0), edit rng)
  bands = [(0, shape.channels / 8), (20, 23), (27, 30), (0, shape.channels)]

  pixels = List.filled_by(shape.pixels(), pixel => pixel)
  specks = rng.sample(pixels, 1 + rng.below(4)).sorted()
  for pixel in specks {
    cube.add_speck(pixel, [21, 28][rng.below(2)], u16(64) << rng.below(10))
  }

  scan = cube.packed()
  expect scan.exceptions().map(point => point.y * shape.width + point.x) == specks

  others = pixels.filter(pixel => not specks.has(pixel))
  for (first, end) in bands {
    map = scan.channel_map(first, end)
    held = others.sum(pixel => cube.count_in(pixel, first, end))
    shown = others.sum(pixel => map.counts[pixel])
    expect (shown - held).abs() <= 6.0 * held.sqrt() + 6.0
  }
}

test "many bright particles on a dim film don't turn it into their own element" {
  var rng = random.new(1)
  var cube = film(Shape { width: 32, height: 32, channels: 256 }, 2.0, edit rng)
  for pixel in 0..1024 by 32 { cube.add_speck(pixel, 200, 70) }
  scan = cube.packed()

  expect scan.channel_map(0, 32).counts.sum() > 0.95 * F64(cube.totals()[..32].sum())
  expect scan.channel_map(199, 202).counts.sum() < 1.01 * F64(cube.totals()[199..202].sum())
}

// Adds particles to at most a tenth of the pixels, either scattered or in one clump, and returns
// which pixels have them. They're of up to 20 kinds, and from clear of the noise to blinding.
fn scatter_particles(edit cube: Cube, edit rng: random.Rng) -> List<Bool> {
  (pixels, channels) = (cube.shape.pixels(), cube.shape.channels)
  kinds = List.filled_by(1 + rng.below(1 + rng.below(20)), _ => {
    (rng.between(channels / 8 + 1, channels - 2), u16(48) << rng.below(8))
  })

  var has_particle = List.filled(pixels, false)
  has_particle[..if rng.chance(0.5) { pixels / 10 } else { rng.below(pixels / 10) }].fill(true)
  if rng.chance(0.7) { rng.shuffle(edit has_particle) }
  for pixel in 0..pixels {
    (channel, height) = kinds[rng.below(kinds.size)]
    if has_particle[pixel] { cube.add_speck(pixel, channel, height << rng.below(3)) }
  }

  has_particle
}

// Expects every band of a summed spectrum to hold the raw count, to within noise or 2%, and
// `slack`.
fn expect_same_bands(shown: [F64], raw: [F64], slack: F64 = 0.0) {
  for first in 0..raw.size {
    var error = 0.0, held = 0.0
    for channel in first..raw.size {
      (error, held) = (error + shown[channel] - raw[channel], held + raw[channel])
      expect error.abs() <= max(6.0 * held.sqrt() + 6.0, 0.02 * held) + slack
    }
  }
}

// Packs the scan, and holds the pixels that have no particle to their raw counts.
fn expect_true_ground(cube: Cube, has_particle: [Bool], bands: [KeptBand] = []) {
  scan = cube.packed(bands)
  ground = List.filled_by(has_particle.size, pixel => pixel).filter(i => not has_particle[i])
  raw = List.filled_by(cube.shape.channels, c => ground.sum(i => F64(cube.spectrum(i)[c])))
  total = raw.sum()
  expect_same_bands(scan.basis[0].map(share => F64(share) * total), raw)

  shown = List.filled_by(cube.shape.channels, channel => {
    map = scan.channel_map(channel, channel + 1)
    ground.sum(pixel => map.counts[pixel])
  })

  // Rounding may move each pixel by half a count for each of the particles' spectra.
  expect_same_bands(shown, raw, slack: 0.5 * F64(ground.size * (scan.basis.size - 1)))
  if scan.basis.size == 1 {
    expect scan.exceptions().size == has_particle.size - ground.size
    expect scan.exceptions().all(point => has_particle[point.y * cube.shape.width + point.x])
  }
}

test "the ground comes first and keeps its own counts, whatever particles lie on it" (seed: u32) {
  var rng = random.new(seed)
  (cube, has_particle) = particles_on_film(edit rng)
  expect_true_ground(cube, has_particle)
}

test "so it does inside kept bands, where its counts are shared among the channels" (seed: u32) {
  var rng = random.new(seed)
  (cube, has_particle) = particles_on_film(edit rng)
  expect_true_ground(cube, has_particle, cube.random_bands(edit rng))
}

fn particles_on_film(edit rng: random.Rng) -> (Cube, List<Bool>) {
  (width, channels) = [(10, 128), (20, 64), (70, 24)][rng.below(3)]
  dose = if rng.chance(0.1) { 0.0 } else { 10.0.pow(4.0 * rng.float() - 2.0) }
  var cube = film(Shape { width, height: 10 + rng.below(11), channels }, dose, edit rng)
  has_particle = scatter_particles(edit cube, edit rng)
  (cube, has_particle)
}

test "even a few particles get a basis spectrum, if that's smaller than keeping them exactly" {
  (particles, spectra, exceptions) = each((1, 1, 1), (12, 2, 0))
  var rng = random.new(1)
  var cube = film(Shape { width: 16, height: 16, channels: 256 }, 5.0, edit rng)
  for pixel in 0..particles {
    for channel in 32..256 {
      cube.counts[pixel * 256 + channel] += plain.noisy_count(edit rng, 900.0)
    }
  }

  scan = cube.packed()
  expect scan.basis.size == spectra and scan.exceptions().size == exceptions
}

// A fit that trusts a dim pixel's empty channels too much loses a large share of its counts.
test "a dim scan's map adds up to nearly what the scan holds" {
  cube = scans.striped(40, each(1, 3), each(0.5, 1.0, 3.0))
  total = F64(cube.totals().sum())
  expect (cube.packed().channel_map(0, 48).counts.sum() - total).abs() < 0.03 * total
}

test "a scan with one count in each pixel keeps them on its maps" {
  cube = Cube.of(Shape { width: 64, height: 64, channels: 16 }, (pixel, channel) => {
    if channel == pixel % 16 { 1 } else { 0 }
  })

  expect cube.packed().channel_map(0, 16).counts.all(count => (count - 1.0).abs() < 0.01)
}

// A detector that's busy with one photon misses the next, so its counts vary less than Poisson's.
test "a map holds the scan's counts, however few of them share a pixel" (seed: u32) {
  var rng = random.new(seed)
  shape = Shape { width: 10 + rng.below(70), height: 32, channels: 2 + rng.below(12) }
  (tries, chance) = (1 + rng.below(3), rng.float())
  var cube = Cube.of(shape, (_, _) => 0)
  for pixel in 0..shape.pixels() {
    for _ in 0..tries {
      channel = rng.below(1 + rng.below(shape.channels))
      if rng.chance(chance) { cube.counts[pixel * shape.channels + channel] += 1 }
    }
  }

  scan = cube.packed()
  for channel, total in cube.totals() {
    shown = scan.channel_map(channel, channel + 1).counts.sum()
    expect (shown - F64(total)).abs() <= 6.0 * F64(total).sqrt() + 6.0
  }
}

test "a nearly empty scan's first basis spectrum is still a spectrum" {
  cube = scans.striped(each(3, 7, 12), 5, 0.1, each(1..=4))
  expect cube.packed().basis[0].all(value => value >= 0.0)
  expect_faithful(cube)
}

test "a band has the channels that are centered in it, and is refused if there are none" {
  shape = Shape { width: 1, height: 1, channels: 4, first_ev: 100.0, ev_per_channel: 20.0 }
  scan = Cube { shape, counts: [1000, 2000, 4000, 8000] }.packed()

  expect scan.band_map(120.0, 160.0).counts == scan.channel_map(1, 3).counts
  expect scan.band_map(121.0, 161.0).counts == scan.channel_map(2, 4).counts
  expect scan.band_map(-1e9, F64.infinity()).counts == scan.channel_map(0, 4).counts

  nan = F64.nan()
  (low, high) =
    each((0.0, 100.0), (161.0, 900.0), (121.0, 139.0), (160.0, 120.0), (nan, 150.0), (0.0, nan))
  expect scan.band_map(low, high) fails EmptyBand { .. }
}

fn speckled_file(bands: [KeptBand]) -> List<u8> {
  var cube = scans.striped(17, 2, 50.0)
  cube.add_speck(270, 45, 40)
  cube.file(bands)
}

// A forger would mend the checksum, so this does too.
test "a forged file is refused or can be read, and never crashes its reader" {
  bands = [
    KeptBand { name: "low", low_ev: 20.0, high_ev: 100.0 },
    KeptBand { name: "high", low_ev: 80.0, high_ev: 470.0 },
  ]

  file = speckled_file(bands[..each(0, 2)])
  var rng = random.new(1), opened = 0
  for _ in 0..1500 {
    var body = copy file[..file.size - 4]
    for _ in 0..=rng.below(3) {
      body[rng.below(body.size)] = u8(rng.below(1 << rng.below(9)))
    }

    scan = open(concat([body, crc.crc32(0, body).le_bytes()])) catch _ { continue }

    opened += 1
    _ = scan.channel_map(0, scan.shape.channels).to_pgm()
    _ = scan.channel_map(0, scan.shape.channels.ceil_div(2)).to_pgm()
    for band in scan.kept_bands { expect scan.kept_map(band.name).is_exact }
    _ = scan.spectrum(scan.shape.width - 1, scan.shape.height - 1)
    for point in scan.exceptions() { expect scan.spectrum(point.x, point.y) is :exact(_) }
  }

  expect 0 < opened < 1500
}

// Each material has two lines, and one of them is where the background has faded almost to nothing.
test "no ordinary pixel is listed if each material has a basis spectrum, however bright" (
  seed: u32,
) {
  var rng = random.new(seed)
  (materials, height) = (2 + rng.below(3), 10.0.pow(3.0 + 1.7 * rng.float()))
  (background, fading) = (10.0.pow(-2.0 * rng.float() - 1.0), 0.4 + 0.6 * rng.float())
  lines = [0, 24].map(start => rng.sample(List.filled_by(8, i => start + i), materials))
  kinds = List.filled_by(576, pixel => pixel * materials / 576)
  cube = Cube.of(Shape { width: 24, height: 24, channels: 32 }, (pixel, channel) => {
    peak = if lines.any(channels => channels[kinds[pixel]] == channel) { 1.0 } else { 0.0 }
    plain.noisy_count(edit rng, height * (peak + background * (-fading * F64(channel)).exp()))
  })

  scan = cube.packed()
  expect scan.basis.size == materials and scan.exceptions() == []
}

// Lays a part's pixels anywhere in a larger scan, whose others average `stray` counts each.
// Returns that scan, and where the part starts.
fn surrounded(part: Cube, stray: F64, edit rng: random.Rng) -> (Cube, Int) {
  shape = Shape { ..part.shape, height: part.shape.height * rng.between(2, 14) }
  start = rng.below(shape.pixels() - part.shape.pixels())
  var cube = Cube.of(shape, (_, _) => plain.noisy_count(edit rng, stray / F64(shape.channels)))
  cube.counts[start * shape.channels..][..part.counts.size].copy_from(part.counts)
  (cube, start)
}

// Returns what each channel's map shows in these pixels, and what they hold.
fn shown_and_raw(scan: Packed, cube: Cube, pixels: [Int]) -> (List<F64>, List<F64>) {
  shown = List.filled_by(cube.shape.channels, channel => {
    map = scan.channel_map(channel, channel + 1)
    pixels.sum(pixel => map.counts[pixel])
  })

  (shown, List.filled_by(shown.size, c => pixels.sum(pixel => F64(cube.spectrum(pixel)[c]))))
}

fn clean_pixels(has_particle: [Bool]) -> List<Int> {
  List.filled_by(has_particle.size, pixel => pixel).filter(pixel => not has_particle[pixel])
}

test "a part keeps its own counts, however many nearly empty pixels lie around it" (seed: u32) {
  var rng = random.new(seed)
  dose = 20.0 * 10.0.pow(2.0 * rng.float())
  var part = film(Shape { width: 16, height: 8, channels: 32 }, dose, edit rng)
  clean = clean_pixels(scatter_particles(edit part, edit rng))
  (cube, start) = surrounded(part, if rng.chance(0.5) { 0.0 } else { rng.float() }, edit rng)
  scan = cube.packed()
  (shown, raw) = shown_and_raw(scan, cube, clean.map(pixel => start + pixel))

  // Rounding may move each pixel by half a count for each spectrum but the part's own.
  others = scan.basis.count(spectrum => spectrum.any(value => value != 0.0)) - 1
  expect_same_bands(shown, raw, slack: 0.5 * F64(clean.size * max(others, 0)))
}

// Each material has one of the first four channels, and the particles have some of the others.
test "particles put their element on no material of a part that has several" (seed: u32) {
  var rng = random.new(seed)
  (materials, dose) = (rng.between(2, 4), 10.0 * 10.0.pow(2.0 * rng.float()))
  rows = List.filled_by(6, row => if row < materials { row } else { rng.below(materials) })
  var part = Cube.of(Shape { width: 50, height: 6, channels: 32 }, (pixel, channel) => {
    plain.noisy_count(edit rng, dose * if channel == rows[pixel / 50] { 1.0 } else { 0.001 })
  })

  has_particle = scatter_particles(edit part, edit rng)

  // Dimmer materials can lack a spectrum each, and then borrow each other's or the stray counts'.
  is_bright = dose >= 200.0
  stray = if is_bright { rng.float() } else { 0.0 }
  (cube, start) = if rng.chance(0.25) { surrounded(part, stray, edit rng) } else { (part, 0) }
  scan = cube.packed()
  listed = scan.exceptions().map(point => point.y * 50 + point.x - start)
  are_all_listed = listed.count(pixel => has_particle[pixel]) == has_particle.count(has => has)

  // A material that borrows a spectrum gets the noise of another's background, which is this much.
  shared = if is_bright { 0.0 } else { 6.0 }
  for material in 0..materials {
    clean = clean_pixels(has_particle).filter(pixel => rows[pixel / 50] == material)
    (shown, raw) = shown_and_raw(scan, cube, clean.map(pixel => start + pixel))
    rounding = 0.5 * F64(clean.size * (scan.basis.size - 1))
    expect_same_bands(shown[4..], raw[4..], slack: if are_all_listed { shared } else { rounding })
    if is_bright { expect_same_bands(shown, raw, slack: rounding) }
  }
}

// Each material has a channel of its own, and the last may be far commoner than the others.
test "of too many materials, 16 get a basis spectrum, and only the others are listed" (seed: u32) {
  var rng = random.new(seed)
  materials = rng.between(17, 20)
  sizes = List.filled_by(materials, _ => rng.between(8, 11))
  var kinds = List.filled_by(materials, i => List.filled(sizes[i], i)).flatten()
  if rng.chance(0.5) { kinds.grow_by(rng.below(40), materials - 1) }
  cube = Cube.of(Shape { width: kinds.size, height: 1, channels: 20 }, (pixel, channel) => {
    plain.noisy_count(edit rng, if channel == kinds[pixel] { 3000.0 } else { 0.0 })
  })

  scan = cube.packed()
  left_over = Set.of(scan.exceptions().map(point => kinds[point.x]))
  expect scan.basis.size == 16 and left_over.size == materials - 16
}
