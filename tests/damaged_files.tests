// Opening a file that was damaged or forged. src/format.tests has small files, worked by hand.

import crc
import random
import ../specmap { KeptBand }
import ./helpers/scans { chlorine }

test "a file with a kept band is refused if it's cut short, or any one byte is changed" {
  file = scans.corner_film().file([chlorine])
  for at in 0..file.size {
    expect specmap.open(file[..at]) fails
    for flipped in [u8(1), 3, 0xff] {
      var damaged = copy file
      damaged[at] ^= flipped
      expect specmap.open(damaged) fails
    }
  }
}

fn speckled_file(bands: [KeptBand]) -> List<u8> {
  var cube = scans.striped(17, 2, 50.0)
  cube.add_speck(270, 45, 40)
  cube.file(bands)
}

// A forger would mend the checksum, so this does too.
test "a forged file is refused or can be read, and never crashes its reader" {
  bands = [
    KeptBand { name: "low", low_ev: 20.0, high_ev: 100.0 },
    KeptBand { name: "high", low_ev: 80.0, high_ev: 470.0 },
  ]

  file = speckled_file(bands[..each(0, 2)])
  var rng = random.new(1), opened = 0
  for _ in 0..1500 {
    var body = copy file[..file.size - 4]
    for _ in 0..=rng.below(3) {
      body[rng.below(body.size)] = u8(rng.below(1 << rng.below(9)))
    }

    scan = specmap.open(concat([body, crc.crc32(0, body).le_bytes()])) catch _ { continue }

    opened += 1
    _ = scan.channel_map(0, scan.shape.channels).to_pgm()
    _ = scan.channel_map(0, scan.shape.channels.ceil_div(2)).to_pgm()
    for band in scan.kept_bands { expect scan.kept_map(band.name).is_exact }
    _ = scan.spectrum(scan.shape.width - 1, scan.shape.height - 1)
    for point in scan.exceptions() { expect scan.spectrum(point.x, point.y) is :exact(_) }
  }

  expect 0 < opened < 1500
}
