# specmap

A failure analysis lab scans a broken part and records a full X-ray spectrum at every pixel. This package
compresses such a scan, and draws any energy band's map from the packed file.

It finds a few *basis spectra*, and stores each pixel as a rounded mixture of them. A pixel whose leftover error
is too large for counting noise is an *exception*. It keeps its exact counts and is listed, since one odd speck
may explain the failure. The spectrum summed over the whole scan is exact too.

Most maps are estimates. If you name the bands that you'll report as you pack, their maps are exact. Please read
[Limits that could mislead a lab](#limits-that-could-mislead-a-lab) before you rely on a map.

## Packing a scan and drawing a map
Add the package to your project with `stet add DIR lab/specmap`, where DIR is this folder. This program packs a
scan, draws its chlorine map and lists its exceptions.

```stet
import lab/specmap { Shape }

fn main() {
  // 32 × 32 pixels of 1,024 channels, 10 eV each. One pixel has a chlorine peak at 2,620 eV.
  shape = Shape { width: 32, height: 32, channels: 1024, ev_per_channel: 10.0 }
  var counts = List.filled(shape.pixels() * shape.channels, u16(2))
  counts[(20 * 32 + 7) * 1024 + 262] = 40

  file = specmap.pack_counts(shape, counts)
  scan = specmap.open(file)
  chlorine = scan.band_map(2600.0, 2650.0)
  for point in scan.exceptions() {
    count = chlorine.at(point.x, point.y)
    Console.print("({point.x}, {point.y}) has {count} counts")  // (7, 20) has 48 counts
  }
}
```

Counts are 16-bit, with one pixel's spectrum after another's, row by row. A scan can have up to 65,536 channels,
and 2^20 pixels on a side.

A band has the channels whose centers lie in it or on its lower edge, and is refused if there are none. An edge
within a millionth of a channel's width of a center counts as on that center. `to_pgm()` turns a map into the
bytes of a gray picture, whose white is the map's highest count. Brightness follows the square root of the count.

| Call | What it does |
|-|-|
| `pack_counts(shape, counts)` | It packs a scan that's in memory. |
| `pack(shape, read, write)` | It packs a scan of any size. It calls `read` for 256 pixels at a time, in eight passes or a few more, and gives `write` the file in pieces. It fails if the scan changes meanwhile. |
| `pack_counts_with_bands(shape, bands, counts)`, `pack_with_bands(shape, bands, read, write)` | They do the same, and keep up to 32 bands exactly. If the bands are refused, they fail with `BadBands` before reading or writing anything. |
| `open(file)` | It checks a packed file, and fails if that's damaged. |
| `scan.band_map(low_ev, high_ev)`, `scan.channel_map(first, end)` | They return a band's map, leaving out its upper end. A map has `counts`, `at(x, y)`, `is_exact`, `exception_pixels`, and `to_pgm()` for a picture. |
| `scan.kept_bands`, `scan.kept_map(name)` | They give the kept bands as they were named, and one's exact map. An unknown name fails with `UnknownBand`. |
| `map.averaged(radius)` | It returns a new map, averaged over 1 to 32 pixels each way. Any other radius fails with `BadRadius`. |
| `scan.exceptions()` | It lists the pixels that were kept exactly. |
| `scan.spectrum(x, y)` | It returns one pixel's spectrum, as `:exact(counts)` or `:estimated(counts)`. |
| `scan.sum_spectrum`, `scan.basis`, `scan.shape` | They hold the exact totals, the basis spectra, and the size and energy scale. |

### Keeping a band exactly
A *kept band* has its raw count stored for every pixel, so even a faint film shows on its map.

```stet
import lab/specmap { KeptBand, Shape }

fn main() {
  // The top eight rows have a film, with one more count in each of chlorine's five channels.
  shape = Shape { width: 32, height: 32, channels: 1024, ev_per_channel: 10.0 }
  var counts = List.filled(shape.pixels() * shape.channels, u16(2))
  for pixel in 0..8 * 32 { counts[pixel * 1024..][260..265].fill(3) }

  bands = [KeptBand { name: "Cl", low_ev: 2600.0, high_ev: 2650.0 }]
  scan = specmap.open(specmap.pack_counts_with_bands(shape, bands, counts))
  map = scan.kept_map("Cl")
  Console.print("{map.at(0, 0)} against {map.at(0, 8)}")  // 15 against 10
  Console.print("exact: {map.is_exact}")  // exact: true

  smooth = map.averaged(3)
  Console.print("{smooth.at(0, 8).to_fixed(2)}, exact: {smooth.is_exact}")  // 12.14, exact: false
}
```

A band's name has 1 to 32 bytes, and can't be used twice. Bands may touch, overlap, nest or coincide.

A map is exact if each of its channels is in some kept band, and both of its edges are edges of kept bands. So the
overlap and the union of two bands are exact too. Every other map says that it's estimated, even if all of its
pixels are exceptions.

For the demo's part, eight bands for O, Al, S, Cl, Cr, Mn, Fe and Ni cost this much room:

| Counts a pixel | No band | Eight bands | Each band, for each pixel |
|-|-|-|-|
| 2,000 | 239,647 bytes | 665,372 bytes | 0.81 bytes |
| 10 | 59,418 bytes | 235,325 bytes | 0.34 bytes |

Two bands that overlap cost about as much as three that don't. Those eight add a fifth to a third to the packing
time, and nothing to its memory. Bands that cover the whole spectrum add 40% to 70%. A kept band's map draws faster
than an estimated one, and an estimated map that meets all eight takes three times as long as one that meets none.

### Averaging a map
A dim scan's exact maps are mostly grain. `averaged`, which ends the example above, gives each pixel the plain mean
of the square that reaches a radius each way from it. So a radius of 3 takes 7 × 7 pixels. An exception keeps its
exact counts instead.

Any map can be averaged, even an averaged one. The result has the same size, and always says that it's estimated.
Near an edge, the mean is over the part of the square that lies in the scan, so the radius may be larger than the
scan. Negative estimates are averaged as they are, and the means aren't rounded. A million pixels take 0.05 s at a
radius of 32, on four cores.

### The demo
demo/main.stet streams raw files through the package. Run these commands in this folder. They simulate a cracked
steel part with one pixel of chlorine, pack its 268 MB into 240 KB, and draw the crack's oxide and the speck.

    stet build demo/main.stet -o tmp/demo
    tmp/demo simulate tmp/part.raw
    tmp/demo pack tmp/part.raw tmp/part.smap
    tmp/demo draw tmp/part.smap 450 600 tmp/oxygen.pgm
    tmp/demo draw tmp/part.smap 2520 2720 tmp/chlorine.pgm

These keep two bands and draw them by name. Both ways of drawing say whether the map is exact, and average it if
they're given a radius.

    tmp/demo pack tmp/part.raw tmp/kept.smap --keep O:450:600 --keep Cl:2520:2720
    tmp/demo draw-kept tmp/kept.smap Cl tmp/chlorine.pgm
    tmp/demo draw-kept tmp/kept.smap O tmp/oxygen.pgm --radius 3

To pack a raw file of your own, give its `--width`, `--height` and `--channels`. Its counts have to be
little-endian, and its channels are taken to be 10 eV wide, from 0 eV.

On four cores, the same part at 1,024 × 1,024 × 2,048 (4 GiB) packs into 3.5 MB in 25 s and 34 MiB of memory. Only
the speck is listed, and a map takes 0.05 s.

## What packing does
### The noise test
A pixel is an exception if it fails this test against its mixture alone, or against the spectrum that would come
back for it with its kept counts. So a kept band never hides a speck, and may add a few exceptions.

Below, m is an estimate, which is taken as 0 for the noise if it's negative. A pixel fails if either of these is
true:
- In some window, its count is more than 6√m + 6 from the estimate. Windows are 1, 2, 4, 8… channels wide, and
  start at every multiple of half their width. So it takes 7 extra counts to stand out where there's no
  background, and 67 on a background of 100.
- Its channels scatter too much. With n for a channel's count, the sum of ((n − estimate)² − n) / (m + 1) is more
  than 36 above six of its standard deviations.

### Materials and particles
A file has 1 to 16 basis spectra. By the *size rule*, one after the first is kept only if it makes the file smaller.

To find them, packing sorts the pixels into *kinds* that share a spectrum, and then uses power iteration. The sorting
takes up to three passes, and a sample of up to 8 MiB, or 256 pixels if that's larger.

The *part* is all of the scan but its empty or nearly empty areas, which average at most 2 counts a pixel. A kind
that covers over a ninth of the part is a *material*. A *particle* is a pixel that clearly fails the noise test
against each material. Where particles cover at most a tenth of the part, or a tenth of a scan of one material, the
materials' spectra come first and owe nothing to them, however bright they are. Particles get later spectra if the
size rule allows, and are otherwise kept exactly.

Take a part of one material, with its particles kept exactly. On any band's map that hasn't been averaged, its clean
pixels add up to their raw count n, to within 6√n + 6, or 2% of n if that's more. That holds however much empty space
is around it, and for each of several materials that have a basis spectrum each, within the limits below.

### How a kept count is shared
The kept bands are cut at each other's edges into *pieces*, and a pixel has a count for each piece. Outside the
pieces, its spectrum is the mixture alone. Inside one, the count is shared among the channels in proportion to the
mixture. Maps agree with these spectra.

If the mixture has less than one count in the piece, or a negative total, it's first topped up to one. The top-up has
the shape of the first basis spectrum's positive values, or is even if that has none in the piece.

### The file's versions
A file has version 1 if it has no kept band. It has version 3 if the millionth that an edge is allowed changed a kept
band's channels, and otherwise version 2. Any file's kept bands have the channels that they were packed with, and so
has a map that runs from one of their edges to another. A copy of this package that's too old to know version 3
refuses it.

## Limits that could mislead a lab
### The list of exceptions
- **"Exceptions: 0" doesn't mean a clean part.** A dozen specks of one kind can earn a basis spectrum, and then none
  is listed. They still show on the maps.
- **A listed pixel isn't always a contaminant.** In a scan of more than 16 materials, those that get no spectrum are
  listed. In a scan of only a few hundred pixels, specks can skew the basis so that ordinary pixels are too.

### Estimated maps
- **An estimated map can lose an element or invent one over an area.** Whatever passes the noise test in every pixel
  is treated as noise. So a faint film may vanish, and faint particles may have their element spread over the
  material that they lie on. Both stay in the sum spectrum and on exact maps.
- **A map that's wider than a kept band is still an estimate.** It has only the mixture in its other channels.
- **Keeping a wide band can make a narrower map inside it worse than keeping none.** That map shows a share of the
  kept count, which may be another element's. Keep the narrow band too.
- **Rounding adds up over an area.** Each basis spectrum but a material's own, unless it's blank, may move its
  pixels' bands by up to half a count. On iron of 5 counts a pixel, with chlorine particles on 9% of it, the clean
  metal shows 619 counts of chlorine where it has 310.

### Dim scans
- **The size rule can blend materials.** A dim or very small material gets no spectrum if that would make the file
  larger. It then borrows another's, so it loses some of its own elements and shows some that it doesn't have. Keep
  those elements' bands, or bin neighboring pixels before you pack. The table below shows this for the demo's part.
- **The demo's doses are no guide to other parts, and more counts can blend materials that fewer kept apart.** One
  solder joint's nickel plating and glass were told apart at 40 and 120 counts a pixel, but blended from 50 to 110,
  because that file was smaller. At 100, the glass showed 17 counts of nickel where it has 0.4.
- **Below about 10 counts a pixel, materials may not be told apart at all.** Particles that share a line with one can
  then put a count or two of their other elements in its pixels. A part that dim may also be blended with the stray
  counts around it.

| Counts a pixel (`simulate --counts`) | Basis spectra | What the demo's oxygen, aluminum and sulfur maps show |
|-|-|-|
| 200 and up | 4 | Steel, oxide, sulfide and alumina each have their own peaks, to within about 1%. |
| 60 to 180 | 3 | The oxide looks like thin alumina. At 100, it shows 40% of its oxygen, and 16 counts of aluminum where it has 1. |
| 12 to 55 | 2 | The sulfide looks like alumina too. All three still stand out from the steel. |
| 11 and under | 1 | Every estimate has the same shape. Only the exceptions show another material. |

### Particles
- **A rare material may be taken for particles,** and then show the element of real ones. Counts can't tell the two
  apart if it covers a ninth of the part or less. The same goes for the steps by which two materials shade into each
  other. It's usually still kept apart from particles that are under half as common.
- **Nothing is promised if particles cover more than a tenth.** Dim materials can then show their element and lose
  their own. Compare a map's total with `sum_spectrum` to spot that.

### Averaged maps and pictures
- **Averaging smooths away a speck that isn't listed,** like any other pixel.
- **Averaging spreads a particle's element as far as the radius,** so many particles can look like a film. An
  exception also counts toward its neighbors' means, so an area's total has it about twice. Report an area, or look
  for particles, on the map that wasn't averaged.
- **One bright speck can black out the picture of a dim film,** since it sets the picture's white. Averaging doesn't
  dim a listed one. The map's counts are still right.

### The demo and the tests
- **The demo overwrites its input if that's also named as its output.**
- **Every scan in the tests is simulated.** None came from a real detector.

## What's proved, and what's only tested
### Proved
These hold for any scan whose `read` gives the same counts in every pass, and any kept bands that are accepted.
proved.stet and the claims in specmap.stet state them.
- **No failing pixel is lost.** Each pixel comes back with its exact counts, or as an estimate that's close enough to
  pass the noise test. The exact ones are those that `exceptions` lists, and on a `channel_map` each shows the sum of
  its raw counts.
- **No kept band hides a speck.** A pixel is listed if its mixture of basis spectra fails the noise test, even if its
  kept counts would make up the difference.
- **Exact maps are exact.** A `channel_map` says that it's exact just when the rule in "Keeping a band exactly" does,
  and then it has the raw count in every pixel. A kept band's map is exact, by its name or by its energies.
  `kept_map` refuses just the names that the file doesn't list.
- **The sum spectrum** that the opened file gives is each channel's exact total over the whole scan.
- **The size rule holds.** Leaving out any one basis spectrum after the first would make the file larger. So would
  keeping only the first, the first two, and so on. The sizes include the exceptions and the kept bands.
- A file that was written is never refused, and gives back the scan's shape and its kept bands, in order.

These are proved too:
- **Averaging** refuses just the radii outside 1 to 32. Its map has the same size, and never says that it's exact. A
  map with the same count in every pixel still has exactly that count. An exception keeps its counts, however often
  its map is averaged. The claims are in src/maps.stet.
- The noise test tries every channel, every window and the scatter, as `is_noise` in src/noise.stet defines them.
  That works in 32-bit floats, so its agreement with the formulas above is only tested.
- Checking a file's structure can't crash, whatever its bytes are, and no file with a wrong checksum is accepted.
- The buffers that `read` fills hold at most 16 MiB of counts in all, or 256 pixels if that's larger. The rest of
  packing's memory is only tested.

### Where the proofs stop
- They start from what `read` leaves in its buffer, and end at the bytes that are made for `write`. It's only tested
  that `read` is asked for the right pixels, and that `write` is given those bytes. So are the four packing calls,
  which are thin wrappers of `pack_scan`.
- They're about packing that succeeds. It's only tested that it ends, doesn't panic and doesn't refuse a scan that
  never changed. The same goes for `open` and later calls not panicking as they decode a file, even a forged one.
- They don't say that the file is small, or that only odd pixels are listed. They'd still hold if every pixel were an
  exception, or if only the first basis spectrum were ever kept.
- They hold one pixel at a time to the noise test, so they rule out none of the limits above.

### Checked on every call
- Every pass reads the same scan, going by a hash.
- Each value in a basis spectrum is one that the file can store exactly.
- The file has the size that its basis was chosen for. If every pass read the same counts, that's proved.

### Only tested
- Lone specks fail the noise test, from faint to blinding. Ordinary pixels don't, if each material has a basis
  spectrum.
- What "Materials and particles" says about particles holds, from a blank part to a bright one. The kinds are found
  in samples of the pixels, which could miss one.
- The materials are found, and those that clearly pay for a basis spectrum get one, up to 16. That's judged by an
  estimate, so a file can be a few percent larger than the best one, or by more where particles lie on several dim
  materials.
- An estimated map agrees with the estimated pixels' spectra.
- Energies pick the right channels, for `band_map` and for a kept band. Saved files of versions 2 and 3 open with
  their kept bands' channels.
- An estimate adds up to the raw count in each kept band, and that count is shared as described above.
- An averaged map has the plain mean in every pixel but the exceptions, and averaging doesn't panic.
- Bad bands are refused before anything is read or written, and good ones aren't.
- A scan that changes is refused, and what was written for it can't be opened.
- The memory that packing really uses doesn't grow with the pixels, whether none, some or all of them are exceptions.
- The bytes are the same on one core as on several.

The tests also compare every pixel with its raw counts in scans of up to 65,536 channels, with and without kept
bands, using a separate, plain version of the noise test.

To check all of this, run `stet prove --thorough`, and then `stet test --thorough --scripts`. AGENTS.md has a map of
the code and the tests.
