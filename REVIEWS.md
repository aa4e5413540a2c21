# Reviews

## 2027-01-07, at b71e0b3
Three bugs, none of which loses a count that the file promises to keep.

In the inputs, channel c is centered on 10c eV, and pixels are numbered row by row from 0. Every count has
Poisson noise, so another seed gives slightly different figures. No band is kept unless a case says so.

### Bugs
**1. On a dim part of two materials, particles make all of it show their element.**
- Input: 128 × 128 pixels of 1,024 channels, with 30 counts a pixel, of which 5% are spread evenly over all
  channels. The rest are spread evenly over channels 630 to 649 (iron) in the top 96 rows, and over 145 to 154
  (aluminum) in the other 32. Every 211th pixel, from pixel 0, has 1,000 more counts over channels 255 to 269
  (chlorine). That's 78 particles, on 0.5% of the scan. Add up `channel_map(255, 270)` over the other pixels.
- Right answer: about their raw count, 342. Rule 8 in NOTES.md says that such particles never make the ground
  show their element, and none of the three limits in README.md's "Particles" applies. (Its bound of 6√n + 6 is
  only given for one material.) Without the particles, the map is within 4% of the raw count.
- What it did: **6,508, which is 19 times too much**, and looks like a chlorine film on both materials. The file
  has two basis spectra, iron and aluminum are told apart, and all 78 particles are listed.
- Three seeds of five did that. In the other two the particles got a third spectrum, and the map showed 15 to 18
  times too much. It fades with the dose: with particles of 200 counts in every 307th pixel, it's 4 times at 40
  counts a pixel, and 2 times at 100. A kept chlorine band is right.

**2. On a bright scan, ordinary pixels are listed as exceptions, though each material has a basis spectrum.**
- Input: 128 × 128 pixels of 2,048 channels, with 20,000 counts a pixel and no contaminant. The spectra are made
  as by `spectrum_of` in demo/specimen.stet, with a background of 0.3. The top 64 rows are silicon, with one line
  at 1,740 eV (share 0.7). The others are molybdenum, with lines at 2,293 and 17,479 eV (0.35 each).
- Right answer: no exception, or hardly any. README.md says that ordinary pixels don't fail the noise test if
  each material has a basis spectrum, and SPEC.md keeps only errors that are too large for counting noise. A scan
  of either material alone has none.
- What it did: two basis spectra, and **132, 115 and 101 exceptions** with three seeds. In the last, all were in
  the silicon. A real speck would be one among a hundred false ones. The file has 126 to 149 KB, where such scans
  with no false exception have about 50.
- At 10,000 counts there were 87. At 50,000, with a background of 0.05 and the lines scaled up to match, there
  were 336.

**3. With 18 materials, no basis spectrum is added, and every pixel becomes an exception.**
- Input: 144 × 144 pixels of 1,024 channels, with 2,000 counts a pixel, of which 30% are spread evenly over all
  channels. Material i, from 0 to 17, fills rows 8i to 8i + 7, and has the rest of its counts spread evenly over
  the ten channels from 100 + 30i.
- Right answer: 16 basis spectra, and about 2,304 exceptions for the two materials that are left over. README.md
  says that materials which clearly pay for a spectrum get one, and that a file can be a few percent larger than
  the best. With the last two stripes made of the first two materials, the file has 286,328 bytes. Keeping those
  2,304 pixels exactly, at 328 bytes each, would make that about 1.05 MB.
- What it did: **one basis spectrum, all 20,736 pixels listed, and 6,794,224 bytes.** So the list can't point to
  a speck, and averaging a map changes nothing. The counts are all right.
- With 17 stripes (136 × 136) it kept 16 spectra, but listed 15,386 pixels where one stripe has 1,088, and wrote
  5.1 MB. With 16 stripes (128 × 128) it listed none, and wrote 245 KB.

### For the owner to decide
1. **Averaging smooths away a lone speck if its element is common somewhere else.** Take 64 × 64 pixels with 2
   counts in each of 1,024 channels and no noise, and keep "Cl" from 2,600 to 2,650 eV. Pixel (40, 40) has 40
   counts in channel 262. It's listed, and shows 48 at a radius of 7. Now give the 8 × 8 pixels in the top left
   corner the same peak. Chlorine gets a basis spectrum, nothing is listed, and (40, 40) shows 10.17 on a ground
   of 10. That's the ticket's plain mean, but rule 2 in NOTES.md says "never". It belongs with open question 1.
2. **Listed pixels aren't averaged,** though the ticket asks for the plain mean everywhere (open question 1). With
   bugs 2 and 3, that includes pixels that hold no contaminant.
3. **Dim materials are blended without warning** (README.md, "Dim scans"). Take bug 1's materials in 64 rows each,
   at 40 counts a pixel, with 30% background and no particles. Both halves look the same, and the aluminum shows
   116,478 counts of iron where it has 1,927. The map says only that it's estimated, as good ones do too.
4. **Particles on over a tenth of the scan can replace the ground** ("Particles"). Take bug 1's iron alone, at 3
   counts a pixel, with a particle in every fourth pixel. The ground shows 35,341 counts of chlorine where it has
   27, and 1,557 of iron where it has 35,184.
5. **Rounding can do more than README.md's example suggests** ("Particles"). That doubles the ground's chlorine. In
   one random scan at 3 counts a pixel, with particles on 9%, it showed 1,184 counts in a channel that has 52.
6. **The demo overwrites its input if it's named as the output too.** `pack t.raw t.raw` succeeds, and the raw
   scan is gone. `draw u.smap 100 700 u.smap` replaces the packed file with the picture.

### What else was tried, and held
- 100,000 small random scans, from one pixel and one channel up, with blank and saturated pixels and up to 32
  overlapping kept bands. None panicked. Every pixel was exact or passed a plain noise test, maps agreed with the
  pixels' spectra, and the averages that were sampled agreed with a plain mean.
- 681 random grounds of one material, from 0.05 to 20,000 counts a pixel, with up to 25 kinds of particle on up
  to a tenth. All met README.md's bound, with its allowance for rounding.
- 650 random scans of 2 to 15 materials, which led to bugs 1 and 2.
- A small file with a bit flipped in each byte, and cut at each length, and a raw scan that was edited while it
  was packed. All were refused, as were bad radii and a band with no channel.
- Time, at 256 × 256 × 2,048: 1.8 s for the demo's part, and 4.5 s for 16 materials. The slowest was 17 s, for 16
  materials at 70 counts a pixel.
