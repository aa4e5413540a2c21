# Reviews

## 2027-01-07, at b71e0b3
Three bugs, none of which loses a count that the file promises to keep.

In the inputs, channel c is centered on 10c eV, and pixels are numbered row by row from 0. Every count has
Poisson noise, so another seed gives slightly different figures. No band is kept unless a case says so.

### Bugs
**1. On a dim part of two materials, particles make all of it show their element.**
- Input: 128 × 128 pixels of 1,024 channels, with 30 counts a pixel, of which 5% are spread evenly over all
  channels. The rest are spread evenly over channels 630 to 649 (iron) in the top 96 rows, and over 145 to 154
  (aluminum) in the other 32. Every 211th pixel, from pixel 0, has 1,000 more counts over channels 255 to 269
  (chlorine). That's 78 particles, on 0.5% of the scan. Add up `channel_map(255, 270)` over the other pixels.
- Right answer: about their raw count, 342. Rule 8 in NOTES.md says that such particles never make the ground
  show their element, and none of the three limits in README.md's "Particles" applies. (Its bound of 6√n + 6 is
  only given for one material.) Without the particles, the map is within 4% of the raw count.
- What it did: **6,508, which is 19 times too much**, and looks like a chlorine film on both materials. The file
  has two basis spectra, iron and aluminum are told apart, and all 78 particles are listed.
- Three seeds of five did that. In the other two the particles got a third spectrum, and the map showed 15 to 18
  times too much. It fades with the dose: with particles of 200 counts in every 307th pixel, it's 4 times at 40
  counts a pixel, and 2 times at 100. A kept chlorine band is right.

**2. On a bright scan, ordinary pixels are listed as exceptions, though each material has a basis spectrum.**
- Input: 128 × 128 pixels of 2,048 channels, with 20,000 counts a pixel and no contaminant. The spectra are made
  as by `spectrum_of` in demo/specimen.stet, with a background of 0.3. The top 64 rows are silicon, with one line
  at 1,740 eV (share 0.7). The others are molybdenum, with lines at 2,293 and 17,479 eV (0.35 each).
- Right answer: no exception, or hardly any. README.md says that ordinary pixels don't fail the noise test if
  each material has a basis spectrum, and SPEC.md keeps only errors that are too large for counting noise. A scan
  of either material alone has none.
- What it did: two basis spectra, and **132, 115 and 101 exceptions** with three seeds. In the last, all were in
  the silicon. A real speck would be one among a hundred false ones. The file has 126 to 149 KB, where such scans
  with no false exception have about 50.
- At 10,000 counts there were 87. At 50,000, with a background of 0.05 and the lines scaled up to match, there
  were 336.

**3. With 18 materials, no basis spectrum is added, and every pixel becomes an exception.**
- Input: 144 × 144 pixels of 1,024 channels, with 2,000 counts a pixel, of which 30% are spread evenly over all
  channels. Material i, from 0 to 17, fills rows 8i to 8i + 7, and has the rest of its counts spread evenly over
  the ten channels from 100 + 30i.
- Right answer: 16 basis spectra, and about 2,304 exceptions for the two materials that are left over. README.md
  says that materials which clearly pay for a spectrum get one, and that a file can be a few percent larger than
  the best. With the last two stripes made of the first two materials, the file has 286,328 bytes. Keeping those
  2,304 pixels exactly, at 328 bytes each, would make that about 1.05 MB.
- What it did: **one basis spectrum, all 20,736 pixels listed, and 6,794,224 bytes.** So the list can't point to
  a speck, and averaging a map changes nothing. The counts are all right.
- With 17 stripes (136 × 136) it kept 16 spectra, but listed 15,386 pixels where one stripe has 1,088, and wrote
  5.1 MB. With 16 stripes (128 × 128) it listed none, and wrote 245 KB.

### For the owner to decide
1. **Averaging smooths away a lone speck if its element is common somewhere else.** Take 64 × 64 pixels with 2
   counts in each of 1,024 channels and no noise, and keep "Cl" from 2,600 to 2,650 eV. Pixel (40, 40) has 40
   counts in channel 262. It's listed, and shows 48 at a radius of 7. Now give the 8 × 8 pixels in the top left
   corner the same peak. Chlorine gets a basis spectrum, nothing is listed, and (40, 40) shows 10.17 on a ground
   of 10. That's the ticket's plain mean, but rule 2 in NOTES.md says "never". It belongs with open question 1.
2. **Listed pixels aren't averaged,** though the ticket asks for the plain mean everywhere (open question 1). With
   bugs 2 and 3, that includes pixels that hold no contaminant.
3. **Dim materials are blended without warning** (README.md, "Dim scans"). Take bug 1's materials in 64 rows each,
   at 40 counts a pixel, with 30% background and no particles. Both halves look the same, and the aluminum shows
   116,478 counts of iron where it has 1,927. The map says only that it's estimated, as good ones do too.
4. **Particles on over a tenth of the scan can replace the ground** ("Particles"). Take bug 1's iron alone, at 3
   counts a pixel, with a particle in every fourth pixel. The ground shows 35,341 counts of chlorine where it has
   27, and 1,557 of iron where it has 35,184.
5. **Rounding can do more than README.md's example suggests** ("Particles"). That doubles the ground's chlorine. In
   one random scan at 3 counts a pixel, with particles on 9%, it showed 1,184 counts in a channel that has 52.
6. **The demo overwrites its input if it's named as the output too.** `pack t.raw t.raw` succeeds, and the raw
   scan is gone. `draw u.smap 100 700 u.smap` replaces the packed file with the picture.

### What else was tried, and held
- 100,000 small random scans, from one pixel and one channel up, with blank and saturated pixels and up to 32
  overlapping kept bands. None panicked. Every pixel was exact or passed a plain noise test, maps agreed with the
  pixels' spectra, and the averages that were sampled agreed with a plain mean.
- 681 random grounds of one material, from 0.05 to 20,000 counts a pixel, with up to 25 kinds of particle on up
  to a tenth. All met README.md's bound, with its allowance for rounding.
- 650 random scans of 2 to 15 materials, which led to bugs 1 and 2.
- A small file with a bit flipped in each byte, and cut at each length, and a raw scan that was edited while it
  was packed. All were refused, as were bad radii and a band with no channel.
- Time, at 256 × 256 × 2,048: 1.8 s for the demo's part, and 4.5 s for 16 materials. The slowest was 17 s, for 16
  materials at 70 counts a pixel.

## 2027-01-07, at 6025db0
A second look at the same code, where the review above didn't go. Its bugs weren't tried again. There are two
more, both in the estimated maps of a small part on an otherwise empty scan. Neither loses a count that the file
promises to keep.

The inputs follow the same conventions. *Iron* is spread evenly over channels 630 to 649, but for a *background*
share that's spread over all channels. *Chlorine* is spread evenly over channels 255 to 269. *The small part* is
the 40 × 40 pixels in the top left corner of a scan of 128 × 128 pixels and 1,024 channels, and no other pixel has
any counts. Its own pixels are numbered row by row, from 0 to 1,599.

### Bugs
**1. Particles on a small, dim part turn its iron into chlorine, and none of them is listed.**
- Input: the small part is iron, at 30 counts a pixel with a background of 30%. Every 11th of its pixels, from 0,
  has 100 more counts of chlorine. That's 146 particles, on 9% of the part and 0.9% of the scan. Add up
  `channel_map(255, 270)` and `channel_map(630, 650)` over the part's other 1,454 pixels.
- Right answer: about their raw counts, which are 168 of chlorine and 30,916 of iron. NOTES.md says of a part that
  fills under an eighth of an otherwise empty scan that "its maps are right". Rule 8 says that particles never make
  the ground show their element or lose its own, and README.md's limit of a tenth isn't reached even if the whole
  part counts as particles. The same pixels, packed as a scan of 40 × 40, show 335 and 30,796.
- What it did: **24,358 counts of chlorine, which is 145 times too much, and 13,755 of iron, which is under half.**
  The clean metal seems to hold more chlorine than iron. The file has two basis spectra and no exception, so
  nothing warns of it.
- Five seeds of five gave that (24,132 to 24,722), and so did a scan and a part of twice the side. With one stray
  count a pixel around the part, it shows 18,485. A part of 56 × 56 shows 56,115 where it has 343.
- The maps are right with no particles, or at 40 counts a pixel, and so is a kept chlorine band.

**2. Particles that are all listed still put their element on a small part, even a bright one.**
- Input: the small part is iron, at 2,000 counts a pixel with a background of 5%. Every 101st of its pixels, from
  0, has 300 more counts of chlorine, which makes 16 particles. Add up the chlorine map over the part's others.
- Right answer: their raw count, 2,285, to within 293. That's README.md's bound for one material whose particles
  are kept exactly, and again NOTES.md says that such a part's maps are right.
- What it did: **2,953**, with all 16 particles listed. At 30 counts a pixel it shows 156 where it has 35, and the
  same pixels as a scan of 40 × 40 show 35.
- It can show an element that those pixels don't have at all. Take no background, and give every 13th pixel 500
  more counts, in the 15 channels from 255, 315, 375, 435 and 495 in turn. All 124 particles are listed, and the
  rest of the part shows **864 counts of chlorine where it has none**. As a scan of 40 × 40, it shows 0.
- This is much milder than bug 1. It looks like the first review's bug 1, but needs neither two materials nor a
  dim scan.

### For the owner to decide
1. **One speck blacks out the averaged picture of a dim film** (README.md, "Averaging a map"). In the averaging
   ticket's case 5, the film's median shade is 218 and the ground's is 146. Give pixel (10, 10) 100 more counts in
   the band, and they're 22 and 15. With 2,000 more, they're 5 and 3. The counts are right, but the picture no
   longer shows the outline that the ticket asked for.
2. **Faint particles become a film** ("Particles"). Take 128 × 128 pixels of iron, at 20 counts with a background
   of 30%, and give every 11th pixel 8 counts of chlorine. Only 50 of the 1,490 are listed. The particles show
   2,116 of their 12,077 counts, and the clean pixels show 10,341 where they have 1,414.
3. **A dozen specks of one kind can empty the list of exceptions** (NOTES.md). Take the demo's steel at 2,000
   counts a pixel, with specks of 300 counts at 2,622 eV. In 32 × 32 pixels, 8 specks are all listed, and of 12
   none is. In 128 × 128, that happens between 20 and 40. The size rule asks for it, but "exceptions: 0" reads
   like a clean part.
4. **A map inside a wide kept band can show its neighbor's element** ("Kept bands"). Take 128 × 128 pixels with
   200 counts spread over all 1,024 channels, and 5 more over channels 226 to 235 (sulfur) in the top 16 rows. Keep
   2,200 to 2,750 eV. Those rows show 11,093 counts from 2,550 to 2,750 eV (chlorine), where they have 8,029. With
   no band kept they show 8,149, so keeping the band made this map worse.
5. **A band's edge can miss the channel that's centered on it.** With 10.1 eV a channel, channel 258 is centered
   on 2,605.8 eV, but `energy_of` gives 2605.7999999999997. A band kept from 2,605.8 to 2,646.2 eV leaves it out,
   so a pixel with 5 counts there shows 0 on a map that says it's exact. Over a fifth of the channels are like
   that at 10.1 or 0.3 eV, and none was at 10, 2.5 or 0.1.

### What else was tried, and held
- 871 random scans of one material, with uneven brightness, up to 97% empty pixels and up to five kinds of
  particle. These led to both bugs. Every large miss was in a scan that was at least 80% empty.
- 668 random scans of 1 to 10 materials, each packed with and without up to 32 kept bands. The bands never changed
  the number of basis spectra, and added at most 27 exceptions to 9,216 pixels. None took over 13 passes.
- On bright scans: up to 128 saturated pixels, clipped peaks, a huge zero peak, peaks that drift by 60 eV, no noise
  at all, and 30 kinds of particle on up to four materials. At most six ordinary pixels were listed.
- The demo's part from 200 to 300,000 counts a pixel, which always had four spectra and only the speck listed.
- README.md's three examples, from another project after `stet add`. Infinite, NaN and reversed energies.
- The demo with links, pipes, a folder as its output, a packed file twice over, and band names with colons, commas
  and Greek. Each worked or was refused clearly, and a refused pack left the old file as it was.
- Time: scans of 2^20 × 1 and 1 × 2^20 pixels average in 0.02 s, and 32 × 32 × 65,536 packs in 4 s. Asking for
  every spectrum of 256 × 256 pixels takes 0.8 s, or 3.8 s with 32 overlapping bands.
