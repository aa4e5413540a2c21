# Notes

## Open questions about the spec
1. **In a very dim scan, should the first basis spectrum be the background's?** It's the strongest one now.
   At about 5 counts a pixel or fewer, a few dozen bright particles of one kind can be the strongest. The
   background then passes the noise test without a spectrum of its own, so its counts show as the particles'
   element (README.md, "Dim scans"). Always putting the background first would mend those maps. But it would
   often keep a spectrum that makes the file larger, which goes against the size rule's intent.
2. **Does the size rule cover every choice of spectra?** A file is compared with those that lack one
   spectrum, and those that stop at an earlier one. Leaving out two from the middle could still be smaller.
   Trying every choice would mean measuring up to 32,767 files.

## Rules that must always hold
1. A pixel that fails the noise test comes back with its exact counts, in its spectrum and on every map.
2. A lone contaminant that stands clear of the noise is never smoothed away.
3. The spectrum summed over the whole scan comes back exactly.
4. Every basis spectrum after the first makes the file, as it's really written, smaller, counting the
   exceptions. The file with that spectrum left out and the others kept is larger, and so is the file with
   only the spectra before it.
5. Packing a scan with more pixels takes no more memory.
6. A band's map shows what the pixels' own spectra hold in that band.
7. A damaged file, or a scan that changes while it's being packed, is refused and never gives a wrong map.

## Other rules that a user would notice
- A basis spectrum is judged in the finished file, and not as it's added. Three materials can fail every
  pixel with one spectrum and with two, and none with three.
- The first basis spectrum is always kept, even if a file of blank maps would be smaller.
- The size rule holds for a faint, widespread difference too. If too few pixels fail the noise test to pay
  for its basis spectrum, it gets none, and those that do fail are listed as exceptions.
- A file has at most 16 basis spectra. In a scan with more materials than that, the pixels that they can't
  explain become exceptions, so the file grows and nothing is lost.
- If a basis spectrum makes no difference to the file's size, it's dropped.
- A contaminant that's common enough to pay for a basis spectrum gets one. Its pixels then pass the noise
  test, so they show on maps but aren't listed as exceptions. In a tiny scan, one very bright pixel can do that.
- A bright or odd pixel that holds over a sixteenth of the scan's counts in its own channels is left out when
  the basis is found, even if a spectrum for it would pay. That takes one to four more passes.
- An estimate can be slightly negative, and isn't raised to zero, which would bias an area's average.
- A band has the channels whose centers lie in it. One with no channel is refused, and isn't drawn blank.
- A picture's white is the map's highest count, or one count if that's more. Its brightness follows the
  square root of the count.
- If packing fails, what was written so far can't be opened.
