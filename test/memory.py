#!/usr/bin/env python3
# Measures the memory that packing takes when a scan has many exceptions. demo.py has blank scans.
from programs import Program


def pack(rows, channels, materials):
    """Returns the number of basis spectra, the share of exceptions, and the peak memory in MiB."""
    # Each core has scratch space of its own, so the limits below are for a given number.
    output, peak = program.measure("--rows", rows, "--channels", channels, "--materials", materials, cores=4)
    spectra, exceptions, size = map(int, output.split())
    print(f"{rows} rows of {channels} channels: {exceptions} exceptions, {size} bytes, {peak:.0f} MiB")
    return spectra, exceptions / (256 * rows), peak


def expect_no_growth(few_rows, many_rows, channels, materials, least_share):
    peaks = []
    for rows in few_rows, many_rows:
        spectra, share, peak = pack(rows, channels, materials)
        assert spectra == max(materials, 1) and share >= least_share, (spectra, share)
        peaks.append(peak)
    assert peaks[1] < peaks[0] + 6 and peaks[1] < 64, peaks


with Program("tests/streamed_scan.stet") as program:
    # Every pixel is an exception of the largest size, and the file is over 500 MiB.
    expect_no_growth(32, 512, channels=2048, materials=0, least_share=1)

    # The most basis spectra, and so the most rival files to measure.
    expect_no_growth(32, 128, channels=2048, materials=16, least_share=0.11)

    # Four million pixels, so that even a few bytes kept for each would show.
    expect_no_growth(64, 16384, channels=64, materials=2, least_share=0.11)

    # The same, but with one material, which is the ground for half a million particles.
    expect_no_growth(64, 16384, channels=64, materials=1, least_share=0.11)

    # The most channels, with every pixel an exception.
    _, share, peak = pack(2, 65536, materials=0)
    assert share == 1 and peak < 128, (share, peak)
