#!/usr/bin/env python3
# Runs the built demo with kept bands. demo.py runs it without.
import struct

from programs import Demo

BANDS = "O:450:600 Al:1410:1570 S:2230:2390 Cl:2520:2720 Cr:5280:5550 Mn:5760:6040 Fe:6250:6550 Ni:7340:7620"
KEEP = [word for band in BANDS.split() for word in ("--keep", band)]

with Demo() as demo:
    demo.run("simulate", "part.raw")
    listed = "(204, 128) was kept exactly: 250 counts in this band\n"

    # Eight bands add at most a byte each for every pixel, and the speck is still listed.
    assert "basis spectra: 4, exceptions: 1\n" in demo.run("pack", "part.raw", "kept.smap", *KEEP)
    assert len(demo.read("kept.smap")) <= 239_653 + 8 * 256 * 256
    assert demo.run("draw-kept", "kept.smap", "Cl", "named.pgm") == "this map is exact\n" + listed
    assert demo.run("draw", "kept.smap", 2520, 2720, "chlorine.pgm") == "this map is exact\n" + listed
    assert demo.read("named.pgm") == demo.read("chlorine.pgm")
    assert demo.run("draw", "kept.smap", 2520, 2700, "narrow.pgm").startswith("this map is estimated\n")

    # The speck keeps its counts on an averaged map, and is still the one bright pixel.
    output = demo.run("draw-kept", "kept.smap", "Cl", "averaged.pgm", "--radius", 7)
    assert output == "this map is estimated\n" + listed
    assert demo.bright_pixels("averaged.pgm") == [128 * 256 + 204]

    demo.run("pack", "part.raw", "one-core.smap", *KEEP, cores=1)
    assert demo.read("one-core.smap") == demo.read("kept.smap")

    # A film of 15 counts in the corner of a ground of 10 is averaged alike by name and by energies.
    with open(demo.folder / "film.raw", "wb") as file:
        for pixel in range(32 * 32):
            chlorine = b"\3\0" if pixel % 32 < 8 and pixel // 32 < 8 else b"\2\0"
            file.write(b"\2\0" * 260 + chlorine * 5 + b"\2\0" * 759)
    size = ["--width", 32, "--height", 32, "--channels", 1024]
    demo.run("pack", "film.raw", "film.smap", *size, "--keep", "Cl:2600:2650")
    assert demo.run("draw-kept", "film.smap", "Cl", "named.pgm", "--radius", 1) == "this map is estimated\n"
    assert demo.run("draw", "film.smap", 2600, 2650, "chlorine.pgm", "--radius", 1) == "this map is estimated\n"
    assert demo.read("named.pgm") == demo.read("chlorine.pgm")
    shades = demo.read("named.pgm").removeprefix(b"P5\n32 32\n255\n")
    assert len(shades) == 32 * 32 and [shades[i * 32 + i] for i in (0, 7, 31)] == [255, 230, 208]

    for args, status, message in [
        (["draw-kept", "film.smap", "Cl", "refused", "--radius", "33"], 1, "from 1 to 32 pixels, not 33"),
        (["draw", "film.smap", "2600", "2650", "refused", "--radius", "0"], 1, "from 1 to 32 pixels, not 0"),
        (["draw", "film.smap", "2600", "2650", "refused", "--radius", "-1"], 1, "from 1 to 32 pixels, not -1"),
        (["draw-kept", "kept.smap", "Br", "refused"], 1, "no kept band named"),
        (["pack", "part.raw", "refused", "--keep", "Cl:2601:2609"], 1, "no channel in the kept band"),
        (["pack", "part.raw", "refused", "--keep", "Cl:2600"], 2, "NAME:LOW_EV:HIGH_EV"),
    ]:
        demo.expect_refusal(args, status, message)
        assert not (demo.folder / "refused").exists()

    # A band's name may have a colon, and the band may start below the scan.
    counts = [1 + pixel + channel for pixel in range(4) for channel in range(8)]
    (demo.folder / "tiny.raw").write_bytes(struct.pack("<32H", *counts))
    pack_tiny = ["pack", "tiny.raw", "tiny.smap", "--width", 2, "--height", 2, "--keep", "Cl:Kα:-50:25"]
    demo.run(*pack_tiny, "--channels", 8)
    packed = demo.read("tiny.smap")
    assert struct.pack("<BddB", 1, -50, 25, 6) + "Cl:Kα".encode() in packed
    assert demo.run("draw-kept", "tiny.smap", "Cl:Kα", "tiny.pgm") == "this map is exact\n"
    assert demo.read("tiny.pgm") == b"P5\n2 2\n255\n" + bytes([161, 198, 228, 255])

    # A raw scan of the wrong size is refused, and the packed file is left as it was.
    message = "the raw scan's size doesn't match its width, height and channels"
    demo.expect_refusal([*pack_tiny, "--channels", 9], 1, message)
    assert demo.read("tiny.smap") == packed

    # At 10 counts a pixel, the bands add at most half as much.
    demo.run("simulate", "part.raw", "--counts", 10)
    demo.run("pack", "part.raw", "kept.smap", *KEEP)
    assert len(demo.read("kept.smap")) <= 60_411 + 4 * 256 * 256

    # A scan of 1 GiB takes no more memory than one of 64 MiB.
    small, large = demo.pack_blank(128, 2048, *KEEP), demo.pack_blank(512, 2048, *KEEP)
    assert large < small + 16 and large < 64, (small, large)
