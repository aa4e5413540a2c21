#!/usr/bin/env python3
# Runs the built demo at a real size, for what only it can show: threads, vector code and memory.
from programs import Demo

# The most bytes that the part may pack into, by its counts a pixel. Each is a few percent over the
# smallest file that's known, with four basis spectra at 2,000 and 200, and then three, two and one.
MOST_BYTES = {2000: 246_842, 200: 187_100, 100: 140_291, 20: 87_866, 10: 62_223}

with Demo() as demo:
    # Four materials need four basis spectra, and the speck is the only exception.
    assert "(204, 128)" in demo.run("simulate", "part.raw")
    assert "basis spectra: 4, exceptions: 1\n" in demo.run("pack", "part.raw", "part.smap")
    assert len(demo.read("part.smap")) <= MOST_BYTES[2000]

    # With no kept band, the file has version 1.
    assert demo.read("part.smap").startswith(b"SMAP\1")

    # The speck is the one white pixel on the chlorine map, with the counts that the raw file has.
    output = demo.run("draw", "part.smap", 2520, 2720, "chlorine.pgm")
    speck = 128 * 256 + 204
    with open(demo.folder / "part.raw", "rb") as file:
        file.seek((speck * 2048 + 252) * 2)
        counts = sum(int.from_bytes(file.read(2), "little") for _ in range(20))
    assert counts == 250
    listed = f"(204, 128) was kept exactly: {counts} counts in this band\n"
    assert output == "this map is estimated\n" + listed, output
    assert demo.bright_pixels("chlorine.pgm") == [speck]

    demo.run("pack", "part.raw", "one-core.smap", cores=1)
    assert demo.read("one-core.smap") == demo.read("part.smap")

    for dose in 200, 100, 20, 10:
        demo.run("simulate", "part.raw", "--counts", dose)
        output = demo.run("pack", "part.raw", "dim.smap")
        assert len(demo.read("dim.smap")) <= MOST_BYTES[dose], (dose, output)

    # In a bright scan, the oxide's many thicknesses still need only one spectrum.
    demo.run("simulate", "part.raw", "--counts", 20_000)
    assert "basis spectra: 4, exceptions: 1\n" in demo.run("pack", "part.raw", "bright.smap")

    # A scan of 1 GiB takes no more memory than one of 64 MiB, and the most channels still fit.
    small, large, deep = demo.pack_blank(128, 2048), demo.pack_blank(512, 2048), demo.pack_blank(32, 65536)
    print(f"peak memory: {small:.0f}, {large:.0f} and {deep:.0f} MiB")
    assert large < small + 16 and large < 64 and deep < 256
