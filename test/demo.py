#!/usr/bin/env python3
# Runs the built demo at a real size, for what only it can show: threads, vector code and memory.
import os
import subprocess
import tempfile


def run(*args, cores=None):
    """Returns the demo's output, and its peak memory in MiB."""
    env = dict(os.environ, STET_CORES=cores) if cores else None
    child = subprocess.Popen([demo, *map(str, args)], cwd=folder, env=env, stdout=subprocess.PIPE, text=True)
    output = child.stdout.read()
    _, status, usage = os.wait4(child.pid, 0)
    assert status == 0, args
    return output, usage.ru_maxrss / 1024


def read(name):
    with open(os.path.join(folder, name), "rb") as file:
        return file.read()


def pack_blank(side, channels):
    """Packs a scan of zeros, which takes no room on disk, and returns the peak memory."""
    with open(os.path.join(folder, "blank.raw"), "wb") as file:
        file.truncate(side * side * channels * 2)
    return run("pack", "blank.raw", "blank.smap", "--width", side, "--height", side, "--channels", channels)[1]


with tempfile.TemporaryDirectory() as folder:
    demo = os.path.join(folder, "demo")
    subprocess.run(["stet", "build", "demo/main.stet", "-o", demo], check=True)

    # Four materials need four basis spectra, and the speck is the only exception.
    assert "(204, 128)" in run("simulate", "part.raw")[0]
    assert "basis spectra: 4, exceptions: 1\n" in run("pack", "part.raw", "part.smap")[0]

    # Having the steel's spectrum first may cost 5% over having the strongest first.
    assert len(read("part.smap")) <= 1.05 * 237_879

    # The speck is the one white pixel on the chlorine map, with the counts that the raw file has.
    output = run("draw", "part.smap", 2520, 2720, "chlorine.pgm")[0]
    speck = 128 * 256 + 204
    with open(os.path.join(folder, "part.raw"), "rb") as file:
        file.seek((speck * 2048 + 252) * 2)
        counts = sum(int.from_bytes(file.read(2), "little") for _ in range(20))
    assert counts == 250
    listed = f"(204, 128) was kept exactly: {counts} counts in this band\n"
    assert output == "this map is estimated\n" + listed, output
    shades = read("chlorine.pgm")[-256 * 256 :]
    assert [pixel for pixel, shade in enumerate(shades) if shade > 128] == [speck]

    run("pack", "part.raw", "one-core.smap", cores="1")
    assert read("one-core.smap") == read("part.smap")

    # With no kept band, the file has version 1. It's at most 3% larger than before layers were used.
    assert read("part.smap").startswith(b"SMAP\1") and len(read("part.smap")) <= 1.03 * 239_653

    # A dim scan is about as small as the best file with four spectra, three, two or one.
    sizes = [(200, 178_191, 182_083), (100, 133_611, 137_077), (20, 85_305, 85_307), (10, 65_894, 60_411)]
    for dose, best, before in sizes:
        run("simulate", "part.raw", "--counts", dose)
        output = run("pack", "part.raw", "dim.smap")[0]
        assert len(read("dim.smap")) <= min(1.05 * best, 1.03 * before), (dose, output)

    # In a bright scan, the oxide's many thicknesses still need only one spectrum.
    run("simulate", "part.raw", "--counts", 20_000)
    assert "basis spectra: 4, exceptions: 1\n" in run("pack", "part.raw", "bright.smap")[0]

    # A scan of 1 GiB takes no more memory than one of 64 MiB, and the most channels still fit.
    small, large, deep = pack_blank(128, 2048), pack_blank(512, 2048), pack_blank(32, 65536)
    print(f"peak memory: {small:.0f}, {large:.0f} and {deep:.0f} MiB")
    assert large < small + 16 and large < 64 and deep < 256
