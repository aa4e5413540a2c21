#!/usr/bin/env python3
# Runs the built demo with kept bands. demo.py runs it without, and pins the sizes that these add to.
import os
import subprocess
import tempfile

BANDS = "O:450:600 Al:1410:1570 S:2230:2390 Cl:2520:2720 Cr:5280:5550 Mn:5760:6040 Fe:6250:6550 Ni:7340:7620"
KEEP = [word for band in BANDS.split() for word in ("--keep", band)]


def run(*args, cores=None):
    """Returns the demo's output, and its peak memory in MiB."""
    env = dict(os.environ, STET_CORES=cores) if cores else None
    child = subprocess.Popen([demo, *map(str, args)], cwd=folder, env=env, stdout=subprocess.PIPE, text=True)
    output = child.stdout.read()
    _, status, usage = os.wait4(child.pid, 0)
    assert status == 0, args
    return output, usage.ru_maxrss / 1024


def read(name):
    with open(os.path.join(folder, name), "rb") as file:
        return file.read()


def pack_blank(side, channels, *options):
    """Packs a scan of zeros, which takes no room on disk, and returns the peak memory."""
    with open(os.path.join(folder, "blank.raw"), "wb") as file:
        file.truncate(side * side * channels * 2)
    size = ["--width", side, "--height", side, "--channels", channels]
    return run("pack", "blank.raw", "blank.smap", *size, *options)[1]


with tempfile.TemporaryDirectory() as folder:
    demo = os.path.join(folder, "demo")
    subprocess.run(["stet", "build", "demo/main.stet", "-o", demo], check=True)

    run("simulate", "part.raw")
    listed = "(204, 128) was kept exactly: 250 counts in this band\n"

    # Eight bands add at most a byte each for every pixel, and the speck is still listed.
    assert "basis spectra: 4, exceptions: 1\n" in run("pack", "part.raw", "kept.smap", *KEEP)[0]
    assert len(read("kept.smap")) <= 239_653 + 524_288
    assert run("draw-kept", "kept.smap", "Cl", "named.pgm")[0] == "this map is exact\n" + listed
    assert run("draw", "kept.smap", 2520, 2720, "chlorine.pgm")[0] == "this map is exact\n" + listed
    assert read("named.pgm") == read("chlorine.pgm")
    assert run("draw", "kept.smap", 2520, 2700, "narrow.pgm")[0].startswith("this map is estimated\n")

    # The speck keeps its counts on an averaged map, and is still the one bright pixel.
    output = run("draw-kept", "kept.smap", "Cl", "averaged.pgm", "--radius", 7)[0]
    assert output == "this map is estimated\n" + listed
    shades = read("averaged.pgm")[-256 * 256 :]
    assert [pixel for pixel, shade in enumerate(shades) if shade > 128] == [128 * 256 + 204]

    run("pack", "part.raw", "one-core.smap", *KEEP, cores="1")
    assert read("one-core.smap") == read("kept.smap")

    # A film of 15 counts in the corner of a ground of 10 is averaged alike by name and by energies.
    with open(os.path.join(folder, "film.raw"), "wb") as file:
        for pixel in range(32 * 32):
            chlorine = b"\3\0" if pixel % 32 < 8 and pixel // 32 < 8 else b"\2\0"
            file.write(b"\2\0" * 260 + chlorine * 5 + b"\2\0" * 759)
    run("pack", "film.raw", "film.smap", "--width", 32, "--height", 32, "--channels", 1024, "--keep", "Cl:2600:2650")
    assert run("draw-kept", "film.smap", "Cl", "named.pgm", "--radius", 1)[0] == "this map is estimated\n"
    assert run("draw", "film.smap", 2600, 2650, "chlorine.pgm", "--radius", 1)[0] == "this map is estimated\n"
    assert read("named.pgm") == read("chlorine.pgm")
    shades = read("named.pgm").removeprefix(b"P5\n32 32\n255\n")
    assert len(shades) == 32 * 32 and [shades[i * 32 + i] for i in (0, 7, 31)] == [255, 230, 208]

    for args, status, message in [
        (["draw-kept", "film.smap", "Cl", "refused", "--radius", "33"], 1, "from 1 to 32 pixels, not 33"),
        (["draw", "film.smap", "2600", "2650", "refused", "--radius", "0"], 1, "from 1 to 32 pixels, not 0"),
        (["draw", "film.smap", "2600", "2650", "refused", "--radius", "-1"], 1, "from 1 to 32 pixels, not -1"),
        (["draw-kept", "kept.smap", "Br", "refused"], 1, "no kept band named"),
        (["pack", "part.raw", "refused", "--keep", "Cl:2601:2609"], 1, "no channel in the kept band"),
        (["pack", "part.raw", "refused", "--keep", "Cl:2600"], 2, "NAME:LOW_EV:HIGH_EV"),
    ]:
        refusal = subprocess.run([demo, *args], cwd=folder, capture_output=True, text=True)
        assert refusal.returncode == status and message in refusal.stderr, refusal
        assert not os.path.exists(os.path.join(folder, "refused"))

    # At 10 counts a pixel, the bands add at most half as much.
    run("simulate", "part.raw", "--counts", 10)
    run("pack", "part.raw", "kept.smap", *KEEP)
    assert len(read("kept.smap")) <= 60_411 + 262_144

    # A scan of 1 GiB takes no more memory than one of 64 MiB.
    small, large = pack_blank(128, 2048, *KEEP), pack_blank(512, 2048, *KEEP)
    assert large < small + 16 and large < 64, (small, large)
