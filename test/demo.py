#!/usr/bin/env python3
# Runs the built demo at a real size, for what only it can show: threads, vector code and memory.
import hashlib
import os
import subprocess
import tempfile

BANDS = "O:450:600 Al:1410:1570 S:2230:2390 Cl:2520:2720 Cr:5280:5550 Mn:5760:6040 Fe:6250:6550 Ni:7340:7620"
KEEP = [word for band in BANDS.split() for word in ("--keep", band)]


def run(*args, cores=None):
    """Returns the demo's output, and its peak memory in MiB."""
    env = dict(os.environ, STET_CORES=cores) if cores else None
    child = subprocess.Popen([demo, *map(str, args)], cwd=folder, env=env, stdout=subprocess.PIPE, text=True)
    output = child.stdout.read()
    _, status, usage = os.wait4(child.pid, 0)
    assert status == 0, args
    return output, usage.ru_maxrss / 1024


def read(name):
    with open(os.path.join(folder, name), "rb") as file:
        return file.read()


def fingerprint(name):
    return len(read(name)), hashlib.sha256(read(name)).hexdigest()[:16]


def pack_blank(side, channels, *options):
    """Packs a scan of zeros, which takes no room on disk, and returns the peak memory."""
    with open(os.path.join(folder, "blank.raw"), "wb") as file:
        file.truncate(side * side * channels * 2)
    size = ["--width", side, "--height", side, "--channels", channels]
    return run("pack", "blank.raw", "blank.smap", *size, *options)[1]


with tempfile.TemporaryDirectory() as folder:
    demo = os.path.join(folder, "demo")
    subprocess.run(["stet", "build", "demo/main.stet", "-o", demo], check=True)

    # Four materials need four basis spectra, and the speck is the only exception.
    assert "(204, 128)" in run("simulate", "part.raw")[0]
    assert "basis spectra: 4, exceptions: 1\n" in run("pack", "part.raw", "part.smap")[0]

    # Having the steel's spectrum first may cost 5% over having the strongest first.
    assert len(read("part.smap")) <= 1.05 * 237_879

    # The speck is the one white pixel on the chlorine map, with the counts that the raw file has.
    output = run("draw", "part.smap", 2520, 2720, "chlorine.pgm")[0]
    speck = 128 * 256 + 204
    with open(os.path.join(folder, "part.raw"), "rb") as file:
        file.seek((speck * 2048 + 252) * 2)
        counts = sum(int.from_bytes(file.read(2), "little") for _ in range(20))
    assert counts == 250
    listed = f"(204, 128) was kept exactly: {counts} counts in this band\n"
    assert output == "this map is estimated\n" + listed, output
    shades = read("chlorine.pgm")[-256 * 256 :]
    assert [pixel for pixel, shade in enumerate(shades) if shade > 128] == [speck]

    run("pack", "part.raw", "one-core.smap", cores="1")
    assert read("one-core.smap") == read("part.smap")

    # With no kept band, the file is the one that was written before bands could be kept.
    assert fingerprint("part.smap") == (239_653, "fb1576d576fbebd9")

    # Eight bands add at most a byte each for every pixel, and the speck is still listed.
    assert "basis spectra: 4, exceptions: 1\n" in run("pack", "part.raw", "kept.smap", *KEEP)[0]
    assert len(read("kept.smap")) <= 239_653 + 524_288
    assert run("draw-kept", "kept.smap", "Cl", "named.pgm")[0] == "this map is exact\n" + listed
    assert run("draw", "kept.smap", 2520, 2720, "chlorine.pgm")[0] == "this map is exact\n" + listed
    assert read("named.pgm") == read("chlorine.pgm")
    assert run("draw", "kept.smap", 2520, 2700, "narrow.pgm")[0].startswith("this map is estimated\n")

    run("pack", "part.raw", "one-core.smap", *KEEP, cores="1")
    assert read("one-core.smap") == read("kept.smap")

    for args, status, message in [
        (["draw-kept", "kept.smap", "Br", "refused"], 1, "no kept band named"),
        (["pack", "part.raw", "refused", "--keep", "Cl:2601:2609"], 1, "no channel in the kept band"),
        (["pack", "part.raw", "refused", "--keep", "Cl:2600"], 2, "NAME:LOW_EV:HIGH_EV"),
    ]:
        refusal = subprocess.run([demo, *args], cwd=folder, capture_output=True, text=True)
        assert refusal.returncode == status and message in refusal.stderr, refusal
        assert not os.path.exists(os.path.join(folder, "refused"))

    # A dim scan is about as small as the best file with four spectra, three, two or one.
    for dose, limit in [(200, 178_191), (100, 133_611), (20, 85_305), (10, 65_894)]:
        run("simulate", "part.raw", "--counts", dose)
        output = run("pack", "part.raw", "dim.smap")[0]
        assert len(read("dim.smap")) <= 1.05 * limit, (dose, output)

    # At 10 counts a pixel, the bands add at most half as much.
    assert fingerprint("dim.smap") == (60_411, "61af9bafb10e1142")
    run("pack", "part.raw", "kept.smap", *KEEP)
    assert len(read("kept.smap")) <= 60_411 + 262_144

    # A scan of 1 GiB takes no more memory than one of 64 MiB, and the most channels still fit.
    small, large, deep = pack_blank(128, 2048), pack_blank(512, 2048), pack_blank(32, 65536)
    print(f"peak memory: {small:.0f}, {large:.0f} and {deep:.0f} MiB")
    assert large < small + 16 and large < 64 and deep < 256

    # The same holds with kept bands.
    small, large = pack_blank(128, 2048, *KEEP), pack_blank(512, 2048, *KEEP)
    assert large < small + 16 and large < 64, (small, large)
