# Builds and runs programs for the scripts in this folder. It has no #! line, so it isn't one itself.
import os
import subprocess
import tempfile
from pathlib import Path


class Program:
    """An optimized build, which runs in a folder of its own. Use it in a `with` statement."""

    def __init__(self, source):
        self.source = source

    def __enter__(self):
        self.temporary = tempfile.TemporaryDirectory()
        self.folder = Path(self.temporary.name)
        self.path = self.folder / "program"
        subprocess.run(["stet", "build", self.source, "-o", self.path], check=True)
        return self

    def __exit__(self, *_):
        self.temporary.cleanup()

    def measure(self, *args, cores=None):
        """Returns the program's output, and its peak memory in MiB. It has to succeed."""
        env = dict(os.environ, STET_CORES=str(cores)) if cores else None
        command = [self.path, *map(str, args)]
        child = subprocess.Popen(command, cwd=self.folder, env=env, stdout=subprocess.PIPE, text=True)
        output = child.stdout.read()
        _, status, usage = os.wait4(child.pid, 0)
        assert status == 0, (self.source, args, output)
        return output, usage.ru_maxrss / 1024

    def run(self, *args, cores=None):
        return self.measure(*args, cores=cores)[0]

    def expect_refusal(self, args, status, message):
        refusal = subprocess.run([self.path, *map(str, args)], cwd=self.folder, capture_output=True, text=True)
        assert refusal.returncode == status and message in refusal.stderr, refusal

    def read(self, name):
        return (self.folder / name).read_bytes()


class Demo(Program):
    def __init__(self):
        super().__init__("demo/main.stet")

    def pack_blank(self, side, channels, *options):
        """Packs a scan of zeros, which takes no room on disk, and returns the peak memory."""
        with open(self.folder / "blank.raw", "wb") as file:
            file.truncate(side * side * channels * 2)
        size = ["--width", side, "--height", side, "--channels", channels]
        return self.measure("pack", "blank.raw", "blank.smap", *size, *options)[1]

    def bright_pixels(self, name):
        """Returns the pixels that are over half as bright as white, in a picture of 256 × 256."""
        return [pixel for pixel, shade in enumerate(self.read(name)[-256 * 256 :]) if shade > 128]
