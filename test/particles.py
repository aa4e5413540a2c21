#!/usr/bin/env python3
# Checks the maps of real-sized scans of bright particles on a dim ground, in an optimized build.
import os
import subprocess
import tempfile

with tempfile.TemporaryDirectory() as folder:
    program = os.path.join(folder, "particles")
    subprocess.run(["stet", "build", "tests/particles.stet", "-o", program], check=True)
    subprocess.run([program], check=True)
