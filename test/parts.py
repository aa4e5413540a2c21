#!/usr/bin/env python3
# Checks the maps of real-sized scans of parts with particles on them, in an optimized build.
import os
import subprocess
import tempfile

with tempfile.TemporaryDirectory() as folder:
    program = os.path.join(folder, "parts")
    subprocess.run(["stet", "build", "tests/parts.stet", "-o", program], check=True)
    subprocess.run([program], check=True)
