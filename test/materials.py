#!/usr/bin/env python3
# Checks which pixels are listed in real-sized scans of several materials, in an optimized build.
import os
import subprocess
import tempfile

with tempfile.TemporaryDirectory() as folder:
    program = os.path.join(folder, "materials")
    subprocess.run(["stet", "build", "tests/materials.stet", "-o", program], check=True)
    subprocess.run([program], check=True)
