#!/usr/bin/env python3
# Compares every pixel of several real-sized scans with its raw counts, in an optimized build.
import os
import subprocess
import tempfile

with tempfile.TemporaryDirectory() as folder:
    program = os.path.join(folder, "large_scans")
    subprocess.run(["stet", "build", "tests/large_scans.stet", "-o", program], check=True)
    subprocess.run([program], check=True)
