#!/usr/bin/env python3
# Checks the kept bands of real-sized scans against their raw counts, in an optimized build.
import os
import subprocess
import tempfile

with tempfile.TemporaryDirectory() as folder:
    program = os.path.join(folder, "kept_scans")
    subprocess.run(["stet", "build", "tests/kept_scans.stet", "-o", program], check=True)
    subprocess.run([program], check=True)
