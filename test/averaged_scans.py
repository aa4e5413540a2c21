#!/usr/bin/env python3
# Checks the averaged maps of real-sized scans, and how long they take, in an optimized build.
import os
import subprocess
import tempfile

with tempfile.TemporaryDirectory() as folder:
    program = os.path.join(folder, "averaged_scans")
    subprocess.run(["stet", "build", "tests/averaged_scans.stet", "-o", program], check=True)
    subprocess.run([program], check=True)
