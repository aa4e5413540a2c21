#!/usr/bin/env python3
# Builds and runs each program in tests/real_sizes/, whose scans would take too long unoptimized.
from concurrent.futures import ThreadPoolExecutor
from pathlib import Path

from programs import Program


def report_of(source):
    with Program(source) as program:
        return f"{source}:\n{program.run()}"


sources = sorted(Path("tests/real_sizes").glob("*.stet"))
assert sources, "this has to start in the project's folder"

# Each has stretches that use one core, so three at a time finish sooner.
with ThreadPoolExecutor(3) as pool:
    for report in pool.map(report_of, sources):
        print(report)
