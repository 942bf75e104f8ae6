#!/usr/bin/env python3
"""Checks that memory follows the members or entries that are held, and not how they came to be.

It runs each history in workload/ with few calls and with many. Both leave the same number of members
and entries, so they should leave the same memory.
"""
import sys

from cost import measure_cases

FEW, MANY = 100, 2_000

# This leaves room for the one crowd that's there at a time. Anything that's kept for each update,
# recording, removal or rename would grow 20 times.
MAX_GROWTH = 2

# Each is a file, and the cases to try in it.
WORKLOADS = [
    ("workload/histories.stet", "each(History.all), each(Ties.all)"),
    ("workload/chart_histories.stet", "each(History.all)"),
]


def count_failures(file, cases):
    line = f"run({cases}, each({FEW}, {MANY}))"
    peaks = {}
    for (*setup, calls), case in measure_cases(file, line).items():
        peaks.setdefault(" ".join(setup), {})[int(calls)] = case["peak_bytes"]

    for history, peak in peaks.items():
        print(f"{history}: {peak[FEW]} bytes after {FEW} calls, and {peak[MANY]} after {MANY}")
    failures = sum(peak[MANY] > MAX_GROWTH * peak[FEW] for peak in peaks.values())
    print(f"{file}: {failures} of {len(peaks)} histories kept too much")
    return failures


def main():
    failures = sum(count_failures(*workload) for workload in WORKLOADS)
    sys.exit(1 if failures else 0)


main()
