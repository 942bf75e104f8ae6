#!/usr/bin/env python3
"""Checks that a chart's memory follows the entries that count, and not how it came by them.

It runs each history in workload/histories.stet with few recordings and with many. Both leave the
same number of entries, so they should leave the same memory.
"""
import json
import subprocess
import sys

FEW, MANY = 100, 2_000

# This leaves room for the one crowd that's there at a time. Anything that's kept for each recording,
# removal or rename would grow 20 times.
MAX_GROWTH = 2


def main():
    line = f"run(each(History.all), each({FEW}, {MANY}))"
    command = ["stet", "eval", "workload/histories.stet", "--cost", "--json", "--for", "2m", line]
    [result] = json.loads(subprocess.run(command, stdout=subprocess.PIPE).stdout)["lines"]
    if not (result["cases"] and result["is_complete"]):
        sys.exit(f"not every case ran: {result['message']}")

    peaks = {}
    for case in result["cases"]:
        history, recordings = case["choices"]
        if case["ending"] != "finished":
            sys.exit(f"{history} didn't finish")
        peaks.setdefault(history, {})[int(recordings)] = case["peak_bytes"]

    for history, peak in peaks.items():
        print(f"{history}: {peak[FEW]} bytes after {FEW} recordings, and {peak[MANY]} after {MANY}")
    sys.exit(any(peak[MANY] > MAX_GROWTH * peak[FEW] for peak in peaks.values()))


main()
