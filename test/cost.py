"""Measures calls by `stet eval --cost`, which doesn't depend on how fast or busy the machine is.

It has no #! line, so `stet test` doesn't run it.
"""
import json
import subprocess
import sys


def measure_cases(file, line):
    """Runs a line against a file. Returns each case's record, by the tuple of its `each` choices."""
    command = ["stet", "eval", file, "--cost", "--json", "--for", "2m", line]
    [result] = json.loads(subprocess.run(command, stdout=subprocess.PIPE).stdout)["lines"]
    if not (result["cases"] and result["is_complete"]):
        sys.exit(f"not every case ran: {result['message']}")

    cases = {tuple(case["choices"]): case for case in result["cases"]}
    for choices, case in cases.items():
        if case["ending"] != "finished":
            sys.exit(f"{' '.join(choices)} didn't finish")
    return cases
