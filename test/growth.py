#!/usr/bin/env python3
"""Checks that each call takes logarithmic work, plus work for each row that it returns.

It makes the calls in workload/ on small standings and charts, and on large ones. The work is counted
by `stet eval --cost`, so the result doesn't depend on how fast or busy the machine is.
"""
import sys

from cost import measure_cases

SMALL, LARGE = 500, 32_000

# Between those sizes a logarithm grows 1.7 times, and a linear cost 64 times. The limit leaves room
# for a path through the tree that happens to be short in the small one.
MAX_GROWTH = 3

# In a long answer, each row should cost the same at any size. A search for each row wouldn't.
MAX_GROWTH_PER_ROW = 1.2

# Each is a file, the rules to try it under, and its limit for a row. A chart may take logarithmic
# work for each entry or member that it drops or returns, and so may each call in a run of them.
WORKLOADS = [
    ("workload/calls.stet", "each(Ties.all), each(Better.all)", MAX_GROWTH_PER_ROW),
    ("workload/chart_calls.stet", "each(Ties.all)", MAX_GROWTH),
    ("workload/removals.stet", "each(Ties.all)", MAX_GROWTH),
]


def measure(file, rules, size):
    """Returns the work and the number of rows for each (call, *rules, shape, percent)."""
    line = f"run(each(Call.all), {rules}, each(Shape.all), {size}, each(0, 50, 100))"
    cases = measure_cases(file, line)
    measured = {}
    for (call, *setup), case in cases.items():
        if call != "nothing":
            work = case["work"] - cases["nothing", *setup]["work"]
            measured[call, *setup] = (work, int(case["results"][0]))
    return measured


def count_failures(file, rules, max_growth_per_row):
    small, large = measure(file, rules, SMALL), measure(file, rules, LARGE)
    failures = 0
    for case, (small_work, small_rows) in small.items():
        large_work, large_rows = large[case]
        growth = (large_work / (1 + large_rows)) / (small_work / (1 + small_rows))
        limit = max_growth_per_row if large_rows > SMALL else MAX_GROWTH
        if not 0 < growth <= limit:
            failures += 1
            print(f"{' '.join(case)}: the work grew {growth:.1f} times, and the limit is {limit}")

    print(f"{file}: {failures} of {len(small)} cases grew too fast")
    return failures


def main():
    failures = sum(count_failures(*workload) for workload in WORKLOADS)
    sys.exit(1 if failures else 0)


main()
