#!/usr/bin/env python3
"""Tails that pair take about as long as tails that don't."""
from rice_sized import genome, invent, other_strand, rng
from reports import products
from timed import report_within, timed

JOB = "54095-54100 --max-product 10000 --forward-tail TGTAAAACGACGGCCAGT"
_, usual = timed(genome, f"{JOB} --reverse-tail CAGGAAACAGCTATGACC")
assert report_within(usual, genome, f"{JOB} --reverse-tail ACTGGCCGTCGTTTTACA").endswith(
    "The two tails pair with each other in a run of 18, but --max-pairing is 7.\n")
report = report_within(usual, genome, f"{JOB} --reverse-tail ACTGGCCGTCGTTTTACA --max-pairing 18")
assert products(report) == [
    "46274-55432", "53678-60381", "53466-57192", "52542-56865", "45442-54632"], report

# The tails share a run of any length, anywhere in them. The limit may allow it or not.
JOB = "54095-54100 --max-product 5000"
_, usual = timed(genome, JOB)
for shortest, longest, is_allowed in [(8, 12, True), (13, 24, True), (25, 40, True), (8, 40, False)]:
    shared = invent(rng.randint(shortest, longest))
    spare = 40 - len(shared)
    forward = "A" * rng.randint(0, spare) + shared
    reverse = other_strand(shared) + "A" * rng.randint(0, spare)
    most = 40 if is_allowed else len(shared) - 1
    report = report_within(
        usual, genome, f"{JOB} --forward-tail {forward} --reverse-tail {reverse} --max-pairing {most}")
    assert len(products(report)) == (5 if is_allowed else 0), report
