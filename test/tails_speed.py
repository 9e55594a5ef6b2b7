#!/usr/bin/env python3
"""Tails that pair take about as long as tails that don't."""
from rice_sized import genome
from timed import products, report_within, timed

JOB = "54095-54100 --max-product 10000 --forward-tail TGTAAAACGACGGCCAGT"
_, usual = timed(genome, f"{JOB} --reverse-tail CAGGAAACAGCTATGACC")
assert report_within(usual, genome, f"{JOB} --reverse-tail ACTGGCCGTCGTTTTACA").endswith(
    "The two tails pair with each other in a run of 18, but --max-pairing is 7.\n")
report = report_within(usual, genome, f"{JOB} --reverse-tail ACTGGCCGTCGTTTTACA --max-pairing 18")
assert products(report) == [
    "46274-55432", "53678-60381", "53466-57192", "52542-56865", "45442-54632"], report
