#!/usr/bin/env python3
"""Genomes of rice's size that are full of short repeats each get a report within 20 seconds.
To run it: stet build && PROGRAM=tmp/main slow/simple_sequence.py"""
import os
import sys

sys.path.insert(0, os.path.join(os.path.dirname(__file__), "..", "test"))
from program import run
from rice_sized import genome, invent, other_strand, rng


def check(unit, length):
    """Scatters runs of the unit over both strands. Each seed in one has hits in all the others."""
    simple = (unit * length)[:length]
    letters = "".join(invent(300) + simple + invent(300) + other_strand(simple)
                      for _ in range(len(genome) // (600 + 2 * length)))
    report = run(letters, "150-160 --max-product 300", timeout=20)
    assert "Inverted repeat  none of 1000 bases" in report, report


rng.seed(1)
for unit in ["A", "AT", *(invent(period) for period in [3, 7, 30, 200])]:
    for length in [60, 200]:
        check(unit, length)
