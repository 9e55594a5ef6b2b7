#!/usr/bin/env python3
"""Genomes of rice's size that are full of short repeats each get a report within 20 seconds.
To run it: stet build && PROGRAM=tmp/main slow/simple_sequence.py"""
import os
import random
import subprocess

SIZE = 134_525
rng = random.Random(1)


def invent(size):
    return "".join(rng.choices("ACGT", [305, 195, 195, 305], k=size))


def check(unit, length):
    """Scatters runs of the unit over both strands. Each seed in one has hits in all the others."""
    simple = (unit * length)[:length]
    mirrored = simple[::-1].translate(str.maketrans("ACGT", "TGCA"))
    letters = "".join(invent(300) + simple + invent(300) + mirrored
                      for _ in range(SIZE // (600 + 2 * length)))
    done = subprocess.run([os.environ["PROGRAM"], "-", "150-160", "--max-product", "300"],
                          input=letters, capture_output=True, text=True, timeout=20)
    assert done.returncode == 0 and "Inverted repeat  none of 1000 bases" in done.stdout, done


for unit in ["A", "AT", *(invent(period) for period in [3, 7, 30, 200])]:
    for length in [60, 200]:
        check(unit, length)
