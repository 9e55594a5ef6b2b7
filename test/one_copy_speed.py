#!/usr/bin/env python3
"""Where nearly every pair makes a different product, the few that don't are listed in about the
time that it takes where there are plenty."""
from rice_sized import LARGE_COPY, REPEAT, SMALL_COPY, genome, other_strand, rng
from reports import products
from timed import report_within, timed

changed = genome[:90_049] + "C" + genome[90_050:]
JOB = "90000-90100 --by-product --max-product"
_, usual = timed(changed, f"{JOB} 12000")
assert products(report_within(usual, changed, f"{JOB} 9700")) == [
    "80495-90178", "80531-90170", "80433-90130", "80482-90160", "80444-90140"]
assert products(report_within(usual, changed, f"{JOB} 9600")) == ["80534-90130"]

# The region is about this far inside the repeat, and the product can only just reach out of it.
DEPTH = 4000
_, usual = timed(genome, f"54095-54100 --by-product --max-product {DEPTH + 200}")


def check(letters, position, options=""):
    job = f"{position - 20}-{position + 20} --by-product --max-product {DEPTH + 200} -n 20 {options}"
    report = report_within(usual, letters, job)
    assert products(report) and "Any other pair" in report, report


def edited(letters, position, removed, added):
    return letters[:position - 1] + added + letters[position - 1 + removed:]


def substituted(letters, position):
    return edited(letters, position, 1, other_strand(letters[position - 1]))


def near(position):
    return position + rng.randint(-30, 30)


# The copies differ in the region, at either end of either copy, and in any way.
second_copy = LARGE_COPY + REPEAT + SMALL_COPY
at = near(LARGE_COPY + REPEAT - DEPTH)
check(edited(genome, at, 1, "N"), at)
at = near(second_copy + DEPTH)
check(edited(genome, at, 0, "C" * rng.randint(1, 9)), at)
at = near(len(genome) - DEPTH)
check(edited(genome, at, rng.randint(1, 9), ""), at, f"--reach {DEPTH + 300}")

# They also differ here and there on both sides of it.
at = near(LARGE_COPY + DEPTH)
draft = substituted(genome, at)
for position in range(LARGE_COPY + 500, at + DEPTH, 700):
    draft = edited(substituted(draft, near(position)), near(position + 300), 0, "C")
check(draft, at + 5)

# The other copy is on the same strand.
check(substituted(genome[:second_copy] + other_strand(genome[second_copy:]), at), at)

# The copies are alike, but each primer near their inner ends faces its own image within the reach.
at = near(LARGE_COPY + REPEAT - 500)
check(genome, at, f"--reach {SMALL_COPY + 2 * (500 + DEPTH)}")
