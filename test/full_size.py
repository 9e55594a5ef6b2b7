#!/usr/bin/env python3
"""Runs the built program on an invented genome of the size and layout of rice's chloroplast, and
checks what it prints against the sequence, with none of the program's code."""
import functools
import itertools
import math
import os
import re
import subprocess

from rice_sized import LARGE_COPY, genome, invent, other_strand, rng

size = len(genome)
laps = genome * 2


def run(region, *options, exit_code=0, letters=genome):
    done = subprocess.run([os.environ["PROGRAM"], "-", region, *options],
                          input=f">full_size\n{letters}\n", capture_output=True, text=True)
    assert done.returncode == exit_code, done
    assert "Inverted repeat  80593-101391 and 113727-134525\n" in done.stdout, done.stdout
    return done.stdout


def stretch(first, last):
    return laps[first - 1:first + (last - first) % size]


DIFFERS = {base: laps.encode().translate(bytes(code != ord(base) for code in range(256)))
           for base in "ACGT"}


@functools.cache
def differs_by_start(base, offset):
    return int.from_bytes(DIFFERS[base][offset:offset + size], "big")


def mismatches_by_start(letters):
    """Counts mismatches at every start of the circle at once, with a byte of one number for each.
    A ? matches any base."""
    total = sum(differs_by_start(base, i) for i, base in enumerate(letters) if base != "?")
    return bytearray(total.to_bytes(size, "big"))


def ways_to_lie(primer):
    """The primer with and without each gap, on each strand."""
    shorter = [primer[:i] + primer[i + 1:] for i in range(len(primer))]
    longer = [primer[:i] + "?" + primer[i:] for i in range(len(primer) + 1)]
    return itertools.product([primer, *shorter, *longer], "+-")


def closest_distance(primer, start, strand):
    """The fewest differences at any unwanted site, and whether it takes a gap to have so few."""
    distances = []
    for letters, side in ways_to_lie(primer):
        has_gap = letters != primer
        counts = mismatches_by_start(letters if side == "+" else other_strand(letters))
        if side == strand:
            for own in range(start - len(letters) + 1, start + len(primer)) if has_gap else [start]:
                counts[own % size] = 255
        distances.append((next(n for n in range(255) if n in counts) + has_gap, has_gap))
    return min(distances)


def marks(primer, site):
    """Each way to show the site under the primer."""
    def dots(one, other):
        return "".join("." if a == b else b for a, b in zip(one, other))

    if len(site) < len(primer):
        return [dots(primer, site[:i] + "-" + site[i:]) for i in range(len(primer))]
    if len(site) > len(primer):
        return [dots(primer, site[:i]) + site[i].lower() + dots(primer[i:], site[i + 1:])
                for i in range(len(site))]
    return [dots(primer, site)]


PRIMER = (r" +5'-(\w+)-3' +(\d+)-(\d+) \((.)\) +Tm (\S+) C, GC (\S+)%.*\n"
          r" +closest unwanted +(\S+) +(\d+)-(\d+) \((.)\) +(\d+) mismatches( and a gap)?\n")


def read(first, last, strand):
    letters = stretch(int(first), int(last))
    return letters if strand == "+" else other_strand(letters)


# SantaLucia 1998, table 2, in kcal/mol and cal/(K mol). The other six are these on the other strand.
NEIGHBORS = {"AA": (-7.9, -22.2), "AT": (-7.2, -20.4), "TA": (-7.2, -21.3), "CA": (-8.5, -22.7),
             "GT": (-8.4, -22.4), "CT": (-7.8, -21.0), "GA": (-8.2, -22.2), "CG": (-10.6, -27.2),
             "GC": (-9.8, -24.4), "GG": (-8.0, -19.9)}


def melting_temperature(primer):
    """The formula as README.md states it."""
    steps = [primer[i:i + 2] for i in range(len(primer) - 1)]
    terms = [NEIGHBORS.get(step) or NEIGHBORS[other_strand(step)] for step in steps]
    terms += [(0.1, -2.8) if end in "GC" else (2.3, 4.1) for end in (primer[0], primer[-1])]
    enthalpy, entropy = map(sum, zip(*terms))
    entropy += 0.368 * len(steps) * math.log(0.1638)
    return 1000 * enthalpy / (entropy + 1.987 * math.log(50e-9 / 4)) - 273.15


def check_primer(primer, first, last, strand, tm, gc, dots, *closest):
    assert primer == read(first, last, strand)
    assert 18 <= len(primer) <= 26 and 57 <= float(tm) <= 63 and 35 <= float(gc) <= 65
    assert abs(float(tm) - melting_temperature(primer)) <= 0.055
    assert abs(float(gc) - 100 * sum(base in "GC" for base in primer) / len(primer)) <= 0.0501

    site, mismatches, has_gap = read(*closest[:3]), int(closest[3]), bool(closest[4])
    assert closest_distance(primer, int(first) - 1, strand) == (mismatches + has_gap, has_gap)
    assert mismatches + has_gap > 3 and abs(len(site) - len(primer)) == has_gap
    assert dots in marks(primer, site) and sum(map(str.isupper, dots)) == mismatches
    circle, anchor = laps[:size + 11], primer[-12:]
    assert circle.count(anchor) + circle.count(other_strand(anchor)) == 1


def check_pairs(first, last, *options, longest=1000):
    report = run(f"{first}-{last}", *options)
    headings = re.findall(r"Pair \d: product of (\d+) bases at (\d+)-(\d+).*penalty (\S+)", report)
    forwards, reverses = re.findall("Forward" + PRIMER, report), re.findall("Reverse" + PRIMER, report)
    assert len(headings) == len(forwards) == len(reverses) == 5, report
    assert headings == sorted(headings, key=lambda heading: float(heading[3]))
    for (length, start, end, _), forward, reverse in zip(headings, forwards, reverses):
        check_primer(*forward)
        check_primer(*reverse)
        product = stretch(int(start), int(end))
        assert 100 <= len(product) == int(length) <= longest
        assert product.startswith(forward[0]) and product.endswith(other_strand(reverse[0]))
        assert stretch(first, last) in product[len(forward[0]):-len(reverse[0])]
        assert abs(float(forward[4]) - float(reverse[4])) < 3.05


check_pairs(54_095, 54_600)
check_pairs(107_000, 107_000)
assert "lies inside the inverted repeat" in run("90000-90400", exit_code=1)
assert "Part of your region lies in the inverted repeat" in run("134500-100", exit_code=1)
assert "more than the whole genome" in run(
    "500-600", "--min-product", "200000", "--max-product", "200000", exit_code=1)

# Both copies begin with a tandem repeat, and still mirror each other exactly.
for tandem in ["GGATCTTTAGCTAGTCCGA" * 2, "GGATCTTTAGCTAGTCCGATTGCA" * 2, "TTA" * 8]:
    changed = (genome[:LARGE_COPY] + tandem + genome[LARGE_COPY + len(tandem):-len(tandem)]
               + other_strand(tandem))
    assert "lies inside the inverted repeat" in run(
        "134511-134520", "--max-product", "200", exit_code=1, letters=changed)

# A product that spans the second copy of the repeat, and so the file's ends too.
check_pairs(113_700, 50, "--max-product", "23000", longest=23_000)


def positions(start, length):
    return {(start + i) % size for i in range(length)}


def sites(primer):
    """The start, length and strand of each, with starts counted from 0."""
    def starts(letters, side, tolerance):
        counts = mismatches_by_start(letters if side == "+" else other_strand(letters))
        return {(found.start(), len(letters), side)
                for found in re.finditer(b"[\\0-\\%d]" % tolerance, counts)}

    gapless, gapped = set(), set()
    for letters, side in ways_to_lie(primer):
        if letters == primer:
            gapless |= starts(primer, side, 3) | starts(primer[-12:].rjust(len(primer), "?"), side, 0)
        else:
            gapped |= starts(letters, side, 2)
    return gapless | {site for site in gapped if not any(
        other[2] == site[2] and positions(*other[:2]) & positions(*site[:2]) for other in gapless)}


def check_by_product(region, same_count):
    report = run(region, "--by-product")
    listed = [part for part in report.split("\n\n") if part.startswith("Pair ")]
    assert len(listed) == 5 and ", not unique" in report, report
    for pair in listed:
        own = tuple(map(int, re.search(r"bases at (\d+)-(\d+)", pair).groups()))
        both = set()
        for primer, remark in re.findall(r"5'-(\w+)-3'.*?(, not unique)?\n", pair):
            found = sites(primer)
            assert bool(remark) == (len(found) > 1), pair
            both |= found

        products = {(plus[0] + 1, (minus[0] + minus[1] - 1) % size + 1)
                    for plus, minus in itertools.product(both, both) if plus[2] + minus[2] == "+-"
                    and not positions(*plus[:2]) & positions(*minus[:2])}
        others = sorted(other for other in products - {own} if len(stretch(*other)) <= 3000)
        assert own in products and len(others) == same_count, pair
        assert all(stretch(*own) in (read(*other, "+"), read(*other, "-")) for other in others)
        assert re.findall("Same product at (.*)", pair) == [f"{a}-{b}" for a, b in others]


for junction in ["80580-80605", "101380-101405", "113715-113740", "134515-10"]:
    check_by_product(junction, same_count=0)
check_by_product("90000-90400", same_count=1)


def pairing(one, other):
    """The longest run of base pairs, and the longest that includes a 3' end."""
    partner = other_strand(other)
    runs = [(end - start, end == len(one) or partner.startswith(one[start:end]))
            for start, end in itertools.combinations(range(len(one) + 1), 2)
            if one[start:end] in partner]
    return max(run for run, _ in runs), max([0] + [run for run, at_end in runs if at_end])


def check_tails(region, forward_tail, reverse_tail, *options):
    report = run(region, "--forward-tail", forward_tail, "--reverse-tail", reverse_tail, *options)
    listed = [part for part in report.split("\n\n") if part.startswith("Pair ")]
    assert len(listed) == 5, report
    for pair in listed:
        band, first, last = map(int, re.search(r"(\d+) bases with tails at (\d+)-(\d+)", pair).groups())
        forward, reverse = re.findall(r"5'-(\w+)-3'", pair)
        amplified = forward_tail + stretch(first, last) + other_strand(reverse_tail)
        assert 100 <= len(amplified) == band <= 1000, pair
        assert forward.startswith(forward_tail.lower()) and reverse.startswith(reverse_tail.lower())

        forward, reverse = forward.upper(), reverse.upper()
        assert amplified.startswith(forward) and other_strand(amplified).startswith(reverse), pair
        found = [pairing(forward, reverse), pairing(forward, forward), pairing(reverse, reverse)]
        assert re.findall(r"pairing (\d+/\d+)", pair) == [f"{a}/{b}" for a, b in found], pair
        assert all(anywhere <= 7 and at_end <= 4 for anywhere, at_end in found), pair


M13_FORWARD, M13_REVERSE = "TGTAAAACGACGGCCAGT", "CAGGAAACAGCTATGACC"
check_tails("54095-54600", M13_FORWARD, M13_REVERSE)
check_tails("134515-10", M13_FORWARD, M13_REVERSE, "--by-product")

# The longest tails, on the longest primers.
check_tails("54095-54600", "AACACCACAACCACACAACACC" + M13_FORWARD, "CCAACAACCACACCAACACAAC" + M13_REVERSE,
            "--min-length", "60", "--max-length", "60", "--min-tm", "65", "--max-tm", "80")

# If the copies differ at a region of one base, millions of pairs have to be ruled out and counted.
done = subprocess.run([os.environ["PROGRAM"], "-", "90001-90001", "--by-product"],
                      input=genome[:90_000] + other_strand(genome[90_000]) + genome[90_001:],
                      capture_output=True, text=True, timeout=20)
assert done.returncode == 1 and re.search(r"\n\d{7}  also make a different product", done.stdout), done

# A draft assembly gets the same pairs, in about the same time, however much of it is missing.
draft = "N" * 20_000 + "".join(genome[at:at + 30] + "N" * 10 for at in range(20_000, 40_000, 40))
done = subprocess.run([os.environ["PROGRAM"], "-", "54095-54600"],
                      input=draft + genome[40_000:], capture_output=True, text=True, timeout=20)
named = "; ".join(f"{found.start() + 1}-{found.end()}" for found in re.finditer("N+", draft))
assert done.returncode == 0 and f"Runs of N        {named} (not searched" in done.stdout, done
assert re.findall("Pair .*", done.stdout) == re.findall("Pair .*", run("54095-54600"))

# Saying that there's no inverted repeat takes a search of every position, here among many short ones.
units = [invent(300) for _ in range(12)]
scattered = "".join(invent(1200) + rng.choice([str, other_strand])(rng.choice(units))
                    for _ in range(90))
done = subprocess.run([os.environ["PROGRAM"], "-", "54500-54600"],
                      input=scattered, capture_output=True, text=True)
assert done.returncode == 0 and "Inverted repeat  none of 1000 bases or more\n" in done.stdout, done

# Each seed in a run of A has hits in every run of T. slow/simple_sequence.py tries more kinds.
runs = "".join(invent(300) + "A" * 200 + invent(300) + "T" * 200 for _ in range(50))
done = subprocess.run([os.environ["PROGRAM"], "-", "150-160", "--max-product", "300"],
                      input=runs, capture_output=True, text=True, timeout=20)
assert done.returncode == 0 and "Inverted repeat  none of 1000 bases" in done.stdout, done
