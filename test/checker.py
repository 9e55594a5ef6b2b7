"""What's true of a primer on the rice-sized genome, worked out from README.md. It checks the
program, so it shares none of the program's code."""
import functools
import itertools
import math
import re

from reports import Place
from rice_sized import genome, other_strand

size = len(genome)
laps = genome * 2

DIFFERS = {base: laps.encode().translate(bytes(code != ord(base) for code in range(256)))
           for base in "ACGT"}

# SantaLucia 1998, table 2, in kcal/mol and cal/(K mol). The other six are these on the other strand.
NEIGHBORS = {"AA": (-7.9, -22.2), "AT": (-7.2, -20.4), "TA": (-7.2, -21.3), "CA": (-8.5, -22.7),
             "GT": (-8.4, -22.4), "CT": (-7.8, -21.0), "GA": (-8.2, -22.2), "CG": (-10.6, -27.2),
             "GC": (-9.8, -24.4), "GG": (-8.0, -19.9)}


def read(place):
    """The letters at a place, from 5' to 3'."""
    letters = laps[place.first - 1:place.first + (place.last - place.first) % size]
    return letters if place.strand == "+" else other_strand(letters)


def occurrences(letters):
    """How many times they're found, on both strands of the circle."""
    circle = laps[:size + len(letters) - 1]
    return circle.count(letters) + circle.count(other_strand(letters))


def melting_temperature(primer):
    """The formula as README.md states it."""
    steps = [primer[i:i + 2] for i in range(len(primer) - 1)]
    terms = [NEIGHBORS.get(step) or NEIGHBORS[other_strand(step)] for step in steps]
    terms += [(0.1, -2.8) if end in "GC" else (2.3, 4.1) for end in (primer[0], primer[-1])]
    enthalpy, entropy = map(sum, zip(*terms))
    entropy += 0.368 * len(steps) * math.log(0.1638)
    return 1000 * enthalpy / (entropy + 1.987 * math.log(50e-9 / 4)) - 273.15


def pairing(one, other):
    """The longest run of base pairs, and the longest that includes a 3' end."""
    partner = other_strand(other)
    runs = [(end - start, end == len(one) or partner.startswith(one[start:end]))
            for start, end in itertools.combinations(range(len(one) + 1), 2)
            if one[start:end] in partner]
    return max(run for run, _ in runs), max([0] + [run for run, at_end in runs if at_end])


@functools.cache
def differs_by_start(base, offset):
    return int.from_bytes(DIFFERS[base][offset:offset + size], "big")


def mismatches_by_start(letters):
    """Counts mismatches at every start of the circle at once, with a byte of one number for each.
    A ? matches any base."""
    total = sum(differs_by_start(base, i) for i, base in enumerate(letters) if base != "?")
    return bytearray(total.to_bytes(size, "big"))


def ways_to_lie(primer):
    """The primer with and without each gap, on each strand."""
    shorter = [primer[:i] + primer[i + 1:] for i in range(len(primer))]
    longer = [primer[:i] + "?" + primer[i:] for i in range(len(primer) + 1)]
    return itertools.product([primer, *shorter, *longer], "+-")


def closest_distance(primer, start, strand):
    """The fewest differences at any unwanted site, and whether it takes a gap to have so few."""
    distances = []
    for letters, side in ways_to_lie(primer):
        has_gap = letters != primer
        counts = mismatches_by_start(letters if side == "+" else other_strand(letters))
        if side == strand:
            for own in range(start - len(letters) + 1, start + len(primer)) if has_gap else [start]:
                counts[own % size] = 255
        distances.append((next(n for n in range(255) if n in counts) + has_gap, has_gap))
    return min(distances)


def marks(primer, site):
    """Each way to show the site under the primer."""
    def dots(one, other):
        return "".join("." if a == b else b for a, b in zip(one, other))

    if len(site) < len(primer):
        return [dots(primer, site[:i] + "-" + site[i:]) for i in range(len(primer))]
    if len(site) > len(primer):
        return [dots(primer, site[:i]) + site[i].lower() + dots(primer[i:], site[i + 1:])
                for i in range(len(site))]
    return [dots(primer, site)]


def positions(start, length):
    return {(start + i) % size for i in range(length)}


def sites(primer):
    """The start, length and strand of each, with starts counted from 0."""
    def starts(letters, side, tolerance):
        counts = mismatches_by_start(letters if side == "+" else other_strand(letters))
        return {(found.start(), len(letters), side)
                for found in re.finditer(b"[\\0-\\%d]" % tolerance, counts)}

    gapless, gapped = set(), set()
    for letters, side in ways_to_lie(primer):
        if letters == primer:
            gapless |= starts(primer, side, 3) | starts(primer[-12:].rjust(len(primer), "?"), side, 0)
        else:
            gapped |= starts(letters, side, 2)
    return gapless | {site for site in gapped if not any(
        other[2] == site[2] and positions(*other[:2]) & positions(*site[:2]) for other in gapless)}


def products(all_sites):
    """What any two of the sites would amplify, however far apart they are."""
    return {Place(plus[0] + 1, (minus[0] + minus[1] - 1) % size + 1)
            for plus, minus in itertools.product(all_sites, all_sites) if plus[2] + minus[2] == "+-"
            and not positions(*plus[:2]) & positions(*minus[:2])}
