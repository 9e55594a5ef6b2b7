"""Reads the pairs in a printed report, for the scripts here."""
import re
from typing import NamedTuple

PAIR = re.compile(
    r"Pair \d+: product of (?P<band>\d+) bases(?P<tails> with tails)? "
    r"at (?P<first>\d+)-(?P<last>\d+), pairing (?P<pairing>\d+/\d+), penalty (?P<penalty>\S+)\n"
    r"  Forward(?P<forward>.*\n.*)\n"
    r"  Reverse(?P<reverse>.*\n.*)\n"
    r"(?P<same>(  Same product at \d+-\d+\n)*)")

PRIMER = re.compile(
    r" +5'-(?P<tail>[acgt]*)(?P<letters>[ACGT]+)-3' +(?P<place>\S+ \S+) +Tm (?P<tm>\S+) C, "
    r"GC (?P<gc>\S+)%, self-pairing (?P<pairing>\d+/\d+)(?P<remark>, not unique)?\n"
    r" +closest unwanted +(?P<dots>\S+) +(?P<other>\S+ \S+) +"
    r"(?P<mismatches>\d+) mismatch(es)?(?P<gap> and a gap)?")


class Place(NamedTuple):
    """Positions count from 1, and include both ends."""
    first: int
    last: int
    strand: str = "+"


class Match(NamedTuple):
    place: Place
    dots: str
    mismatches: int
    has_gap: bool


class Primer(NamedTuple):
    tail: str
    letters: str
    place: Place
    tm: float
    gc: float
    self_pairing: str
    is_unique: bool
    closest: Match


class Pair(NamedTuple):
    band: int
    has_tails: bool
    product: Place
    pairing: str
    penalty: float
    forward: Primer
    reverse: Primer
    same_products: list


def fields(pattern, text):
    found = re.fullmatch(pattern, text)
    assert found, text
    return found


def read_place(text):
    first, last, strand = fields(r"(\d+)-(\d+) \(([+-])\)", text).groups()
    return Place(int(first), int(last), strand)


def read_primer(text):
    found = fields(PRIMER, text)
    closest = Match(read_place(found["other"]), found["dots"], int(found["mismatches"]),
                    has_gap=bool(found["gap"]))
    return Primer(found["tail"], found["letters"], read_place(found["place"]), float(found["tm"]),
                  float(found["gc"]), found["pairing"], is_unique=not found["remark"], closest=closest)


def read_pair(text):
    found = fields(PAIR, text)
    same = [Place(int(first), int(last)) for first, last in re.findall(r"(\d+)-(\d+)", found["same"])]
    return Pair(int(found["band"]), bool(found["tails"]), Place(int(found["first"]), int(found["last"])),
                found["pairing"], float(found["penalty"]),
                read_primer(found["forward"]), read_primer(found["reverse"]), same)


def pairs(report):
    return [read_pair(text) for text in re.findall(r"^Pair .*\n(?:.+\n)*", report, re.MULTILINE)]


def products(report):
    """Each pair's product, as it's printed."""
    return [f"{pair.product.first}-{pair.product.last}" for pair in pairs(report)]
