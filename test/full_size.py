#!/usr/bin/env python3
"""Runs the built program on invented genomes of the size of rice's chloroplast, and checks what it
prints against the sequence. Every function whose name begins with test_ is run, in order."""
import re

import checker
import reports
from checker import read
from program import run
from reports import Place
from rice_sized import LARGE_COPY, genome, invent, other_strand, rng

M13_FORWARD, M13_REVERSE = "TGTAAAACGACGGCCAGT", "CAGGAAACAGCTATGACC"


def report_on(arguments, exit_code=0, letters=genome):
    """The report on a genome whose inverted repeat is where rice's is."""
    report = run(f">full_size\n{letters}\n", arguments, exit_codes=[exit_code])
    assert "Inverted repeat  80593-101391 and 113727-134525\n" in report, report
    return report


def five_pairs(arguments, has_tails=False):
    report = report_on(arguments)
    pairs = reports.pairs(report)
    assert len(pairs) == 5, report
    for pair in pairs:
        assert pair.has_tails == bool(pair.forward.tail) == bool(pair.reverse.tail) == has_tails, pair
    return pairs


def check_unique_primer(primer):
    letters, closest = primer.letters, primer.closest
    assert letters == read(primer.place), primer
    assert 18 <= len(letters) <= 26 and 57 <= primer.tm <= 63 and 35 <= primer.gc <= 65, primer
    assert abs(primer.tm - checker.melting_temperature(letters)) <= 0.055, primer
    assert abs(primer.gc - 100 * sum(base in "GC" for base in letters) / len(letters)) <= 0.0501, primer

    site, distance = read(closest.place), closest.mismatches + closest.has_gap
    least = checker.closest_distance(letters, primer.place.first - 1, primer.place.strand)
    assert least == (distance, closest.has_gap), primer
    assert distance > 3 and abs(len(site) - len(letters)) == closest.has_gap, primer
    assert closest.dots in checker.marks(letters, site), primer
    assert sum(map(str.isupper, closest.dots)) == closest.mismatches, primer
    assert checker.occurrences(letters[-12:]) == 1, primer


def check_unique_pairs(first, last, options="", max_product=1000):
    pairs = five_pairs(f"{first}-{last} {options}")
    assert pairs == sorted(pairs, key=lambda pair: pair.penalty), pairs
    for pair in pairs:
        check_unique_primer(pair.forward)
        check_unique_primer(pair.reverse)
        product, forward, reverse = read(pair.product), pair.forward.letters, pair.reverse.letters
        assert 100 <= len(product) == pair.band <= max_product, pair
        assert product.startswith(forward) and product.endswith(other_strand(reverse)), pair
        assert read(Place(first, last)) in product[len(forward):-len(reverse)], pair
        assert abs(pair.forward.tm - pair.reverse.tm) < 3.05, pair


def check_by_product(region, same_count):
    pairs = five_pairs(f"{region} --by-product")
    assert not all(pair.forward.is_unique and pair.reverse.is_unique for pair in pairs), pairs
    for pair in pairs:
        both = set()
        for primer in [pair.forward, pair.reverse]:
            sites = checker.sites(primer.letters)
            assert primer.is_unique == (len(sites) <= 1), pair
            both |= sites

        own, products = pair.product, checker.products(both)
        others = sorted(other for other in products - {own} if len(read(other)) <= 3000)
        assert own in products and len(others) == same_count, pair
        assert all(read(own) in (read(other), other_strand(read(other))) for other in others), pair
        assert pair.same_products == others, pair


def check_tails(region, forward_tail, reverse_tail, options=""):
    tails = f"--forward-tail {forward_tail} --reverse-tail {reverse_tail}"
    for pair in five_pairs(f"{region} {tails} {options}", has_tails=True):
        amplified = forward_tail + read(pair.product) + other_strand(reverse_tail)
        assert 100 <= len(amplified) == pair.band <= 1000, pair
        assert (pair.forward.tail, pair.reverse.tail) == (forward_tail.lower(), reverse_tail.lower()), pair

        forward, reverse = forward_tail + pair.forward.letters, reverse_tail + pair.reverse.letters
        assert amplified.startswith(forward) and other_strand(amplified).startswith(reverse), pair
        for shown, one, other in [(pair.pairing, forward, reverse),
                                  (pair.forward.self_pairing, forward, forward),
                                  (pair.reverse.self_pairing, reverse, reverse)]:
            anywhere, at_end = checker.pairing(one, other)
            assert shown == f"{anywhere}/{at_end}" and anywhere <= 7 and at_end <= 4, pair


# ---- Unique primers ----

def test_a_region_in_each_single_copy_stretch():
    check_unique_pairs(54_095, 54_600)
    check_unique_pairs(107_000, 107_000)


def test_a_product_that_spans_the_second_copy_and_the_files_ends():
    check_unique_pairs(113_700, 50, "--max-product 23000", max_product=23_000)


def test_a_product_cannot_be_longer_than_the_genome():
    report = report_on("500-600 --min-product 200000 --max-product 200000", exit_code=1)
    assert "more than the whole genome" in report, report


def test_a_draft_assembly_gets_the_same_pairs_as_quickly():
    draft = "N" * 20_000 + "".join(genome[at:at + 30] + "N" * 10 for at in range(20_000, 40_000, 40))
    report = run(draft + genome[40_000:], "54095-54600", timeout=20)
    named = "; ".join(f"{found.start() + 1}-{found.end()}" for found in re.finditer("N+", draft))
    assert f"Runs of N        {named} (not searched" in report, report
    assert re.findall("Pair .*", report) == re.findall("Pair .*", report_on("54095-54600"))


# ---- The inverted repeat ----

def test_a_region_in_the_repeat_is_told_so():
    assert "lies inside the inverted repeat" in report_on("90000-90400", exit_code=1)
    assert "Part of your region lies in the inverted repeat" in report_on("134500-100", exit_code=1)


def test_exact_copies_may_begin_with_a_tandem_repeat():
    for tandem in ["GGATCTTTAGCTAGTCCGA" * 2, "GGATCTTTAGCTAGTCCGATTGCA" * 2, "TTA" * 8]:
        changed = (genome[:LARGE_COPY] + tandem + genome[LARGE_COPY + len(tandem):-len(tandem)]
                   + other_strand(tandem))
        report = report_on("134511-134520 --max-product 200", exit_code=1, letters=changed)
        assert "lies inside the inverted repeat" in report, report


def test_many_short_repeats_are_not_taken_for_it():
    """Saying that there's none takes a search of every position."""
    units = [invent(300) for _ in range(12)]
    scattered = "".join(invent(1200) + rng.choice([str, other_strand])(rng.choice(units))
                        for _ in range(90))
    report = run(scattered, "54500-54600")
    assert "Inverted repeat  none of 1000 bases or more\n" in report, report


def test_runs_of_a_and_t_do_not_slow_the_search_for_it():
    """Each seed in a run of A has hits in every run of T. slow/simple_sequence.py tries more kinds."""
    runs = "".join(invent(300) + "A" * 200 + invent(300) + "T" * 200 for _ in range(50))
    report = run(runs, "150-160 --max-product 300", timeout=20)
    assert "Inverted repeat  none of 1000 bases" in report, report


# ---- Other products, with --by-product ----

def test_each_junction_gets_pairs_with_no_other_product():
    for junction in ["80580-80605", "101380-101405", "113715-113740", "134515-10"]:
        check_by_product(junction, same_count=0)


def test_a_pair_inside_the_repeat_amplifies_both_copies():
    check_by_product("90000-90400", same_count=1)


def test_millions_of_pairs_are_counted_quickly_where_the_copies_differ():
    changed = genome[:90_000] + other_strand(genome[90_000]) + genome[90_001:]
    report = run(changed, "90001-90001 --by-product", exit_codes=[1], timeout=20)
    assert re.search(r"\n\d{7}  also make a different product", report), report


# ---- Tails ----

def test_m13_tails():
    check_tails("54095-54600", M13_FORWARD, M13_REVERSE)
    check_tails("134515-10", M13_FORWARD, M13_REVERSE, "--by-product")


def test_the_longest_tails_on_the_longest_primers():
    check_tails("54095-54600",
                "AACACCACAACCACACAACACC" + M13_FORWARD, "CCAACAACCACACCAACACAAC" + M13_REVERSE,
                "--min-length 60 --max-length 60 --min-tm 65 --max-tm 80")


for name, test in list(globals().items()):
    if name.startswith("test_"):
        test()
