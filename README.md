# Chloroplast Primer Pair Picker

Suggests a short ranked list of PCR primer pairs around a region of a circular chloroplast genome, and checks both strands of the whole circle for other places that they could bind.

## Running it
Building needs Stet, Go and a C compiler. Keep the folder out/primer-pairs.foreign beside the program.

    stet release -o out/primer-pairs
    out/primer-pairs examples/invented.fasta 501-600 -n 1

The genome is a FASTA file with one sequence. The region counts from 1 and includes both ends, and `11951-50` runs across the point where the file ends and begins. After a heading with the limits, the report has:

    Pair 1: product of 714 bases at 139-852, pairing 3/1, penalty 3.34
      Forward             5'-CTATTACGATGCCAGCGAACAC-3'  139-160 (+)    Tm 59.8 C, GC 50.0%, self-pairing 2/1
        closest unwanted     G...........TT...CC...     3998-4019 (-)  5 mismatches
      Reverse             5'-TACAGAGACCCTTTAAGCGCC-3'   832-852 (-)    Tm 59.8 C, GC 52.4%, self-pairing 4/1
        closest unwanted     G...T.A.AG.-C........      1533-1552 (+)  6 mismatches and a gap

Both primers are written 5' to 3', ready to order. Positions are always the file's, and (+) is the file's strand. Under each primer is the closest other site, with a dot where it matches. If it has a gap, as in "3 mismatches and a gap", then `-` stands for a base that it lacks, and an extra base is in lower case. Pairing of 3/1 means at most 3 base pairs in a row, and 1 in a run that includes a 3' end.

If the region is inside the inverted repeat, the report says so. If no pair meets the limits, it counts the candidates that each limit ruled out, and loosens none:

    out/primer-pairs examples/invented.fasta 7901-8000

It exits with 0 if it lists pairs, 1 if there are none, 2 for bad input, and 3 if the index gave a wrong answer or the output failed. It exits with 2 as well if the Go library can't start, and with 101 if that crashes.

| Limit | Default | Options |
|-|-|-|
| Primer length, without any tail | 18 to 26 | `--min-length`, `--max-length` |
| Melting temperature | 57 to 63 °C, within 3 °C of the partner's | `--min-tm`, `--max-tm`, `--max-tm-difference` |
| GC content | 35 to 65% | `--min-gc`, `--max-gc` |
| Product length, with both primers and any tails | 100 to 1000 | `--min-product`, `--max-product` |
| Pairing, with itself or the partner, tails included | 7/4 | `--max-pairing`, `--max-end-pairing` |
| Mismatch tolerance | 3 | `--mismatches` |
| Other products, with `--by-product` | none that's different, up to 3000 bases or `--max-product` if that's larger | `--reach` |

On a genome of rice's size, a run takes a second or two at these defaults, 5 seconds with `--max-product 10000`, and a minute if the product may be the whole circle. Each further pair adds about a tenth of a second.

## Sequencing tails
`--forward-tail` and `--reverse-tail` put fixed bases on a primer's 5' end. Either may be given alone. A tail is 1 to 40 of A, C, G and T, in either case, typed 5' to 3' as you'd order it. These are M13's:

    out/primer-pairs examples/invented.fasta 501-600 -n 1 \
      --forward-tail TGTAAAACGACGGCCAGT --reverse-tail CAGGAAACAGCTATGACC

The heading names both tails, and each primer has its own in lower case:

    Pair 1: product of 639 bases with tails at 394-996, pairing 4/2, penalty 4.42
      Forward             5'-tgtaaaacgacggccagtGACTTGATCGGAGTTCCCACTT-3'   394-415 (+)    Tm 60.0 C, GC 50.0%, self-pairing 4/2
        closest unwanted                       .T....T.AAA.....GT.A..      4956-4977 (-)  8 mismatches
      Reverse             5'-caggaaacagctatgaccGGATGATTCTGTCAGCGTCAATG-3'  974-996 (-)    Tm 60.0 C, GC 47.8%, self-pairing 4/2
        closest unwanted                       .A..C..C..C..G...-...GC     988-1009 (+)   7 mismatches and a gap

- **The tails count** in the band's size, and so toward `--min-product` and `--max-product`. They also count in every pairing, and so in the penalty. That's why this isn't the pair that the first example gets. A tail that pairs with itself or the other tail beyond `--max-pairing` rules out every pair. The report then names each such run, as in "The forward tail pairs with itself in a run of 10, but --max-pairing is 7", in place of its counts.
- **They don't count** in a primer's position, length, Tm, GC, sites or unwanted matches, which are those of its upper-case part. A product's positions, `--reach`, and the same and different products are also the genome's alone.

## Junctions, and genes in the repeat
A primer in the inverted repeat binds both copies, so it isn't unique. With `--by-product` it needn't be, but a pair that makes a different product is ruled out. This amplifies across the junction where the example's repeat begins, at 7001:

    out/primer-pairs examples/invented.fasta 6991-7010 --by-product -n 1

    Pair 1: product of 859 bases at 6563-7421, pairing 4/1, penalty 3.50
      Forward             5'-AGCATCCTAATTCACTCGACCC-3'  6563-6584 (+)    Tm 59.9 C, GC 50.0%, self-pairing 4/1
        closest unwanted     ..T.A.....G.A.A....AT.     9361-9382 (-)    7 mismatches
      Reverse             5'-CAACATTCTGCCTCAAGTGTCC-3'  7400-7421 (-)    Tm 59.8 C, GC 50.0%, self-pairing 3/1, not unique
        closest unwanted     ......................     11080-11101 (+)  0 mismatches

A pair that's wholly inside the repeat amplifies both copies, and ends with a line such as `Same product at 8148-75`. If the copies differ between its primers, that's a different product. With no pair, the report counts the pairs that make one, and names the best of them.

**Products beyond the reach aren't looked for.** Raise `--reach` if your PCR could make longer ones. It can't be below `--max-product`.

On a genome of rice's size, a run with the option takes 2 to 4 seconds at the default limits, even inside the repeat with no pair. To amplify one copy where they differ, with a product of 10,000 that only just reaches out of the repeat, takes about as long. With no pair every combination is counted, so `--max-product 5000` then takes about 20 seconds, and 9000 a minute.

## The method
- **Unique** means that every other site has more than 3 mismatches, and that each with no gap has one in the primer's last 12 bases. Copies in the nuclear or mitochondrial genomes, of which rice has many, aren't looked for.
- **A gap** of one base counts as one mismatch. The site is then a base shorter or longer than the primer, and it doesn't count if it's on the primer's strand and overlaps the primer's own site. Longer gaps, and two gaps, aren't looked for.
- **A primer's sites,** for `--by-product`, are its own and all others where it could bind by those rules. One with a gap is left out if it overlaps one with none on the same strand.
- **A product** runs from a (+) site of either primer, onward around the circle, to a (-) site of either that doesn't overlap it. So one primer can make a product alone. It counts if it has at most `--reach` bases, however few. Another product is the *same* if its letters, on either strand, equal those of the pair's own and are all A, C, G or T. Otherwise it's *different*.
- **Ambiguity codes** match whatever they may stand for, except in a run of 10 or more Ns, counted around the circle. There each N matches nothing, and is shown as `N` among the dots. The heading lists such runs, since a primer could bind in the sequence that they hide. A region or a product may have one, and counts it at its length in the file.
- **Melting temperature** is by nearest neighbors (SantaLucia 1998): Tm = ΔH / (ΔS + 0.368 (N − 1) ln[Na⁺] + R ln(C/4)) − 273.15, for N bases and C = 50 nM of primer. [Na⁺] is 163.8 mM, which stands for 50 mM K⁺, 1.5 mM Mg²⁺ and 0.6 mM dNTP (von Ahsen and others 2001).
- **The penalty** ranks the pairs, lowest first. Each primer adds 1 for each degree, and 0.1 for each point of GC, from the middle of your limits. The pair adds 1 for each degree between its primers. Each of the three pairings adds 0.2 for each base of its longest run, and 0.3 for each base of its longest at a 3' end.
- **The search** uses Go's index/suffixarray to look up parts of every candidate. Each position is confirmed against the sequence, and extended to a near match. Before a primer is printed, it's also compared with every position of both strands, without the index, and with `--by-product` its pair's products are worked out again from that.

examples/invented.fasta is made up, and src/invented.tests lists its planted repeats.

## What's proved
These hold for every run that prints a report, with three things to bear in mind:
- They go by the computed temperatures and pairings.
- "Bind", "site" and "match" mean what they do under The method. So they leave out tails, longer gaps, two gaps, and whatever a run of N hides.
- The reach is proved to be at least `--max-product`. That it's the `--reach` that you typed, or its default, is only tested.

**From your input to the search**
- The search and the report get your limits, count and region just as the command line was read. The genome is the file's letters, with none dropped, added or changed, and two sequences are never joined.
- A tail is accepted just when it's 1 to 40 of A, C, G and T, in either case, and is kept whole and in the order that it was typed.
- A base matches nothing just when it's in a run of 10 or more Ns, counted around the circle.
- At most one report is printed. Exit code 0 means that it has pairs, and 1 that it has none.

**The pairs**
- No more than `--count` pairs are listed, and each is within all of the limits. Its pairings are never understated, and the longest run anywhere is never overstated. The limits on pairing and product length hold for the primers with their tails.
- Its primers face each other from outside the region, and its product, apart from any tails, doesn't lap the circle.
- Without `--by-product`, no listed primer can bind at any other site of either strand, including across the file's ends. That's checked on every run, by a search that's proved to miss nothing. If the Go index had missed such a site, the run would stop with an error.
- With `--by-product`, no listed pair makes a different product within the reach, from any two sites, including across the file's ends. That's checked on every run in the same way. So wherever its primers match in full and face each other within the reach, they amplify as many bases as they do at your region.
- No other site is closer to a listed primer than its "closest unwanted" match. That match only has a gap if every site as close has one.
- No position from the Go index is used unless the sequence there has the bases that were looked up. That's checked on every lookup.
- Each pair has the lowest penalty of all that meet the limits and are spaced apart from those above it. That the spacing is 10 bases between 3' ends is only tested.
- When the search picks a site to show why a primer isn't unique, it's the closest where that primer can bind. Printing it after "No pair" is only tested.

**What's printed**
- A primer begins with all of its own tail, in order and in lower case. Its other letters are the file's at the position beside it, and a reverse primer's are the reverse complement, from 5' to 3'.
- A pair's positions count from 1 and include both ends, also across the file's ends. Typed back as a region, they name the same bases.
- The product's positions run from one primer's 5' end in the genome to the other's. Its length adds both tails to that, with "with tails" just when there's either.
- Under each primer are its own closest match's position, dots and number of mismatches, with "and a gap" just when it has one.
- A primer's line ends with ", not unique" just when it could bind elsewhere.
- With `--by-product`, each pair ends with all of its same products, once each and in order of first position.
- Every base that matches nothing is in a run that the heading's "Runs of N" row names.
- "No pair meets your limits" is said just when no two primers of the genome do, with or without `--by-product`. That doesn't rely on the Go index.
- After that, the tails are named just when they alone have a run longer than `--max-pairing`, and there's room for a product. No pair could then meet the limits. Which of the three lines are given, and their wording, are only tested.
- A list of fewer than `--count` pairs ends with "Any other pair…". No pair that meets the limits and is spaced apart from those listed has then been missed.
- Of the repeats that were found, "inside the inverted repeat" is said just when one copy has every base of the region, and "Part of your region" just when the copies have some of it but none has all.

## What's only tested
- Finding the inverted repeat. Its copies are proved to be long enough and not to overlap, but not to mirror each other, to be listed once with their own ends, or to be found whenever they exist.
- The melting temperature, a single primer's penalty, that a run at a 3' end isn't overstated, and which bases an ambiguity code matches.
- Reading the options from the command line's words, including which tail is which, and opening the file that it names.
- How long a run takes.
- That good input gets a report, and doesn't stop with exit code 2 or 3.
- That each run of N is listed whole and in order, the rest of the heading with its Tails row, the Tm, GC and self-pairing beside each primer, and lining up the columns.
- The explanation after "No pair": its counts, the primers, sites and products that it names, and when it suggests `--by-product`.
- The note about the repeat, after its opening words. That includes its positions, its advice and "The primers below are unique all the same".

src/report.tests types 1,500 sets of random limits into the command, 450 of them with `--by-product` and 450 with tails, on small circles with planted repeats, gaps and runs of N, and compares each line of the report with a plain picker's. test/full_size.py checks printed reports against an invented genome of 134,525 bases, with a Tm and a search for products of its own, including at all four junctions, and with its own pairings for primers with tails. src/explain.tests plants damaged inverted repeats in 200 circles, and holds the advice on amplifying one copy against the pairs that are listed. src/inverted_repeat.tests turns and flips 150 circles whose exact copies have tandem repeats. test/tails_speed.py and test/one_copy_speed.py time tails that pair, and pairs for one copy of the repeat, against like jobs that are quick. slow/simple_sequence.py times genomes that are full of short repeats, and is run by hand. Nothing has been tried on a real genome, or in a lab.
