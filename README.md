# Chloroplast Primer Pair Picker

This program suggests PCR primer pairs for a region of a circular chloroplast genome. You give it a FASTA file and the region that you want to amplify, and it prints a short ranked list of pairs, ready to order.

You can rely on three things, which are [proved](#whats-proved) for every report:
- A primer is only called unique after both strands of the whole circle have been searched, including across the point where the file ends and begins.
- Every pair flanks your region and meets your limits. If no pair does, the report says so, and no limit is loosened.
- Both primers are printed from 5' to 3', as you'd order them.

Temperatures and pairings are estimates, and nothing has been tried on a real genome or in a lab. Read [Limitations](#limitations) before you order.

## Running it
You need Stet, Go and a C compiler to build the program. Building takes a few minutes, since it also runs the proofs and tests. If you move the program, keep the folder out/primer-pairs.foreign beside it.

    stet release -o out/primer-pairs

This asks for the best pair around bases 501 to 600 of a made-up genome:

    out/primer-pairs examples/invented.fasta 501-600 -n 1

It prints:

    Genome           invented, a circle of 12000 bases
    Inverted repeat  7001-9000 and 9501-11500
    Region           501-600, 100 bases
    Primers          18-26 bases, Tm 57.0-63.0 C, GC 35-65%
    Pairs            product 100-1000 bases, Tm within 3.0 C
    Pairing          at most 7/4 base pairs in a row (anywhere/at a 3' end)
    Unique           no other site on either strand matches within 3 mismatches, or in all of the last 12 bases; one gap of one base counts as a mismatch
    Tm formula       nearest neighbor (SantaLucia 1998), 50 nM primer, 50 mM K+, 1.5 mM Mg2+, 0.6 mM dNTP

    Pair 1: product of 714 bases at 139-852, pairing 3/1, penalty 3.34
      Forward             5'-CTATTACGATGCCAGCGAACAC-3'  139-160 (+)    Tm 59.8 C, GC 50.0%, self-pairing 2/1
        closest unwanted     G...........TT...CC...     3998-4019 (-)  5 mismatches
      Reverse             5'-TACAGAGACCCTTTAAGCGCC-3'   832-852 (-)    Tm 59.8 C, GC 52.4%, self-pairing 4/1
        closest unwanted     G...T.A.AG.-C........      1533-1552 (+)  6 mismatches and a gap

The FASTA file has to hold one sequence. The region counts from 1 and includes both ends, so `11951-50` runs across the point where this file ends and begins.

Without `-n` or `--count`, the report lists 5 pairs, and says so if it runs out sooner. Each is the best pair whose 3' ends are both at least 10 bases from those of the pairs above it, so that you have real alternatives.

### Reading the report
Positions are always the file's, and (+) is the file's strand. Under each primer is the closest other site in the genome, with a dot for each base that matches. If that site has a gap, as in "6 mismatches and a gap", then `-` stands for a base that it lacks, and an extra base is in lower case. A pairing of 3/1 means that at most 3 bases pair in a row, and at most 1 in a run that includes a 3' end. A lower penalty is better.

If your region is inside the inverted repeat, the report says so. If no pair meets your limits, it counts the candidates that each limit ruled out. This example does both:

    out/primer-pairs examples/invented.fasta 7901-8000

The program exits with 0 if it lists pairs, 1 if there are none, 2 for bad input, and 3 if its index gave a wrong answer or the output failed. It also exits with 2 if its Go library can't start, and with 101 if that crashes.

### Setting your limits
| Limit | Default | Options |
|-|-|-|
| Primer length, without any tail | 18 to 26 | `--min-length`, `--max-length` |
| Melting temperature | 57 to 63 °C, within 3 °C of the partner's | `--min-tm`, `--max-tm`, `--max-tm-difference` |
| GC content | 35 to 65% | `--min-gc`, `--max-gc` |
| Product length, with both primers and any tails | 100 to 1000 | `--min-product`, `--max-product` |
| Pairing, with itself or the partner, tails included | 7/4 | `--max-pairing`, `--max-end-pairing` |
| Mismatch tolerance | 3 | `--mismatches` |
| Other products, with `--by-product` | none that's different, up to 3000 bases or `--max-product` if that's larger | `--reach` |

### Sequencing tails
`--forward-tail` and `--reverse-tail` put fixed bases on a primer's 5' end, and either may be given alone. A tail is 1 to 40 of A, C, G and T, in either case, typed from 5' to 3'. These are M13's:

    out/primer-pairs examples/invented.fasta 501-600 -n 1 \
      --forward-tail TGTAAAACGACGGCCAGT --reverse-tail CAGGAAACAGCTATGACC

The heading names both tails. Below it, each primer has its own in lower case:

    Pair 1: product of 639 bases with tails at 394-996, pairing 4/2, penalty 4.42
      Forward             5'-tgtaaaacgacggccagtGACTTGATCGGAGTTCCCACTT-3'   394-415 (+)    Tm 60.0 C, GC 50.0%, self-pairing 4/2
        closest unwanted                       .T....T.AAA.....GT.A..      4956-4977 (-)  8 mismatches
      Reverse             5'-caggaaacagctatgaccGGATGATTCTGTCAGCGTCAATG-3'  974-996 (-)    Tm 60.0 C, GC 47.8%, self-pairing 4/2
        closest unwanted                       .A..C..C..C..G...-...GC     988-1009 (+)   7 mismatches and a gap

The tails count in the band's size, and so toward `--min-product` and `--max-product`. They also count in every pairing, and so in the penalty, which is why this isn't the first example's pair. They don't count in a primer's position, length, Tm, GC, sites or unwanted matches, which are those of its upper-case part. A product's positions, `--reach` and any other products are also measured on the genome alone.

A tail that pairs with itself or the other tail beyond `--max-pairing` rules out every pair. In place of its counts, the report then names each such run, as in "The forward tail pairs with itself in a run of 10, but --max-pairing is 7".

### Junctions, and genes in the repeat
Both primers of a pair normally have to be unique, and a primer in the inverted repeat isn't, since it binds both copies. With `--by-product`, a primer needn't be unique, but a pair is ruled out if it also makes a different product. This amplifies across the junction where the example's repeat begins, at 7001:

    out/primer-pairs examples/invented.fasta 6991-7010 --by-product -n 1

The report ends with:

    Pair 1: product of 859 bases at 6563-7421, pairing 4/1, penalty 3.50
      Forward             5'-AGCATCCTAATTCACTCGACCC-3'  6563-6584 (+)    Tm 59.9 C, GC 50.0%, self-pairing 4/1
        closest unwanted     ..T.A.....G.A.A....AT.     9361-9382 (-)    7 mismatches
      Reverse             5'-CAACATTCTGCCTCAAGTGTCC-3'  7400-7421 (-)    Tm 59.8 C, GC 50.0%, self-pairing 3/1, not unique
        closest unwanted     ......................     11080-11101 (+)  0 mismatches

A pair that's wholly inside the repeat amplifies both copies, and ends with a line such as `Same product at 8148-75`. If the copies differ between its primers, that's a different product. With no pair, the report counts the pairs that make one, and names the best of them.

## Limitations
**Binding that isn't looked for**
- The program only knows the file that you give it. It can't find copies in the nuclear or mitochondrial genomes, and rice has many.
- If the file has the inverted repeat only once, or one copy is all N, you'll get "unique" primers inside the repeat.
- A primer could bind in the sequence that a run of 10 or more Ns hides. The heading lists those runs.
- A site with a gap of more than one base, or with two gaps, isn't looked for.
- With `--by-product`, products that are longer than the reach aren't looked for. Raise `--reach` if your PCR could make them. It can't be below `--max-product`.

**The ends of the inverted repeat**
- An N or another difference within about 20 bases of a junction moves the reported junction.
- A long difference between the copies can cut off a piece of under 1,000 bases, which isn't listed.
- If the copies differ within a tandem repeat at one end, they can be lined up in more than one way, and that end may be off by some of its units.

**Options**
- An option that's given twice keeps its last value, with no error.

**Time, on a genome of rice's size**
- A run takes a second or two at the default limits, and each further pair adds about a tenth of a second. It takes 5 seconds with `--max-product 10000`, and a minute if the product may be the whole circle.
- With `--by-product`, a run takes 2 to 4 seconds at the default limits, even inside the repeat with no pair. So does amplifying one copy where they differ, with a product of 10,000 that only just reaches out of the repeat.
- With `--by-product` and no pair, every combination is counted. `--max-product 5000` then takes about 20 seconds, and 9000 a minute.
- High tolerances are slow. `--mismatches 11` takes about 10 seconds, and `--by-product --mismatches 8` most of a minute.

## The method
- **A primer is unique** if every other site has more than 3 mismatches, or the number that you give `--mismatches`, and each site with no gap has one in the primer's last 12 bases.
- **A gap** of one base counts as one mismatch. The site is then a base shorter or longer than the primer, and it doesn't count if it's on the primer's strand and overlaps the primer's own site.
- **A primer's sites,** for `--by-product`, are its own and all others where it could bind by those rules. One with a gap is left out if it overlaps one with none on the same strand.
- **A product** runs from a (+) site of either primer, onward around the circle, to a (-) site of either that doesn't overlap it. So one primer can make a product alone. It counts if it has at most `--reach` bases, however few. Another product is the *same* if its letters, on either strand, equal those of the pair's own and are all A, C, G or T. Otherwise it's *different*.
- **Ambiguity codes** match whatever they may stand for, except in a run of 10 or more Ns, counted around the circle. There each N matches nothing, and is shown as `N` among the dots. A region or a product may have such a run, and counts it at its length in the file.
- **The inverted repeat** is found from the sequence, and any one of at least 1,000 bases counts.
- **Melting temperature** is estimated by nearest neighbors (SantaLucia 1998): Tm = ΔH / (ΔS + 0.368 (N − 1) ln[Na⁺] + R ln(C/4)) − 273.15, for N bases and C = 50 nM of primer. [Na⁺] is 163.8 mM, which stands for 50 mM K⁺, 1.5 mM Mg²⁺ and 0.6 mM dNTP (von Ahsen and others 2001).
- **The penalty** ranks the pairs, lowest first. Each primer adds 1 for each degree, and 0.1 for each point of GC, from the middle of your limits. The pair adds 1 for each degree between its primers. Each of the three pairings adds 0.2 for each base of its longest run, and 0.3 for each base of its longest at a 3' end.
- **The search** uses Go's index/suffixarray to look up parts of every candidate. Each position is confirmed against the sequence, and extended to a near match. Before a primer is printed, it's also compared with every position of both strands, without the index. With `--by-product`, its pair's products are worked out again from that.

## What's proved
Stet's compiler proves the following for every run that prints a report. The proofs go by the computed temperatures and pairings. They use "bind", "site" and "match" as The method does, so they leave out tails, longer gaps, two gaps and whatever a run of N hides.

**A unique primer binds nowhere else.** It can't bind at any other site of either strand, including across the file's ends, and a primer that can is marked "not unique". Only `--by-product` lists those. This is checked on every run, by a search that's proved to miss nothing, so the run would stop with an error if the Go index had let a bad primer through. Each position from the index is also checked against the sequence before it's used. No other site is closer to a primer than the "closest unwanted" match that's printed under it, and that match only has a gap if every site as close has one.

**With `--by-product`, no pair makes a different product within the reach.** That's checked on every run in the same way. So wherever its primers match in full and face each other within the reach, they amplify as many bases as they do at your region. All of a pair's same products are listed, once each and in order of position.

**Every pair amplifies your region and meets your limits.** Its primers face each other from outside the region, and its product, apart from any tails, doesn't lap the circle. The limits on pairing and product length hold for the primers with their tails. A pairing is never understated, and the longest run anywhere is never overstated.

**What's printed is what you should order.** A primer begins with its own tail, whole and as you typed it, in lower case. The rest is the file's letters at the position beside it, or for a reverse primer their reverse complement. The product's positions run from one primer's 5' end in the genome to the other's, and its length adds both tails to that.

**No better pair is missed.** Each pair has the lowest penalty of all that meet your limits and are spaced apart from those above it. A list that's shorter than you asked for has left out no such pair. "No pair meets your limits" is said just when no two primers of the genome do, whatever the Go index answers. The tails are blamed just when they alone break `--max-pairing` and there's room for a product.

**Your input is used as it was read.** The search gets your region, count and limits unchanged. The genome is the file's letters, with none dropped, added or changed, and two sequences are never joined. A base matches nothing just when it's in a run of 10 or more Ns, and the heading names a run that has it. Exit code 0 means that the report has pairs, and 1 that it has none.

**The note on the repeat agrees with the repeats that were found.** It says that your region is inside just when one copy has every base of it, and "Part of your region" just when the copies have some of it but none has all.

## What's only tested
- Finding the inverted repeat is only tested. The copies that are found are proved to be long enough and not to overlap, but not to mirror each other, to be listed once with their own ends, or to be found whenever they exist.
- The melting temperature and a single primer's penalty are only tested. So are which bases an ambiguity code matches, that a run at a 3' end isn't overstated, and that the spacing between pairs is 10 bases.
- Reading the options from the command line is only tested, including which tail is which, and so is opening the file. The reach is proved to be at least `--max-product`, but only tested to be your `--reach` or its default.
- Apart from whether it blames the tails, the explanation after "No pair" is only tested. That includes its counts, its advice and the primers, sites, products and runs that it names. The note on the repeat is only tested after its opening words, including "The primers below are unique all the same".
- The rest of the report is only tested: the heading, that each run of N is listed whole and in order, the Tm, GC and self-pairing beside each primer, and lining up the columns.
- It's only tested that good input gets a report and not an error, and how long that takes.

`stet test --scripts` runs the tests, all of which use invented genomes. These are the largest:

| Test | What it does |
|-|-|
| src/report.tests | It types 1,500 sets of random limits into the command, and compares each line of the report with a slow, plain picker's. The circles are small, with planted repeats, gaps and runs of N. Of those jobs, 450 have `--by-product` and 450 have tails. |
| src/explain.tests | It plants damaged inverted repeats in 200 circles. It also holds the advice on amplifying one copy against the pairs that are listed. |
| src/inverted_repeat.tests | It turns and flips 150 circles whose exact copies have tandem repeats. |
| test/full_size.py | It checks reports on a genome of 134,525 bases, including at all four junctions. test/checker.py works out its own temperatures, sites, products and pairings for that. |
| test/tails_speed.py, test/one_copy_speed.py | They time tails that pair, and pairs for one copy of the repeat, against like jobs that are quick. |
| slow/simple_sequence.py | It times genomes that are full of short repeats, and has to be run by hand. |

## Changing the program
Start at `pick` in src/picker.stet, which does the whole job in order. src/primers.stet finds the usable primers on each side, and src/pairs.stet says what makes two of them a pair. src/ranking.stet finds the best pairs, while src/screen.stet rules out those that make a different product. If there's no pair, src/misfits.stet counts the reasons. src/report.stet and src/explain.stet then word the result.

NOTES.md has the rules that a change has to keep, and .ci/run has the checks that it has to pass. src/invented.tests lists the repeats that are planted in examples/invented.fasta.
