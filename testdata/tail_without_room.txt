Genome           g, a circle of 500 bases
Inverted repeat  none of 1000 bases or more
Region           201-264, 64 bases
Primers          18-26 bases, Tm 57.0-63.0 C, GC 35-65%
Tails            forward none, reverse gcggccgc
Pairs            product 100-107 bases, Tm within 3.0 C
Pairing          at most 7/4 base pairs in a row (anywhere/at a 3' end)
Unique           no other site on either strand matches within 3 mismatches, or in all of the last 12 bases; one gap of one base counts as a mismatch
Tm formula       nearest neighbor (SantaLucia 1998), 50 nM primer, 50 mM K+, 1.5 mM Mg2+, 0.6 mM dNTP

No pair meets your limits, and none of them was loosened.
Your region and two primers of 18 bases make a product of at least 108 bases with tails, but --max-product is 107.
