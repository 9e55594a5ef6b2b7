Genome           made_up, a circle of 200 bases
Inverted repeat  none of 1000 bases or more
Region           70-51, 182 bases, across the file's ends
Primers          18-26 bases, Tm 57.0-63.0 C, GC 35-65%
Pairs            product 100-1000 bases, Tm within 3.0 C
Pairing          at most 7/4 base pairs in a row (anywhere/at a 3' end)
Unique           no other site on either strand matches within 3 mismatches, or in all of the last 12 bases; one gap of one base counts as a mismatch
Tm formula       nearest neighbor (SantaLucia 1998), 50 nM primer, 50 mM K+, 1.5 mM Mg2+, 0.6 mM dNTP

No pair meets your limits, and none of them was loosened.
Your region and two primers of 18 bases make a product of at least 218 bases, but that's more than the whole genome.
The region runs across the file's ends. If you didn't mean that, put its lower position first.
