Genome           g, a circle of 3000 bases
Inverted repeat  501-1600 and 1901-3000
Region           2981-2995, 15 bases
Primers          18-26 bases, Tm 57.0-63.0 C, GC 35-65%
Tails            forward none, reverse gcggccgc
Pairs            product 100-200 bases, Tm within 3.0 C
Pairing          at most 7/4 base pairs in a row (anywhere/at a 3' end)
Unique           no other site on either strand matches within 3 mismatches, or in all of the last 12 bases; one gap of one base counts as a mismatch
Products         a primer needn't be unique, but a pair may make no different product of up to 3000 bases
Tm formula       nearest neighbor (SantaLucia 1998), 50 nM primer, 50 mM K+, 1.5 mM Mg2+, 0.6 mM dNTP

Your region lies inside the inverted repeat (501-1600 and 1901-3000).
Except where the copies differ, the genome has it twice, and a primer within the repeat binds both.
To amplify just this copy, one primer has to reach outside it, or bind where the copies differ.

No pair meets your limits, and none of them was loosened.
The reverse tail pairs with itself in a run of 8, but --max-pairing is 7.
