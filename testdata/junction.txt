Genome           g, a circle of 8200 bases
Inverted repeat  3201-4200 and 7201-8200
Region           3181-3220, 40 bases
Primers          18-26 bases, Tm 57.0-63.0 C, GC 35-65%
Pairs            product 100-200 bases, Tm within 3.0 C
Pairing          at most 7/4 base pairs in a row (anywhere/at a 3' end)
Unique           no other site on either strand matches within 3 mismatches, or in all of the last 12 bases; one gap of one base counts as a mismatch
Products         a primer needn't be unique, but a pair may make no different product of up to 3000 bases
Tm formula       nearest neighbor (SantaLucia 1998), 50 nM primer, 50 mM K+, 1.5 mM Mg2+, 0.6 mM dNTP

Part of your region lies in the inverted repeat (3201-4200 and 7201-8200).
A primer within the repeat binds both copies, unless they differ there.

Pair 1: product of 165 bases at 3118-3282, pairing 4/2, penalty 4.12
  Forward             5'-TAACCTTTAGGACATAGCGGGC-3'   3118-3139 (+)  Tm 59.9 C, GC 50.0%, self-pairing 3/2
    closest unwanted     A..A.GGC.A.-..........      311-331 (+)    6 mismatches and a gap
  Reverse             5'-CGTATTTACCAGGTAGCATGGGA-3'  3260-3282 (-)  Tm 59.9 C, GC 47.8%, self-pairing 4/1, not unique
    closest unwanted     .......................     8119-8141 (+)  0 mismatches
