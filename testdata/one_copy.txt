Genome           made_up, a circle of 2900 bases
Inverted repeat  601-1600 and 1901-2900
Region           751-790, 40 bases
Primers          20-22 bases, Tm 57.0-63.0 C, GC 35-65%
Pairs            product 100-270 bases, Tm within 3.0 C
Pairing          at most 7/4 base pairs in a row (anywhere/at a 3' end)
Unique           no other site on either strand matches within 3 mismatches, or in all of the last 12 bases; one gap of one base counts as a mismatch
Products         a primer needn't be unique, but a pair may make no different product of up to 300 bases
Tm formula       nearest neighbor (SantaLucia 1998), 50 nM primer, 50 mM K+, 1.5 mM Mg2+, 0.6 mM dNTP

Your region lies inside the inverted repeat (601-1600 and 1901-2900).
Except where the copies differ, the genome has it twice, and a primer within the repeat binds both.

Pair 1: product of 249 bases at 568-816, pairing 4/2, penalty 5.34
  Forward             5'-GTGTGAACACATTGCCACAGT-3'   568-588 (+)    Tm 59.6 C, GC 47.6%, self-pairing 4/2
    closest unwanted     ..C....G.....C....T..      101-121 (-)    4 mismatches
  Reverse             5'-CTGGGTCAGTCTGATCACGATT-3'  795-816 (-)    Tm 59.8 C, GC 50.0%, self-pairing 6/1, not unique
    closest unwanted     ......................     2685-2706 (+)  0 mismatches

Pair 2: product of 250 bases at 578-827, pairing 3/1, penalty 7.91
  Forward             5'-ATTGCCACAGTCTTTCATCAGT-3'  578-599 (+)    Tm 58.2 C, GC 40.9%, self-pairing 2/2
    closest unwanted     ..A....G......A....T..     133-154 (+)    4 mismatches
  Reverse             5'-AGGCTATAGTTCTGGGTCAGTC-3'  806-827 (-)    Tm 58.7 C, GC 50.0%, self-pairing 6/1, not unique
    closest unwanted     ......................     2674-2695 (+)  0 mismatches

Any other pair within your limits has a 3' end less than 10 bases from one above.
