Genome           made_up, a circle of 2900 bases
Inverted repeat  601-1600 and 1901-2900
Region           1051-1150, 100 bases
Primers          22-22 bases, Tm 57.0-63.0 C, GC 35-65%
Pairs            product 100-1100 bases, Tm within 3.0 C
Pairing          at most 7/4 base pairs in a row (anywhere/at a 3' end)
Unique           no other site on either strand matches within 3 mismatches, or in all of the last 12 bases; one gap of one base counts as a mismatch
Tm formula       nearest neighbor (SantaLucia 1998), 50 nM primer, 50 mM K+, 1.5 mM Mg2+, 0.6 mM dNTP

Your region lies inside the inverted repeat (601-1600 and 1901-2900).
Except where the copies differ, the genome has it twice, and a primer within the repeat binds both.
The primers below are unique all the same, but one that spans a small insertion or deletion may still bind both.

Pair 1: product of 1082 bases at 585-1666, pairing 3/1, penalty 5.15
  Forward             5'-TATCCCCCGCTAACTATTCAGC-3'  585-606 (+)    Tm 59.4 C, GC 50.0%, self-pairing 3/3
    closest unwanted     ..A....G......A....T..     201-222 (-)    4 mismatches
  Reverse             5'-ACGAACTCGTTTCAATGTCACC-3'  1645-1666 (-)  Tm 59.5 C, GC 45.5%, self-pairing 4/1
    closest unwanted     ..C....G......T....T..     233-254 (+)    4 mismatches
