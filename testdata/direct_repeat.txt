Genome           g, a circle of 2400 bases
Inverted repeat  none of 1000 bases or more
Region           1501-1540, 40 bases
Primers          18-26 bases, Tm 57.0-63.0 C, GC 35-65%
Pairs            product 100-200 bases, Tm within 3.0 C
Pairing          at most 7/4 base pairs in a row (anywhere/at a 3' end)
Unique           no other site on either strand matches within 3 mismatches, or in all of the last 12 bases; one gap of one base counts as a mismatch
Products         a primer needn't be unique, but a pair may make no different product of up to 300 bases
Tm formula       nearest neighbor (SantaLucia 1998), 50 nM primer, 50 mM K+, 1.5 mM Mg2+, 0.6 mM dNTP

Pair 1: product of 194 bases at 1471-1664, pairing 3/2, penalty 4.24
  Forward             5'-CAGCCTGATCTGTAAGCTCGAT-3'  1471-1492 (+)  Tm 60.0 C, GC 50.0%, self-pairing 4/3, not unique
    closest unwanted     ......................     171-192 (+)    0 mismatches
  Reverse             5'-TCTGGGACATTCCTGGACTCT-3'   1644-1664 (-)  Tm 59.9 C, GC 52.4%, self-pairing 3/1, not unique
    closest unwanted     .....................      344-364 (-)    0 mismatches
  Same product at 171-364
