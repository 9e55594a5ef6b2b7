Genome           invented, a circle of 12000 bases
Inverted repeat  7001-9000 and 9501-11500
Region           501-600, 100 bases
Primers          18-26 bases, Tm 57.0-63.0 C, GC 35-65%
Pairs            product 100-1000 bases, Tm within 3.0 C
Pairing          at most 7/4 base pairs in a row (anywhere/at a 3' end)
Unique           no other site on either strand matches within 3 mismatches, or in all of the last 12 bases; one gap of one base counts as a mismatch
Tm formula       nearest neighbor (SantaLucia 1998), 50 nM primer, 50 mM K+, 1.5 mM Mg2+, 0.6 mM dNTP

Pair 1: product of 714 bases at 139-852, pairing 3/1, penalty 3.34
  Forward             5'-CTATTACGATGCCAGCGAACAC-3'  139-160 (+)    Tm 59.8 C, GC 50.0%, self-pairing 2/1
    closest unwanted     G...........TT...CC...     3998-4019 (-)  5 mismatches
  Reverse             5'-TACAGAGACCCTTTAAGCGCC-3'   832-852 (-)    Tm 59.8 C, GC 52.4%, self-pairing 4/1
    closest unwanted     G...T.A.AG.-C........      1533-1552 (+)  6 mismatches and a gap

Pair 2: product of 607 bases at 394-1000, pairing 3/2, penalty 3.40
  Forward             5'-GACTTGATCGGAGTTCCCACTT-3'  394-415 (+)    Tm 60.0 C, GC 50.0%, self-pairing 4/1
    closest unwanted     .T....T.AAA.....GT.A..     4956-4977 (-)  8 mismatches
  Reverse             5'-GAGAGGATGATTCTGTCAGCGT-3'  979-1000 (-)   Tm 59.9 C, GC 50.0%, self-pairing 3/1
    closest unwanted     ..C..A..C..C..C..G...C     984-1005 (+)   7 mismatches
