Genome           g, a circle of 500 bases
Inverted repeat  none of 1000 bases or more
Region           201-260, 60 bases
Primers          18-26 bases, Tm 57.0-63.0 C, GC 35-65%
Pairs            product 100-160 bases, Tm within 3.0 C
Pairing          at most 7/4 base pairs in a row (anywhere/at a 3' end)
Unique           no other site on either strand matches within 3 mismatches, or in all of the last 12 bases; one gap of one base counts as a mismatch
Tm formula       nearest neighbor (SantaLucia 1998), 50 nM primer, 50 mM K+, 1.5 mM Mg2+, 0.6 mM dNTP

Pair 1: product of 121 bases at 172-292, pairing 3/1, penalty 3.94
  Forward             5'-GCATCCATAGAGAACTCATCCCAA-3'  172-195 (+)  Tm 60.2 C, GC 45.8%, self-pairing 3/1
    closest unwanted     .G..G..A.......-........     492-14 (-)   3 mismatches and a gap
  Reverse             5'-TGCTAATACCAGTGTCACCTAACC-3'  269-292 (-)  Tm 60.1 C, GC 45.8%, self-pairing 3/1
    closest unwanted     .T..C..C........t........    401-425 (+)  3 mismatches and a gap
