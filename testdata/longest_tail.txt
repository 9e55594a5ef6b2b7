Genome           g, a circle of 500 bases
Inverted repeat  none of 1000 bases or more
Region           201-264, 64 bases
Primers          18-26 bases, Tm 57.0-63.0 C, GC 35-65%
Tails            forward aacaccacaaccacacaacaccaacaaccacaccaacaca, reverse none
Pairs            product 100-230 bases, Tm within 3.0 C
Pairing          at most 7/4 base pairs in a row (anywhere/at a 3' end)
Unique           no other site on either strand matches within 3 mismatches, or in all of the last 12 bases; one gap of one base counts as a mismatch
Tm formula       nearest neighbor (SantaLucia 1998), 50 nM primer, 50 mM K+, 1.5 mM Mg2+, 0.6 mM dNTP

Pair 1: product of 210 bases with tails at 118-287, pairing 4/1, penalty 3.32
  Forward             5'-aacaccacaaccacacaacaccaacaaccacaccaacacaAGTCGTCATCCTATTACCAAGCC-3'  118-140 (+)  Tm 59.9 C, GC 47.8%, self-pairing 2/1
    closest unwanted                                             ..-.T..G..TC....A..TC..     341-362 (+)  7 mismatches and a gap
  Reverse             5'-ATACTGACATTACCGATCCGCC-3'                                           266-287 (-)  Tm 60.0 C, GC 50.0%, self-pairing 4/1
    closest unwanted     .C....C.T.C.A.T.A.G...                                              397-418 (+)  8 mismatches
