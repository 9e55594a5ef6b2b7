Genome           g, a circle of 500 bases
Inverted repeat  none of 1000 bases or more
Region           201-264, 64 bases
Primers          20-20 bases, Tm 57.0-63.0 C, GC 35-65%
Tails            forward ggggacaagtttgtacaaaaaagcaggct, reverse ggggaccactttgtacaagaaagctgggt
Pairs            product 100-230 bases, Tm within 3.0 C
Pairing          at most 10/4 base pairs in a row (anywhere/at a 3' end)
Unique           no other site on either strand matches within 3 mismatches, or in all of the last 12 bases; one gap of one base counts as a mismatch
Tm formula       nearest neighbor (SantaLucia 1998), 50 nM primer, 50 mM K+, 1.5 mM Mg2+, 0.6 mM dNTP

Pair 1: product of 220 bases with tails at 131-292, pairing 9/2, penalty 8.90
  Forward             5'-ggggacaagtttgtacaaaaaagcaggctGGTACCGTGTGCGTACAGAA-3'  131-150 (+)  Tm 60.0 C, GC 55.0%, self-pairing 10/2
    closest unwanted                                  ..A....A....C....C..     415-434 (+)  4 mismatches
  Reverse             5'-ggggaccactttgtacaagaaagctgggtGCGTGATCCTACCCACAGAG-3'  273-292 (-)  Tm 59.9 C, GC 60.0%, self-pairing 8/2
    closest unwanted                                  ..C....G....G....C..     445-464 (-)  4 mismatches
