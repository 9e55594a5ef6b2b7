Genome           unnamed, a circle of 600 bases
Inverted repeat  none of 1000 bases or more
Region           151-200, 50 bases
Primers          18-26 bases, Tm 57.0-63.0 C, GC 35-65%
Pairs            product 100-130 bases, Tm within 3.0 C
Pairing          at most 7/4 base pairs in a row (anywhere/at a 3' end)
Unique           no other site on either strand matches within 3 mismatches, or in all of the last 12 bases; one gap of one base counts as a mismatch
Tm formula       nearest neighbor (SantaLucia 1998), 50 nM primer, 50 mM K+, 1.5 mM Mg2+, 0.6 mM dNTP

Pair 1: product of 125 bases at 99-223, pairing 4/2, penalty 5.82
  Forward             5'-GCGTATAATCTAAGAGTGGAGGGC-3'  99-122 (+)   Tm 60.6 C, GC 50.0%, self-pairing 4/2
    closest unwanted     ..C....T........A....C..     271-294 (-)  4 mismatches
  Reverse             5'-GCGAATCATAAAGGGAACGCTTG-3'   201-223 (-)  Tm 60.8 C, GC 47.8%, self-pairing 3/2
    closest unwanted     ..C....T.......T....A..      303-325 (+)  4 mismatches

Pair 2: product of 130 bases at 117-246, pairing 3/2, penalty 10.20
  Forward             5'-GAGGGCCTAATAAATTACAAAGCAGA-3'  117-142 (+)  Tm 59.5 C, GC 38.5%, self-pairing 4/1
    closest unwanted     ..C....A..........T....T..     335-360 (-)  4 mismatches
  Reverse             5'-GCCTAAGTTGATATACTTCATATGCG-3'  221-246 (-)  Tm 58.1 C, GC 38.5%, self-pairing 6/2
    closest unwanted     ..G....A..........G....C..     367-392 (-)  4 mismatches

Any other pair within your limits has a 3' end less than 10 bases from one above.
