Genome           g, a circle of 600 bases
Inverted repeat  none of 1000 bases or more
Runs of N        401-500 (not searched, and their true lengths may differ)
Region           101-160, 60 bases
Primers          18-26 bases, Tm 57.0-63.0 C, GC 35-65%
Pairs            product 100-160 bases, Tm within 3.0 C
Pairing          at most 7/4 base pairs in a row (anywhere/at a 3' end)
Unique           no other site on either strand matches within 3 mismatches, or in all of the last 12 bases; one gap of one base counts as a mismatch
Tm formula       nearest neighbor (SantaLucia 1998), 50 nM primer, 50 mM K+, 1.5 mM Mg2+, 0.6 mM dNTP

Pair 1: product of 142 bases at 61-202, pairing 3/2, penalty 4.14
  Forward             5'-GCGGAAATCCCGAGTGTCTAA-3'  61-81 (+)    Tm 60.1 C, GC 52.4%, self-pairing 3/1
    closest unwanted     ATT......A.T.CC.A....     314-334 (+)  8 mismatches
  Reverse             5'-ACATCCAGCAAGGTGCTTGA-3'   183-202 (-)  Tm 59.9 C, GC 50.0%, self-pairing 4/2
    closest unwanted     T....A....CCT....G..      180-199 (+)  6 mismatches
