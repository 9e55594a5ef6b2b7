Genome           g, a circle of 500 bases
Inverted repeat  none of 1000 bases or more
Region           470-33, 64 bases, across the file's ends
Primers          20-21 bases, Tm 57.0-63.0 C, GC 35-65%
Tails            forward acgaacac, reverse none
Pairs            product 100-200 bases, Tm within 3.0 C
Pairing          at most 7/4 base pairs in a row (anywhere/at a 3' end)
Unique           no other site on either strand matches within 3 mismatches, or in all of the last 12 bases; one gap of one base counts as a mismatch
Tm formula       nearest neighbor (SantaLucia 1998), 50 nM primer, 50 mM K+, 1.5 mM Mg2+, 0.6 mM dNTP

Pair 1: product of 176 bases with tails at 399-66, pairing 4/1, penalty 4.48
  Forward             5'-acgaacacGCTGGCCTAACCCACATACAA-3'  399-419 (+)  Tm 60.3 C, GC 52.4%, self-pairing 4/1
    closest unwanted             ..A....A....G....T...     184-204 (+)  4 mismatches
  Reverse             5'-TAGTGGTCCCGATAACCGTCT-3'          46-66 (-)    Tm 60.1 C, GC 52.4%, self-pairing 3/2
    closest unwanted     ...A....G....T....A..             214-234 (-)  4 mismatches

Pair 2: product of 180 bases with tails at 437-108, pairing 4/2, penalty 7.04
  Forward             5'-acgaacacAGCACTCTCGAACTTGGACT-3'  437-456 (+)  Tm 58.7 C, GC 50.0%, self-pairing 4/2
    closest unwanted             ..G....A....G....T..     244-263 (+)  4 mismatches
  Reverse             5'-TGGGTCCGGGACATAAGACTA-3'         88-108 (-)   Tm 59.7 C, GC 52.4%, self-pairing 4/2
    closest unwanted     ...C....C....A....G..            274-294 (-)  4 mismatches
