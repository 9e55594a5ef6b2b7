Genome           made_up, a circle of 200 bases
Inverted repeat  none of 1000 bases or more
Region           21-70, 50 bases
Primers          18-26 bases, Tm 57.0-63.0 C, GC 35-65%
Tails            forward acacacacacacacacacacacacacacacacacacacac, reverse none
Pairs            product 240-1000 bases, Tm within 3.0 C
Pairing          at most 7/4 base pairs in a row (anywhere/at a 3' end)
Unique           no other site on either strand matches within 3 mismatches, or in all of the last 12 bases; one gap of one base counts as a mismatch
Tm formula       nearest neighbor (SantaLucia 1998), 50 nM primer, 50 mM K+, 1.5 mM Mg2+, 0.6 mM dNTP

Pair 1: product of 240 bases with tails at 167-166, pairing 3/2, penalty 5.43
  Forward             5'-acacacacacacacacacacacacacacacacacacacacTAGATCAAATCACTGGTCCGAACA-3'  167-190 (+)  Tm 59.8 C, GC 41.7%, self-pairing 4/2
    closest unwanted                                             .GA...G.GG..g...T..G..C..    180-4 (-)    8 mismatches and a gap
  Reverse             5'-GGCCGGTGCTGACTACTAAA-3'                                              147-166 (-)  Tm 59.8 C, GC 55.0%, self-pairing 4/1
    closest unwanted     CTAT.A.-..........G.                                                 31-49 (+)    6 mismatches and a gap
