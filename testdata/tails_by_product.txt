Genome           g, a circle of 1100 bases
Inverted repeat  none of 1000 bases or more
Region           121-184, 64 bases
Primers          18-26 bases, Tm 57.0-63.0 C, GC 35-65%
Tails            forward acacca, reverse c
Pairs            product 100-200 bases, Tm within 3.0 C
Pairing          at most 7/4 base pairs in a row (anywhere/at a 3' end)
Unique           no other site on either strand matches within 3 mismatches, or in all of the last 12 bases; one gap of one base counts as a mismatch
Products         a primer needn't be unique, but a pair may make no different product of up to 300 bases
Tm formula       nearest neighbor (SantaLucia 1998), 50 nM primer, 50 mM K+, 1.5 mM Mg2+, 0.6 mM dNTP

Pair 1: product of 199 bases with tails at 32-223, pairing 4/1, penalty 4.36
  Forward             5'-acaccaAATGGCACGCCCAGGAAA-3'  32-49 (+)    Tm 59.9 C, GC 55.6%, self-pairing 3/1, not unique
    closest unwanted           ..................     802-819 (-)  0 mismatches
  Reverse             5'-cGGGCATGGCTAGATCGACAA-3'     204-223 (-)  Tm 59.9 C, GC 55.0%, self-pairing 4/1, not unique
    closest unwanted      ....................        628-647 (+)  0 mismatches
  Same product at 628-819
