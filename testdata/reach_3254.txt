Genome           g, a circle of 8200 bases
Inverted repeat  3201-4200 and 7201-8200
Region           4181-4220, 40 bases
Primers          18-26 bases, Tm 57.0-63.0 C, GC 35-65%
Pairs            product 100-200 bases, Tm within 3.0 C
Pairing          at most 7/4 base pairs in a row (anywhere/at a 3' end)
Unique           no other site on either strand matches within 3 mismatches, or in all of the last 12 bases; one gap of one base counts as a mismatch
Products         a primer needn't be unique, but a pair may make no different product of up to 3254 bases
Tm formula       nearest neighbor (SantaLucia 1998), 50 nM primer, 50 mM K+, 1.5 mM Mg2+, 0.6 mM dNTP

Part of your region lies in the inverted repeat (3201-4200 and 7201-8200).
A primer within the repeat binds both copies, unless they differ there.

Pair 1: product of 195 bases at 4072-4266, pairing 3/3, penalty 4.70
  Forward             5'-ACTGGAAGGTATCCACTAGCCT-3'  4072-4093 (+)  Tm 60.0 C, GC 50.0%, self-pairing 4/3, not unique
    closest unwanted     ......................     7308-7329 (-)  0 mismatches
  Reverse             5'-CCGTATCCGAATTTGCAAGTCC-3'  4245-4266 (-)  Tm 60.0 C, GC 50.0%, self-pairing 6/1
    closest unwanted     .........CCAC.AT....G.     125-146 (+)    7 mismatches
