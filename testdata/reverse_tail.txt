Genome           g, a circle of 500 bases
Inverted repeat  none of 1000 bases or more
Region           201-264, 64 bases
Primers          18-26 bases, Tm 57.0-63.0 C, GC 35-65%
Tails            forward none, reverse gtttctt
Pairs            product 100-200 bases, Tm within 3.0 C
Pairing          at most 7/4 base pairs in a row (anywhere/at a 3' end)
Unique           no other site on either strand matches within 3 mismatches, or in all of the last 12 bases; one gap of one base counts as a mismatch
Tm formula       nearest neighbor (SantaLucia 1998), 50 nM primer, 50 mM K+, 1.5 mM Mg2+, 0.6 mM dNTP

Pair 1: product of 189 bases with tails at 139-320, pairing 3/2, penalty 4.20
  Forward             5'-CCCGTGTCGTTATTTCCGAATC-3'       139-160 (+)  Tm 59.7 C, GC 50.0%, self-pairing 3/2
    closest unwanted     G.A..CA.TAC.AA........          391-412 (-)  9 mismatches
  Reverse             5'-gtttcttCCCGTCCGAGTGTAGTGTTT-3'  301-320 (-)  Tm 59.7 C, GC 55.0%, self-pairing 2/1
    closest unwanted            ...A...T..-.C...CCG.     191-209 (-)  6 mismatches and a gap
