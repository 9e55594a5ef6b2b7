Genome           g, a circle of 500 bases
Inverted repeat  none of 1000 bases or more
Region           201-260, 60 bases
Primers          18-26 bases, Tm 57.0-63.0 C, GC 35-65%
Pairs            product 100-160 bases, Tm within 3.0 C
Pairing          at most 7/4 base pairs in a row (anywhere/at a 3' end)
Unique           no other site on either strand matches within 3 mismatches, or in all of the last 12 bases; one gap of one base counts as a mismatch
Tm formula       nearest neighbor (SantaLucia 1998), 50 nM primer, 50 mM K+, 1.5 mM Mg2+, 0.6 mM dNTP

Pair 1: product of 143 bases at 165-307, pairing 3/2, penalty 4.51
  Forward             5'-TTGCCTGTTTCGGCTGTCT-3'      165-183 (+)  Tm 59.9 C, GC 52.6%, self-pairing 3/0
    closest unwanted     CC.......C...GG.A.C         186-204 (-)  7 mismatches
  Reverse             5'-ACTCATTTTTTTGAGGGGGGACT-3'  285-307 (-)  Tm 60.1 C, GC 43.5%, self-pairing 4/2
    closest unwanted     TT...G..A.G.-......T..G     486-7 (+)    7 mismatches and a gap
