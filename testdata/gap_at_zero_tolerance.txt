Genome           g, a circle of 500 bases
Inverted repeat  none of 1000 bases or more
Region           201-260, 60 bases
Primers          18-26 bases, Tm 57.0-63.0 C, GC 35-65%
Pairs            product 100-160 bases, Tm within 3.0 C
Pairing          at most 7/4 base pairs in a row (anywhere/at a 3' end)
Unique           no other site on either strand matches within 0 mismatches, or in all of the last 12 bases; one gap of one base counts as a mismatch
Tm formula       nearest neighbor (SantaLucia 1998), 50 nM primer, 50 mM K+, 1.5 mM Mg2+, 0.6 mM dNTP

Pair 1: product of 159 bases at 171-329, pairing 3/2, penalty 4.84
  Forward             5'-CTGTGGCGGGATACAGACATT-3'   171-191 (+)  Tm 60.1 C, GC 52.4%, self-pairing 4/1
    closest unwanted     ............-........      492-11 (-)   0 mismatches and a gap
  Reverse             5'-TAAACTGAGCCGGACCTCTAGT-3'  308-329 (-)  Tm 60.3 C, GC 50.0%, self-pairing 4/3
    closest unwanted     ..............t........    401-423 (+)  0 mismatches and a gap
