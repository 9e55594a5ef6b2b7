Genome           g, a circle of 500 bases
Inverted repeat  none of 1000 bases or more
Runs of N        221-240; 497-6 (not searched, and their true lengths may differ)
Region           201-260, 60 bases
Primers          18-26 bases, Tm 57.0-63.0 C, GC 35-65%
Pairs            product 100-160 bases, Tm within 3.0 C
Pairing          at most 7/4 base pairs in a row (anywhere/at a 3' end)
Unique           no other site on either strand matches within 3 mismatches, or in all of the last 12 bases; one gap of one base counts as a mismatch
Tm formula       nearest neighbor (SantaLucia 1998), 50 nM primer, 50 mM K+, 1.5 mM Mg2+, 0.6 mM dNTP

Pair 1: product of 159 bases at 153-311, pairing 4/2, penalty 4.36
  Forward             5'-ATGTATTCGCTGCACGGCTA-3'  153-172 (+)  Tm 59.9 C, GC 50.0%, self-pairing 4/2
    closest unwanted     GG..........G..A...G     392-411 (-)  5 mismatches
  Reverse             5'-TTTTCAGCCTCGCAACCCA-3'   293-311 (-)  Tm 60.2 C, GC 52.6%, self-pairing 2/1
    closest unwanted     C.G..C............G      395-413 (+)  4 mismatches
