Genome           g, a circle of 8200 bases
Inverted repeat  7701-500 and 3701-4700
Region           4181-4220, 40 bases
Primers          18-26 bases, Tm 57.0-63.0 C, GC 35-65%
Pairs            product 100-200 bases, Tm within 3.0 C
Pairing          at most 7/4 base pairs in a row (anywhere/at a 3' end)
Unique           no other site on either strand matches within 3 mismatches, or in all of the last 12 bases; one gap of one base counts as a mismatch
Products         a primer needn't be unique, but a pair may make no different product of up to 3000 bases
Tm formula       nearest neighbor (SantaLucia 1998), 50 nM primer, 50 mM K+, 1.5 mM Mg2+, 0.6 mM dNTP

Your region lies inside the inverted repeat (7701-500 and 3701-4700).
Except where the copies differ, the genome has it twice, and a primer within the repeat binds both.

Pair 1: product of 128 bases at 4126-4253, pairing 4/2, penalty 4.20
  Forward             5'-CATTTGGAGGCCCTTTTGACTG-3'  4126-4147 (+)  Tm 60.0 C, GC 50.0%, self-pairing 4/2, not unique
    closest unwanted     ......................     54-75 (-)      0 mismatches
  Reverse             5'-CGTACATACGTCTTCCACCGAT-3'  4232-4253 (-)  Tm 60.0 C, GC 50.0%, self-pairing 4/2, not unique
    closest unwanted     ......................     8148-8169 (+)  0 mismatches
  Same product at 8148-75

Pair 2: product of 190 bases at 4148-4337, pairing 3/2, penalty 4.52
  Forward             5'-GTCAAACGTATTGACGTGTCCG-3'   4148-4169 (+)  Tm 60.2 C, GC 50.0%, self-pairing 5/2, not unique
    closest unwanted     ......................      32-53 (-)      0 mismatches
  Reverse             5'-TAAGCCGCCCTCTGATTAAGATG-3'  4315-4337 (-)  Tm 60.2 C, GC 47.8%, self-pairing 4/1, not unique
    closest unwanted     .......................     8064-8086 (+)  0 mismatches
  Same product at 8064-53
