>g
NNNNNNCGTAAGTGTCCTAGGGGATGGTCACACATGATATACGTTGCTCACATACTTCATCCCTCCAAGGCGGAGAGACTAAGTGATTTCCTAGATCTGT
TGGGAGGGGGGAAGAATTCTTCGATACTGAAGCTGTTAAAGACAATCGTCTAATGTATTCGCTGCACGGCTAGCATTATGGAGACATAGATGCCTCGGCC
TGAGCCCAAGTGCGCTCGCANNNNNNNNNNNNNNNNNNNNGTAGAAGGGTTACAGATCCCTTTGCTCCAATAATCTAATCGCTCTCATTATATGGGTTGC
GAGGCTGAAAATAGCGGACGAACCTCGGAAGGATAAATCGTACTATTCAGTATGTTGTCCGCAAATGTTCAAGACGGGGAAGCCGATATTTCAGCTGTCC
NNNNNNNNNCCCGGTCTCTATGTGTGCCCATGAATGCGTACTCTTACTGTGATTCAGGCCCTGTCGAGCTCACGTAAGTATAAACCGCTAACTCTGNNNN
