>g
TGACCGTCAAGTCGCTAAGAATCGCGTAAGGCTTAGTTTCCAAAAATGTGAAGCGCGAGCAATCCGACTG
CTCGTCGTGTTTTCAGGGATCTGTTGCTCTTTCTCGTTTGTTAGTTAAGTCGTCATCCTATTACCAAGCC
CTACACCGGCCTACTACCTCACGTCGGCACCGCACTTTTCTTTAGGGCTATGGTACGTGATAATCTAACG
ATTGAGGACATTAATTTTGATAGACCCCGGAAATAACCACTCGGCTCGCGATCATGGCGGATCGGTAATG
TCAGTATCTTATTATATGGGTGAGAATGCCTAGATAACCCAGAATAGGATGAAGAGACCCAGCTTCGTCT
CATTAACATCCCTCTCGGGGGGGCATTATACCATCTAGCGACAGGTACACTGCCTTCAACTAACGGCCCA
GCAACCAAAATATATCTATTGATCTTAAATCAGTCGAGGACGCGTCCAACACGGAGTGTACTCGGGAGTC
GTACTAGGCG
