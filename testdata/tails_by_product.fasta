>g
GTCTCTGCAAGACTTCGTCTGCGGCTTAAGTAATGGCACGCCCAGGAAAGACGCTAGCCCGGACATATAC
GGATTAGATTCCACTGATCATTTGTTGATACATCAGTGTTCGTTTCCCCGGAACTGCGGGTCTTCATTCT
CGTCCATCTGGCGTGCTACATGCTTTAGTTGGGCAAAGAACACATTACGATCCTGTGGGCGGATTGTCGA
TCTAGCCATGCCCAGCAAATTGAGACCAACCGCAATGGAGCAAATTCGTGTGAACTTGTGCTGAGACAAA
GTGATTGTAAATTCACTTAGTGTAGTGGCCAAGGTTACTGAGTGCCTGAGAATTTAAGAACAACAGGGTT
AATTGGTATGAGTGCAGACCGTATGTCGTTTTGGGCCCCCGCGCCACGAAGCACACGGATTTTGGGGTGC
ACGATAATTCTCTCGCCTGAGAGGGCCCACATTGTCTGCGCGAAAGCGAGAGAATTGCAGAGGCCGACCG
TTACGTGCCGTTAAGGAAACCTGTAGGCTTCATCTTCATATCCTGTGTCTAAGAGATTTGCTAAGTGAAT
TTACAATCACTTTGTCTCAGCACAAGTTCACACGAATTTGCTCCATTGCGGTTGGTCTCAATTTGCTGGG
CATGGCTAGATCGACAATCCGCCCACAGGATCGTAATGTGTTCTTTGCCCAACTAAAGCATGTAGCACGC
CAGATGGACGAGAATGAAGACCCGCAGTTCCGGGGAAACGAACACTGATGTATCAACAAATGATCAGTGG
AATCTAATCCGTATATGTCCGGGCTAGCGTCTTTCCTGGGCGTGCCATTACTTAAGCCGCAGACGAAGTC
TTGCAGAGACAGAGTGAGCCAGAGGGACAGCCAAGCGCCACGTCATAGTGGCACAATGTATCCACCTACC
TGGTTAAAGTAGCATCCTACGTTTTTTGTTAAGCCCACTGACGAGTTGTAGGGCTCCGACCGCTATTTCG
ACAACGGGTGGGGGTCGATCGACCAGGCGAGAGGGGACCAACAACTTCATTTTGTGGTCAGAAATCGGGC
TTTGACCAGCCGTGAGCACATCCCTTCCGCTTCGGGCGCCCAAACAACGT
