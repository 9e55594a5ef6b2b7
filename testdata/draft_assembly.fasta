>g
GAAATGCAGATGAAGAGACCCCTACTTAGGACATAAAAAACCTCCGTCTTCCCATGGCACGCGGAAATCCCGAGTGTCTAAAATATGACCCCGATCGACC
GTCAAAACCACCACTCTGGAAACAAAGCCAATATGGCCCCTCTTAGTATTATAGGGTGAAGGTCATGCCCGTTCCAAGCTCATCAAGCACCTTGCTGGAT
GTAAGAGTATTCCGTGGAAAACCTTGCCCTAGTATATCTGGGAGAAACACCCTTGCACGACATTCACGTACGTTCCTTACAGCCCCATAGTGATGGCGGA
CGCTTAGACGCGAATTGAAATCACTACCGACTAAAACGGGAGTTGGCCGGCTTAATTTAAAAACGATTAATCAAGTTCCCCAAAGGGTACCGTACCCATT
NNNNNNNNNNNNNNNNNNNNNNNNNNNNNNNNNNNNNNNNNNNNNNNNNNNNNNNNNNNNNNNNNNNNNNNNNNNNNNNNNNNNNNNNNNNNNNNNNNNN
ATTGCTTCTAAGAGGCCGAGTTGTGACAGAATAAGTTGAATTTTACTGCTTTGTAGATACGAATAAGTCAGACCGGAGACGCCTTGACGACGAGACTTCG
