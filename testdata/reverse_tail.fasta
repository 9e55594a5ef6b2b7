>g
TATTGCACTATGGAGACCGACCGGCCTTGCCAAACACTGCGAGATACCATGACAGGGGTGAACCGGCGGT
GTGTGCGGTCGTACCTGAATCTAATCAAATTTTACATTGACAGTTACCAAGCGATGGCTTCGTCTAACCC
CGTGTCGTTATTTCCGAATCAAGGTAGTCTATATTCTCGACTGCCATAACACGGACTGCCTAGGATGGGG
AGACCAAATCCCGACCCCCTACCTTAGCTTCCCCATATGCCGCTCATTAGCCTACTAGTCGTACCGAACA
CCATGGTCAGCATTCCTTTTAAACACTACACTCGGACGGGTGGACCTCCTGTAAATCAGGAGTATCGCTT
TATATGAATAGGCAATGGGTTCCGGCTTAGTCTCAGCTCCGATTCGGATTTGTAGTGACTGCCGCGTGCA
TACCTGCTTATTCAAACTGTGTGCCGCCCTCGGAGCATCCATACAGGATCTTCTACGATGTGATACCCAA
GAAGTTGTGC
