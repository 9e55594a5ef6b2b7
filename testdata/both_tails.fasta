>g
AGCGGCCCCTAGACCTACAGATAGATCTCACTCCGTCCCCTATGACGAACACTTGGTTTATCTCCGGATT
GGAAAGGTTAATAAGACCGTTTCCGTCACTTGAAGAGGGGAAACAGATAGTTGCGTTCACGGTACCGTGT
GCGTACAGAAGTATCGTTGTTAGTGGAGATTTTACATTCGCAACGTCGTTGTTTAAGGGTGTTGTCATGA
TAAGTGCGAACGGTTACTCTGCCGTTGACCTGGTGGCGTGGAACCGAGCGCATCTCCGCTAGCTCTGTGG
GTAGGATCACGCGATAATAGGGAACTTTAGTGGCTTGTAATTCCGCCGTCACCTCTTATTGGCATGCCAC
GCGGTTTGGGTACGCTTTTTATTTATCGCTCCCAAATGGCTCTAAACATATCTCAAAAATAGCTGGAACC
GAGTGCCTACACAACGATTTAGGACTGTGTGCGTAGCATCAGGCGCATTAAAATTGTCTCTACAAGATTA
CGGCCAGCTG
