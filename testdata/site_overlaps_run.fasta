>g
GTTACTACTCTAAACTGTGACATCTGGGCTATGCTCAGTACCGGAGATTTCCGCTGCCGAAATAGGGGTAGTCATGCCTCTGTCTGCCTTCAATGGCACA
GAACGAGATGGGCGGACAATAGGGCATTTTAACTCGTCACAACGTATCTCTACTTTAGGTTCACCACAGCTGCCTCTACTCTCGGACTAGACACGAGGAT
CACATTGCGCGAGGGCATTGGCTGAGCAGCAAACTCTTATAGTCAATCCTGCTGGACACTGAGCGTGTCGCACCACTCCGATTATGACGAATACCGAGAA
NNNNNNNNNNTTCAATGGCACAGGTCCCTAGATGCGCTAGTCCGATGCCGTGCAATGCGCTCTCAAACTCGGCCATGATTGTATTGGGGACATTCCTGTT
