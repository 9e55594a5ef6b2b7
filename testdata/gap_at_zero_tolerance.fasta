>g
TCCCGCCACAGGACCCATAGCACCTCACGTGTTATAATCGTAGCTCGCTCAGGCCTACCCGTGGTACCTATAGCATTTACGGCCCTATATTCTACGGGAA
GTTTGAATATGGCTGAACATCTGGGCGCGCCGAGACCAGCTTACAAGATCTGCCTATGCCCGCATGCTGACTGTGGCGGGATACAGACATTCTAAATTTC
GTTCCTTTTCAACCACCCCACCCCCAACACATCCTAATGATTCAACACTACGGGAATGTACGATTAATCGTGGTTTGATACCCATGCTTTCGTTATTTTA
GTGGACGACTAGAGGTCCGGCTCAGTTTACCAAAGATTTATTTCGGCTACATAGTATCCGCCATCATCTCATCGACCTCTCGCTATGAGAAGATGGAGAT
TAAACTGAGCCGGATCCTCTAGTGCTAAAGAAGACTTTTGAGCCTCGAATTCAGGCGACCCTGACCTCGCGTTTAGCCAAACTTGGTGATTAATGTCTGA
