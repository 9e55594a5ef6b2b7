>made_up
TTCAGCTCCGTGATGATTTTCTTGCACGTTCTATGATCTGACTACTAGATTCACGTAGTGTGTGGCGCGA
AAGGCATTTTTTGCTATTTGTGCGTTTAGCGTATAATCTAAGAGTGGAGGGCCTAATAAATTACAAAGCA
GAATACTTTAGTAGTCAGCACCGGCCTAGATCAAATCACTGGTCCGAACAGCTGCCTCGA
