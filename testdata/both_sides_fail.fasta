>made_up
TTCAGCTCCGTGATGATTTTCTTGCACGTTCTATGATCTGACTACTAGATTCACGTAGTGTTTTTATATA
AATTAATTTTTTTATATTTTTTATTTTATATTATAATATAATATTTTATTTAATAATAAATTAAAAATAA
TAATAATTTAGTAGTCAGCACCGGCCTAGATCAAATCACTGGTCCGAACAGCTGCCTCGACAAGCGTTCC
CTTTATGATTCGCATATGAAGTATATCAACTTAGGCTAAAGGTTTATTGTTGCGAGAACTTCGAATACGA
CAAAGACCCATCTTCCGCCTTTGCTGAATAACGCCGGCCTATCCATTTCGACAATAAACGATTACGTCTC
CCGAGACTTTAAATTGTTAATAAAATCAAGGTTCYCTTTATGAYTCGCATATRAAGTATATYAACTTAGG
YTAAAGGTTYATTGTTGCRAGAACTTCRAATACGACRAAGACCCAAATCTTGGAATTTGCCACGTTCATT
ACGATTTAAC
