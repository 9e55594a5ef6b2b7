>made_up
ATTTTAGCTAAGAAGTGTAACTTTGGTATTTTAGTGCTGCGTAAGTGGGCTATATTACTCGTTTATTGTA
TTGAAAATCTGCTACTATCACGAGCAAAGATTTCTTTAGGCCAAACGTATAGTGTCGAGTAATAATTATG
AGGATTAGCACACGCGGTCTACCCTGTTACATATACACCATTCTAACTTGGTCATACCACGCAGAATTGT
TAGCCGGGGTTAGAACAGAATGACCAACTGGTTTCATTGTCTCCTTATGATAGTGCACTCAAGGACGTCC
CACGCGTTTCAGCAACTTATATACTCTTGACCGTAGTCGTGTATAGAGACGATCAGACCATGTGGAAAGT
CTTTCATTCTTCGCGTTTCTTCTGTTTGAAGTTGGGAGTAGGCTATTCACGACTTGTATTATTTGGATCA
ACTGTTAGCGCCATCGCAGATTAAACTGAAAATATTAGATGTCGTGTCAAATCACTGCAGACCTATTCTC
CATCGCGCTCCCTTTCACCAATCACCGTTGGGGCCGACTATTGAAACATCAACAAGTATAATTAAATCTC
CTGAGTTGGGATTAGGGCGGAGAATATCCCCCGCTAACTATTCAGCTCCGTGATGATTTTCTTGCACGTT
CTATGATCTGACTACTAGATTCACGTAGTGTGTGGCGCGAAAGGCATTTTTTGCTATTTGTGCGTTTAGC
GTATAATCTAAGAGTGGAGGGCCTAATAAATTACAAAGCAGAATACTTTAGTAGTCAGCACCGGCCTAGA
TCAAATCACTGGTCCGAACAGCTGCCTCGACAAGCGTTCCCTTTATGATTCGCATATGAAGTATATCAAC
TTAGGCTAAAGGTTTATTGTTGCGAGAACTTCGAATACGACAAAGACCCATCTTCCGCCTTTGCTGAATA
ACGCCGGCCTATCCATTTCGACAATAAACGATTACGTCTCCCGAGACTTTAAATTGTTAATAAAATCAAG
TGTGGGTTTTTAGGTCTCGTTGAAGAATTCCTAGAATAACCTTGATCGCACAAGGAGCCTCTGCGCAGGT
ATTTTGTGTATCTCTAATCTTGGAATTTGCCACGTTCATTACGATTTAACACATTATAAGTAACAGTAAC
TATCCATTGATAGATTTCATACAAAAACGTACGACCTACCTCAACTTAGGTCCTCACTACGCAAGGAATG
GATCGTATATATAAGGCAAATTGATCCGATACAGGGGCGCTTACGAGCGAGCCCCGCGACTAGACTAGAT
GTGAAGTTGTATAACCACTCCTGATCTCTCAATGACAAAAGAGGTGATCCGGTTTTGCTAAAAAGATGTC
TCCATTCCCAACAGAAGTCTACTATACTATTCAAATCTCACTTAACATTCCGAGAACGGAAATATAATGT
GTAGATCGTGATAGGAGAATGCGAACTGATTTGGATTTCGGTATGCCAAGGCTCCTAGTTTCAATTCCTG
AGCCGTAAGAAAGAATCTACCACTTCCAGTGCATCCAATGTACTTAATATGAATGGCAGATTATAAAAAC
TCACCCTGTTGAGCTCCATAGGTAGAGCTTAGCTTGTGCTTCTATGTCGCTGTAAAATTCAATACTCCAC
AAGGTTGAAGGTAATTTCGCACTTTTGGTATTGCGGTGACATTGAAACGAGTTCGTTCGAGCCCGTCATT
TCCGTTAATGTCAATAGCCGATCACTCTTATATGAAGATACGCTAAAGGATCCTACGTTTACAACCCTAT
GCGACATCCTGCTAGGTGCGTCGTTGTCGTCATCTTATTAGTATCTTAGAATTGCCCGCATTAACGATGA
TGCGTATTGAGTCGACTCCACGATCACTTTATGAAACCTATTCAACAGAAATCTTAGTGAATATTTTTTA
AGAGCAAATAGAATTTTACAGCGACATAGAAGCACAAGCTAAGCTCTACCTATGGAGCTCAACAGGGTGA
GTTTTTATAATCTGCCATTCATATTAAGTACATTGGATGCACTGGAAGTGGTAGATTCTTTCTTACGGCT
CAGGAATTGAAACTAGGAGCCTTGGCATACCGAAATCCAAATCAGTTCGCATTCTCCTATCACGATCTAC
ACATTATATTTCCGTTCTCGGAATGTTAAGTGAGATTTGAATAGTATAGTAGACTTCTGTTGGGAATGGA
GACATCTTTTTAGCAAAACCGGATCACCTCTTTTGTCATTGAGAGATCAGGAGTGGTTATACAACTTCAC
ATCTAGTCTAGTCGCGGGGCTCGCTCGTAAGCGCCCCTGTATCGGATCAATTTGCCTTATATATACGATC
CATTCCTTGCGTAGTGAGGACCTAAGTTGAGGTAGGTCGTACGTTTTTGTATGAAATCTATCAATGGATA
GTTACTGTTACTTATAATGTGTTAAATCGTAATGAACGTGGCAAATTCCAAGATTAGAGATACACAAAAT
ACCTGCGCAGAGGCTCCTTGTGCGATCAAGGTTATTCTAGGAATTCTTCAACGAGACCTAAAAACCCACA
CTTGATTTTATTAACAATTTAAAGTCTCGGGAGACGTAATCGTTTATTGTCGAAATGGATAGGCCGGCGT
TATTCAGCAAAGGCGGAAGATGGGTCTTTGTCGTATTCGAAGTTCTCGCAACAATAAACCTTTAGCCTAA
GTTGATATACTTCATATGCGAATCATAAAGGGAACGCTTGTCGAGGCAGCTGTTCGGACCAGTGATTTGA
TCTAGGCCGGTGCTGACTACTAAAGTATTCTGCTTTGTAATTTATTAGGCCCTCCACTCTTAGATTATAC
GCTAAACGCACAAATAGCAAAAAATGCCTTTCGCGCCACACACTACGTGAATCTAGTAGTCAGATCATAG
AACGTGCAAGAAAATCATCACGGAGCTGAA
