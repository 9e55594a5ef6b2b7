>g
ATATTGTATTGAAAATCTGCTACTATCACGAGCAAAGATTTCTTTAGGCCAAACGTATAGTGTCGAGTAA
TAATTATGAGGATTAGCACACGCGGTCTACCCTGTTACATATACACCATTCTAACTTGGTCATACCACAG
GACGTCAATTTAGATCTCATGAACAGAATGATGTCTGAAAAAATCTAGATACTTATGATAGTGCACTCAA
GGACGTCCCACGCGTTTCAGCAACTTATATACTCTTGACCGTAGTCGTGTATAGAGACGATCAGACCATG
TGGAAAGTCTTTCATTCTTCGCGTTTCTTCTGTTTGAAGTTGGGAGTAGGCTATTCACGACTTGTATTAT
TTGGATCAACTGTTAGCGCCATCGCAGATTAAACTGAAAATATTAGATGTCGTGTCAAATCACTGCAGAC
CTATTCTCCATCGCGCTCCCTTTCACCAATCACCGTTGGGGCCGACTATTGAAACATCAACAAGTATAAT
TAAATCTCCAGGATCTTTAGCTAGTCCGAGGATCTTTAGCTAGTCCGATTCAGCTCCGTGATGATTTTCT
TGCACGTTCTATGATCTGACTACTAGATTCACGTAGTGTGTGGCGCGAAAGGCATTTTTTGCTATTTGTG
CGTTTAGCGTATAATCTAAGAGTGGAGGGCCTAATAAATTACAAAGCAGAATACTTTAGTAGTCAGCACC
GGCCTAGATCAAATCACTGGTCCGAACAGCTGCCTCGACAAGCGTTCCCTTTATGATTCGCATATGAAGT
ATATCAACTTAGGCTAAAGGTTTATTGTTGCGAGAACTTCGAATACGACAAAGACCCATCTTCCGCCTTT
GCTGAATAACGCCGGCCTATCCATTTCGACAATAAACGATTACGTCTCCCGAGACTTTAAATTGTTAATA
AAATCAAGTGTGGGTTTTTAGGTCTCGTTGAAGAATTCCTAGAATAACCTTGATCGCACAAGGAGCCTCT
GCGCAGGTATTTTGTGTATCTCTAATCTTGGAATTTGCCACGTTCATTACGATTTAACACATTATAAGTA
ACAGTAACTATCCATTGATAGATTTCATACAAAAACGTACGACCTACCTCAACTTAGGTCCTCACTACGC
AAGGAATGGATCGTATATATAAGGCAAATTGATCCGATACAGGGGCGCTTACGAGCGAGCCCCGCGACTA
GACTAGATGTGAAGTTGTATAACCACTCCTGATCTCTCAATGACAAAAGAGGTGATCCGGTTTTGCTAAA
AAGATGTCTCCATTCCCAACAGAAGTCTACTATACTATTCAAATCTCACTTAACATTCCGAGAACGGAAA
TATAATGTGTAGATCGTGATAGGAGAATGCGAACTGATTTGGATTTCGGTATGCCAAGGCTCCTAGTTTC
AATTCCTGAGCCGTAAGAAAGAATCTACCACTTCCAGTGCATCCAATGTACTTAATATGAATGGCAGATT
ATAAAAACTCACCCTGTTGAGCTCCATAGGTAGAGCTTAGCTTGTGCTTCTATGTCGCTGTAAAATTCTT
TTAGCTAAGAAGTGTAACTTTGGTATTTTAGTGCTGCGTAAGTGGGCTATATTACTCGTTATGAGTTGGG
ATTAGGGCGGAGAATATCCCCCGCTAACTATACTCCACAAGGTTGAAGGTAATTTCGCACTTTTGGTATT
GCGGTGACATTGAAACGAGTTCGTTCGAGCCCGTCATTTCCGTTAATGTCAATAGCCGATCACTCTTATA
TGAAGATACGCTAAAGGATCCTACGTTTACAACCCTATGCGACATCCTGCTAGGTGCGTCGTTGTCGTCA
TCTTATTAGTATCTTAGAATTGCCCGCATTAACGATGATGCGTATTGAGTCGACTCCACGATCACTTTAT
GAAACCTATAAACGAGTAATATAGCCCACTTACGCAGCACTAAAATACCAAAGTTACACTTCTTAGCTAA
AAGAATTTTACAGCGACATAGAAGCACAAGCTAAGCTCTACCTATGGAGCTCAACAGGGTGAGTTTTTAT
AATCTGCCATTCATATTAAGTACATTGGATGCACTGGAAGTGGTAGATTCTTTCTTACGGCTCAGGAATT
GAAACTAGGAGCCTTGGCATACCGAAATCCAAATCAGTTCGCATTCTCCTATCACGATCTACACATTATA
TTTCCGTTCTCGGAATGTTAAGTGAGATTTGAATAGTATAGTAGACTTCTGTTGGGAATGGAGACATCTT
TTTAGCAAAACCGGATCACCTCTTTTGTCATTGAGAGATCAGGAGTGGTTATACAACTTCACATCTAGTC
TAGTCGCGGGGCTCGCTCGTAAGCGCCCCTGTATCGGATCAATTTGCCTTATATATACGATCCATTCCTT
GCGTAGTGAGGACCTAAGTTGAGGTAGGTCGTACGTTTTTGTATGAAATCTATCAATGGATAGTTACTGT
TACTTATAATGTGTTAAATCGTAATGAACGTGGCAAATTCCAAGATTAGAGATACACAAAATACCTGCGC
AGAGGCTCCTTGTGCGATCAAGGTTATTCTAGGAATTCTTCAACGAGACCTAAAAACCCACACTTGATTT
TATTAACAATTTAAAGTCTCGGGAGACGTAATCGTTTATTGTCGAAATGGATAGGCCGGCGTTATTCAGC
AAAGGCGGAAGATGGGTCTTTGTCGTATTCGAAGTTCTCGCAACAATAAACCTTTAGCCTAAGTTGATAT
ACTTCATATGCGAATCATAAAGGGAACGCTTGTCGAGGCAGCTGTTCGGACCAGTGATTTGATCTAGGCC
GGTGCTGACTACTAAAGTATTCTGCTTTGTAATTTATTAGGCCCTCCACTCTTAGATTATACGCTAAACG
CACAAATAGCAAAAAATGCCTTTCGCGCCACACACTACGTGAATCTAGTAGTCAGATCATAGAACGTGCA
AGAAAATCATCACGGAGCTGAATCGGACTAGCTAAAGATCCTCGGACTAGCTAAAGATCC
