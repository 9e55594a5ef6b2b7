>g
TAGAGCACATTGAACTCATAGATCGACCCAGAGTAAAAGAGTAGGTCGCGAGGCGGTTTATTGAACACTCTGAAATACCAGAGTGCATTCGACCGCGGCC
GGTATATCCACTGCCTCCAATACGAGGCATAACGGCGGCGCAGCCCGACACTGTGCAGATTGGAGTGTGAAATGGTATCAATTAACCTGCCAATGTTAAA
TGATGCTCTAGCTACGGTAGGCCAATAAGACCACTGTAGTTTGGATAAATTTAAACATTATATAAGGCCCTAGGGGTAGCTATACCTGCATGGGTATGTG
ATAAAGCCGCCATCAGTGTTGGTAGTGCATTCCCTCCTGACTGCATGGCCTGAACGATCTATCGCATTTCTTCTATAAGTCGTGCTAGAGGCCGCTCTGA
TTATGCTGCGCTACAGACTCGTCGCACGTGGCGTCATTCGTTCTAGCGACTGTTCACCATACTAAGTCTTTATTGCTACCTTGTAGAGTGTCGGCTTAAA
ATAATTATTGGCCATCGTACTAGTCAGTGACGGAGTAGGCTTGTGAACACCGCTCCTGGAAAATCTCCGGTATTCTCAGCTGATAACGATTATCGACCGT
TCGGTTGTTCAGCTACTGGACTGTTCGGTTACAGTGTCGAAACAACTCACCCGTGTGAATGAAGCACCCGATAGAGTAGTTTCACGCCGGCTAACGCCCA
TCCGAGGGATTGTGCCGTTATGCTCGCCCCGAGCCGTCAGAAGTACTCGTTCACGTTGATTACCTTAGGTACTGGAAGGCCCGGGCAATAAAAGATACTG
GGCGCACTGATACCGCCGTTAGCACTACTGGGGAAGTTGGCTGTTAGTTACAACATAAGGTTGGTGACGCTATCTGCCATCCCTCATAGGGAACTGATTG
ACTGTTAATACTTTACAGGTAGAACGAGACCAGCCTATTTCTTCGCCCACATATGTCTAATAAAAGACCCTCCCAATAGCTGCGTAAGTACAGGACTCAT
CAATATAAAGTAAAACCGACCCTTACTAGGACTGCTCAGTTAGTACGATAAAGCCACAACCGTGGGATTTGAGCACTCCTGCAGGGGACCAGACAAAGCA
AAAGTGAGGAATAATGGTTCCCGCATTCTTTCTGTTCATTATTTGGCGCACAGGCTTTTGGGTCACTGATTCCCGGATTCAAAACACGCGTTTCGGGACT
TGAAAGCGGCCTCAGCATCATAACATTTAACACACACTTTTAAGAGCTCCCAACCTATAAAAGTTTATTACACAAGAGATGACTTTTGGAATTGAATAAA
AAGTACAACACACCCTTGTTACGCCAGCGCCCGCATATACATACTGTTCCCGAACGAGCAAAGGGAGACCCCGGGTCGTTTGCTAGCTGAGATAGTGAGA
TTTATTCAATTCCAAAAGTCATCTCTTGTGTAATAAACTTTTATAGGTTGGGAGCTCTTAAAAGTGTGTGTTAAATGTTATGATGCTGAGGCCGCTTTCA
AGTCCCGAAACGCGTGTTTTGAATCCGGGAATCAGTGACCCAAAAGCCTGTGCGCCAAATAATGAACAGAAAGAATGCGGGAACCATTATTCCTCACTTT
TGCTTTGTCTGGTCCCCTGCAGGAGTGCTCAAATCCCACGGTTGTGGCTTTATCGTACTAACTGAGCAGTCCTAGTAAGGGTCGGTTTTACTTTATATTG
ATGAGTCCTGTACTTACGCAGCTATTGGGAGGGTCTTTTATTAGACATATGTGGGCGAAGAAATAGGCTGGTCTCGTTCTACCTGTAAAGTATTAACAGT
CAATCAGTTCCCTATGAGGGATGGCAGATAGCGTCACCAACCTTATGTTGTAACTAACAGCCAACTTCCCCAGTAGTGCTAACGGCGGTATCAGTGCGCC
CAGTATCTTTTATTGCCCGGGCCTTCCAGTCACCTAAGGTAATCAACGTGAACGAGTACTTCTGACGGCTCGGGGCGAGCATAACGGCACAATCCCTCGG
ATGGGCGTTACCGGCGTGAAACTACTCTATCGGGTGCTTCATTCACACGGGTGAGTTGTTTCGACACTGTAACCGAACAGTCCAGTAGCTGAACAACCGA
ACGGTCGATAATCGTTATCAGCTGAGAATACCGGAGATTTTCCAGGAGCGGTGTTCACAAGCCTACTCCGTCACTGACTAGTACGATGGCCAATAATTAT
TTTAAGCCGACACTCTACAAGGTAGCAATAAAGACTTAGTATGGTGAACAGTCGCTAGAACGAATGACGCCACGTGCGACGAGTCTGTAGCGCAGCATAA
TCAGAGCGGCCTCTAGCACGACTTATAGAAGAAATGCGATAGATCGTTCAGGCCATGCAGTCAGGAGGGAATGCACTACCAACACTGATGGCGGCTTTAT
CACATACCCATGCAGGTATAGCTACCCCTAGGGCCTTATATAATGTTTAAATTTATCCAAACTACAGTGGTCTTATTGGCCTACCGTAGCTAGAGCATCA
AGGGCCCGTTGATGAATACGCATTATCCTTCTCTATAAGAACACAATCTCGTATCTGGCACGCCCGAGCTTGGAAATATAAGCAGCCACCTCGCGCATAT
