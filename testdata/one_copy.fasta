>made_up
ATTGCTTAGAAGTTTATTGCAAGTATTCTACGTGATGTACAACCGTCTGCATGAGCCTAAGTATTAGGTG
CGACCAACCGTAGCAATTTAAACCACGTAAACAGTGGGAATGTCTTCAGACGCAATTCATGCATAGCCAG
AGTCTTACATCTGTTGCTTTTTGTGAAAAGCTATACATGCAACTCGTACCACGAGAGATCTTGACTGTCT
TGGAAATTTTAAAAGTTAGGGCATTTGAAAAAGGATATGGAGTAATAACAAAATGGATTTACACGGCTGT
CGAGGAGACGCAACGCACCAGCCATAAATTTATAAAGGGTTTATTTATGGATTTCTAGAAAGTCGGTTTC
ATATTAACTTTAGTCGATCCGCTCCTGTTTCGTAGGCAATTTTTTAGTTATCCTGAGAATTATACCACGT
AAAAATTACGCTTACGGGTACTAAGAGAACTGGGCTGGAAGTTATAGAATCGTGCCGAATCTGCTCATTT
TCCGTATTAAAGATATCTCAGATTACGTAGGGGCCCTGACTGACCTATTACGGTATATAATTGTCAGTAC
AATAAATGTGTGAACACATTGCCACAGTCTTTCATCAGTATTAATTGCGGGACCTTTGCAAACCCTGGAA
CAGTGATTTTTTCTTATTCGCTGTCTTCGTTCACGATATCTTGGGGCAGTGATTTATAGAATAGTAATCT
ACAGATATAATAAGCATAACGTACACTTTTTTCAGCACTAGCGATAGCAGAAAAAGGTTTACAGGTTACG
AACATAAAAAGCCGATTTCGGACGAATCGTGATCAGACTGACCCAGAACTATAGCCTCAAATGTGAGTTC
CCTAGCTTTTAACACGTGTACTACAATTGAAAGGCGAGTTAGTATCTCTTGACAGTAGCCTTTCTCTGTT
AGCGTGACTTGTATTGTTATTATGATAGCAGCATAACTGTCGCAGAATATTCGTTAACCAAGTCGCCTCG
CGTATCGTGCTAGCGTTGCACAATATCCCACACATTCGTCAAAGCCTATGCTCTTGGTTTTTTTAGGCCA
TCCTATAACCTTTCGATCAGACTAAAACACAAGCCTAATCTAGTCTGCTCCGCTGGGTTTCCGAATATGT
ACTAACAAGATGATACGAGAATTGGTACAAAAAACGTTTGTAATGACACCCTTGCATTATGGAGAAGGGT
TCATTTGAAAGGATTTCAATTATGCCTCGATATACGCGTATGTCCCCAACACGCAGTAGGTGCATAATAC
CATCCCTAGAAGCAGTGCTTAATTATTGTGAAAGAGCCTCCCAAGTATGATCGAGGTGTTAACAACGGGT
AGAGCACGCTCCTGATCTGTTGTACTAGTTTAGGCCTAAGTTGATAATTCTAGAAAACGAGAGGCTACCC
TGGCCTTGAGACATTGGACCCAATTTGACTTGGGATCTCGGGCTTCGTTGTAGGCTTCGTGCTCAGGCCT
TCTGCGTTGGCACATCGTATCAGCTCAAACTACCTTTGGAGACTGTCAGGATTAATTAGATGGACCCAAT
TTGTAATAATAACTATCGCATATTCTAACATGTAATACAGCAACTAAGGTGTATAAATGTATCAAAATGA
AATCTAATAGGCTTACCCGTCTCACGATGGAAAGGGATGGGTTGCGTGTCGAGAGTTCTAAGCCGTTCGG
GGCTATAAGCCAAAAGACCTTGAAGCTAGCAATGGTAGCATACCACAGGTTCTAAGGGACCCTTACGTGT
TCTGGGTTCTCTTGATAAACCTACTACATAAAATAAAATTGCATAGTAGCGCTGATACCGTACGCATTGG
ACTCCCCGATTCAATCAATATCGCGAAAAGTATAAACACCATGTATGTATCATCTAAGGGGCTGAGCGAA
AGACCTAGTAACATTTATACACCTTAGTTGCTGTATTACATGTTAGAATATGCGATAGTTATTATTACAA
ATTGGGTCCATCTAATTAATCCTGACAGTCTCCAAAGGTAGTTTGAGCTGATACGATGTGCCAACGCAGA
AGGCCTGAGCACGAAGCCTACAACGAAGCCCGAGATCCCAAGTCAAATTGGGTCCAATGTCTCAAGGCCA
GGGTAGCCTCTCGTTTTCTAGAATTATCAACTTAGGCCTAAACTAGTACAACAGATCAGGAGCGTGCTCT
ACCCGTTGTTAACACCTCGATCATACTTGGGAGGCTCTTTCACAATAATTAAGCACTGCTTCTAGGGATG
GTATTATGCACCTACTGCGTGTTGGGGACATACGCGTATATCGAGGCATAATTGAAATCCTTTCAAATGA
ACCCTTCTCCATAATGCAAGGGTGTCATTACAAACGTTTTTTGTACCAATTCTCGTATCATCTTGTTAGT
ACATATTCGGAAACCCAGCGGAGCAGACTAGATTAGGCTTGTGTTTTAGTCTGATCGAAAGGTTATAGGA
TGGCCTAAAAAAACCAAGAGCATAGGCTTTGACGAATGTGTGGGATATTGTGCAACGCTAGCACGATACG
CGAGGCGACTTGGTTAACGAATATTCTGCGACAGTTATGCTGCTATCATAATAACAATACAAGTCACGCT
AACAGAGAAAGGCTACTGTCAAGAGATACTAACTCGCCTTTCAATTGTAGTACACGTGTTAAAAGCTAGG
GAACTCACATTTGAGGCTATAGTTCTGGGTCAGTCTGATCACGATTCGTCCGAAATCGGCTTTTTATGTA
CGTAACCTGTAAACCTTTTTCTGCTATCGCTAGTGCTGAAAAAAGTGTACGTTATGCTTATTATATCTGT
AGATTACTATTCTATAAATCACTGCCCCAAGATATCGTGAACGAAGACAGCGAATAAGAAAAAATCACTG
TTCCAGGGTTTGCAAAGGTCCCGCAATTAA
