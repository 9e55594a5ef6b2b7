>g
CACCGTGATTTGCGAATGCCTGGTGTATCTTCGGGATTGCTTATTCGGGCTGGAGTTATCGAACAAATGT
TAAAGCATTACGCAAAGTGAGCGACCAGCAGCTGACATCAGGTGAGTTGCCTACCTCTCACATAACGCTA
GGTGGTTGTTTGAAGATTTAATGCAGGGGGCAACAGCAGGCATGCTCTTTTCGCCAGGCTGCGGTGATTC
AGCCCTACAGNCCGGGCCTCCTGCCGTGAGTACCTGAAGCTGGTAATTGCTGGTGCGAGACCATACTGCG
CCCAACTAATAGATCGTTTACAGTGGACGTGCTCGCGTAAGGACGCTTGATCATGTCCTCACAAGCGAGT
AGCCGTCTGTTTAATCGACAATTTCGCATACCGCACCTGGCGTAGCTTCGGTGTCAATTGCGTAGAAATG
ACATGCATCGCAGGACGATATAGGGATGGACGCTGTTCACTTCGAGTAGCGTCAAGCCGCGCGGACATCT
TTCTTAGTCCAAGGTAATTGCGATGGACAATCTGTGTACGGATGAGCAATACTAAACACAGTCATTAATT
AGGCGCAATCATAGATCCTTCAAATCCACCTACACTGGATAACGCCGATGGACAGCCGCTTCAGACTCCT
GCCATGCCGCACATCTACGCTACATAGCGCTCCCTGCTAGTGAAGGCAAAGCGGGTAATCGCGTCGATAA
TGGAGTTATCGAACAAATGTTAAAGCATTACGCAAAGTGAGCGACCAGCAGCTGACATCAGGTGAGTTGC
CTACCTCTCACATAACGCTAGGTGGTTGTTTGAAGATTTAATGCAGGGGGCAACAGCAGGCATGCTCTTT
TCGCCAGGCTGCGGTGATTCAGCCCTACAGNCCGGGCCTCCTGCCGTGAGTACCTGAAGCTGGTAATTGC
TGGTGCGAGACCATACTGCGCCCAACTAATAGATCGTTTACAGTGGACGTGCTCGCGTAAGGACGCTTGA
TCATGTCCTCACAAGCGAGTAGCCGTCTGTTTAATCGACAATTTCGCATACCGCACCTGGAAACTCAATC
TTCCAGGCTAGTCACCGAATCGAGATTGTTAGACTCAGCAACAACGTAGGGGAGTGCGGAACCCACATGA
CATGACTGGATGGGCGCACATGCACCTGCGGTAGTGACAGGCGATAAAGGTCAGTAAAAAACGTTGTTAA
CGGACCCCAGATTGGACTGCAAATGAGCCGGTTTCACTTTCCACAAGGTAATGATTAAGTCCGTGTCCAG
TCGCTCAAAGGAGATTAAGAGGCCCGGATGGTGCCATCGG
