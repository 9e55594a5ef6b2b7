>g
AAATGATCGCAGGGGAGAAATTTTGGGCCTTCAAACCACGAAATATAGGGACCCATGGGCTTTTAGGAGA
GGAGGGGGCAACCCAAGCTATGCTTGGAAAGACTTGTCTTCGGACTCATGTCTGTTCGGGTAGGGAGGTA
TGAGAATATAAGAGGTTTATTGTAGTATTTCAGCCTGATCTGTAAGCTCGATCAATTAAGATAATTTCCC
GCAGACGCGATCAAACAATGACTCCCGCAAATCGACTAGTCTCGGAGATCCGTGTCCCTAACAGACTGGA
GGTATTAGTGTGATCAACAGCCATAACACCGTTACGTATGACGTTGCCTTGATCATGCATCTGAGAGTCC
AGGAATGTCCCAGACATATAGCCAGAGTGATCCAACTCGCTGGTTAGCTGGTATGAACTAGTAACGTGTC
CACTGACACCATACCACGGGGCCGGTTCGGTAGCTCACGCGGAAACCCTGTCACATGCGCATCAACCACA
AACCGTGATTAATGGTCACGGAAGACAATTTTTCACAACGATAATCCGGAACCTGAGGCTTCCAACTCAT
TTTTCGCGTGTAGCAGTCTCCTTTAGGTACCCATATACCGATTCGCTGCTGGTAGACCCGCGGTGTACTC
CCGTTAACGCCAGTCTTACTGGGTACTAGCGACAGTGGATCACGTTATACTGGAGAACGCTTAAGTGTTC
TTCATGCTGGAGCACTCGTATTAGTATCGCGCCCGGGTGCGAATGCATCAGGGAGGGAGTATACGGAGGT
AGGGCCAGCTGCCTGCCATCAATACTATATCTTCTGGCCGCGGTACCACCGTTCACAGTCCTCCTGCGTC
ATACCGGATCGTCTTTGTATTTTGCACTAATGATGCGAACATTACTAACGCTATGGCAATCCTAAATGGG
CGTTCGGGGGCCCCGTACAGGATGTTTAGGACATGCAGGAGATACAGGGATGTACACGAGGTGCTGTCTA
TCTTTTGTCTGGATCAGTCCTTACTGGTTGACGTATCGCCGGTCAGCACCTAAATCAGGGGCCTATTGTG
GCCGCAATTCAATCCTGTGGGAACCCCAGTGCATGCAATGATTTAAGTTTATCAGCGACCACCGCTTCGT
CAATGATTCTGTTTATACCCTCGTTGTCCACCGTTGCATAAATGGCGATGAACGAGTTGCTGAAGAGCCA
CAACAACAGACACCGCGCATTCCATACGTGGTCAAGGACAATAAGAATATAGAAGGCTGTGGCCCCATCA
GAGATATAACGAGAGAACTCACTTATCTCTAATCTACAGGTAGCTGGGCAACCTAAGAGTATCTTATTCG
GATAAACCCGTAATGAGCTCACCCATGGGCTTTTAGGAGAGGAGGGGGCAACCCAAGCTATGCTTGGAAA
GACTTGTCTTCGGACTCATGTCTGTTCGGGTAGGGAGGTATGAGAATATAAGAGGTTTATTGTAGTATTT
CAGCCTGATCTGTAAGCTCGATCAATTAAGATAATTTCCCGCAGACGCGATCAAACAATGACTCCCGCAA
ATCGACTAGTCTCGGAGATCCGTGTCCCTAACAGACTGGAGGTATTAGTGTGATCAACAGCCATAACACC
GTTACGTATGACGTTGCCTTGATCATGCATCTGAGAGTCCAGGAATGTCCCAGACATATAGCCAGAGTGA
TCCAACTCGCGCGGAGGCCCACGACAATACAGGACGAACCGAACTTCAAGGTAATTGTCAGAATTTTCCT
AAGCCTTCTCACTTATGGAGAGATAGCCGATAGTCTGCTAAAAGTCACCGGCATTATGTAGCCATTAAAG
TATAGGAGGTTTGTCCTGACATGCGGTAATGTCGCCCTTTCATGAAAAACTGTATAACATGATCGTTGAG
AAGCGCCGGCAGATGAGCTGGGACGATTTGGGTGCCTGCCACAAGCCCGGACGAAATTTAAGGTGTACCG
GGTCATGCGGAATGCATTACGCCATAGGGTCATTGCCACAGCATTGCCACTTATGGCTGTTGCACCTTCT
TTAAGCAGGGCCGTTCCGAACTAACATCTACGTTTGATTAAATGCCGGTTAATATTTGCTCCAGACTCTA
AGTAACGCGTCCTGCATTGACCCTGCAGGGTACCACGGGTTTGCGCCACGAGTGGCCTACATATTTCGAC
TCACGTGGGCTCTGGGGACATTTAGCGATATTAAGCTTCCAGTAAAAGTGTTTAAGTGGTATTCTCTACC
TCCCTACCCGAACGCTCGCCCCTTGAGGACGTACCCAGCTTAGAAGGGACGATCACATGAAAGGTGTCGA
CTCCGGGCCCCGGGCAGGGACACGAACACAGAAGTGCTTGGGTTCCGGGAGACTTATTCCACTGTGGACA
AACCGTGAATCAGACGCCAC
