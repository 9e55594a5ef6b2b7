>g
CCGTATGTATATCCTCCGTATTGACCCTCCGCGGACACGTCAATACGTTTGACCAGTCAAAAGGGCCTCC
AAATGTATTTCCTCTGATCTGAATACAGTGTAAAGTTGTCATATTTAGCAATTATTGGAGGAGTCAATAT
TTCTAATTAGCAGATACCCAGCCGACAAATAGGGTAGTGGCCATCTGAACTTCCGCCATCTTCAACTTTG
TGCTCGGCGGTTGCATGCATGTGGCCCCAGCTGTAGAAGTGCCACTCCTAGTCGTAAATGATATAGAAGT
TGACCTGTAGTTGTTAGCTTCTAGAACGTCAGCGCATGTGTCCGCGACGATATCTCTCAGCCCCACTTCC
CAATATGTGTTGTATCACGCTACATGTTCGGTGTACCGTGCTAAAACTGGTGCTATGATGTCAGGTTTAC
CGGTGCAATTAGGCTTAAATACGCAGCCACAAACATACAGATATAACGCGAAGAAGTACTCTAACATAGT
ATTTCAACTCAAAGTCTCAGCCTGATGATGCGCAACCATATTCCTACATATAGAGATAGACGGGGTGGGA
TATGTCCGCAAACGCGGTTGATTCATACGCCGTCATATGTGTACCGAACATATAAAGAGTACCTTTGAAA
GTGATTATGTAACTTCACTCTGATCAGTTGAGGTTGCCGTGAGACTGGGAACTTTGCCTTACGATTTTCC
CTCCGAAAGGGGCGTGGCGGGGCGAAGCTGGAAGCATCCAGATTTCTGCAGTGGGTCAGCGCATGCTATC
AGCCAAAATCTATTGAAATAAGCATAGAAAGGTTGACAGAAGTCCTCCAGATCGCTTCCAGTCTAAACGA
CTCCGTCTAATACTTGCGCGCAGATAAGCGTTGCGGGGGAATTCGACATGCATCCCTGCTCAGAACAGTT
TCGGCATACACTAGCGCTCCTGAGCCGGGCGGAACATCCCACAATTAGCACAGTGCTATAATTAGCGTGG
TAATTTCTGGTTTTAGGAAACCAAACTCCGTGGAGTGCTCTTCATCTAGTGAGGAAGCGCGGTCACGAGC
TAGTTGACGAAGGGTGCCTTAAATGTGAGCTCCCACCCTTACTATGTACTCGCAGCAGACCTTATGCCGA
GGCAGCCGGTTCGGGAGACCGGAAGCCAGCCCTTCCGACTACGGTGGGCTTATACAGAAACTGAATGCTC
CCCACTGTGGTAGACTTGAATACAGCCCGTCCCCCCACGTCGAGGCTGGCTACTGATGGCATTTTGATGT
TGCTTCCAGGAGCCCTACGTGCTCTTTCAGGATTAAACCTCAGCTCTGTTCGGCTGAAAATGAAGCTCGG
TGGCCCAACACTGGTCATGGTCACACACGCGGTAGACTCGCGAAGATGTGGTCTACGGGGTAATTATATG
AAGCCCTGCCACGCCAACAGTGGAGTCAGCAGCTGAAAAACGAATACCTTTCTCCTTGATATACGTCCAT
TTCAGTAGATAAATGAGGTTGCGCTATAAACAGCAACGGGGGTTCCACTTAAGGAGATGGAACGCGTCAT
AGCTCCGCGCCGATCTTCAGCTATCCGGATTGTGACCTAAGCATCATTGGAAGAGAGGGTCACCTAATAC
GAGCTGACAACGTCTGCCCAGCTAGGTCGATCAGACTCGCTTGCCGGAAGCTGCTATGTAGGCAGACGGT
CAGGGTGCTCGTGCCGGTGATAGGAATGTATCTCTATAATCAAAATCCAAAGGAACGCCACAGTATTTGT
GCCTGCCATGAAAGTTGGGATGATCATTAAACCCAGGACACGTTGACTAGACACCCCTTCAACGATTACT
CGAACGCGCTGCACTGCAGCATCCACCAACGGGGATTCCCATCCTTGCATGCGTGCTTAGTGCTGTGCCT
TTTATGAGTCATAGCGACATGTTAATACGCATTGGAAATTTAAGGTATACAGGTCGGCTCATGGTACATC
GGGACGCGGGACATCGGAGCCGGAGACTTTAAGCCGCGGACAATTGTGTCCCTGCCCAAAAAAGTAAAAA
ATATTAACCCTTTACCCGTTGGAAAGGTTTCAGGCAAGAGACAAAATAAAATGTCAATAACGATATATCA
CGCCTCTTAATGGGTCACTCGCACCGCGCGTAGTTTCGATTTGACTAGAAGACTCTTTTAGCGTTGTTGA
TTTGTTTCGTGATCGGCATGCCAACACTACGTGTGAGTTGATGCTTACCCCACAACCATAGCTAAAAAAC
CAGTTGATCACGCACTGCGATCCGCGAGTTGTACAATTGAAGATGCGCAAACCGACCGCAATCTCAAATT
GCGTCAGGCTGGAGCCTAACATTGAAAGACAGGTGCAATGAGGAGTTATCAACTTATCCGTTATTCCCCT
TCGTTCAACGATGTATTATCTCAAACGGGGGAGGGCCCCCTGATCTAATAGCGAACACCCGGGACTTAAC
CTCTTCTTCCTCGGAGCCCCTTGGAGGTGCGGAAGAAAGGGAGGGGCGACTTAAGACCGCTATGTAAAAT
GTGTGTCCAATTATAGCCACACCTACACACATCGTTACGCACGCGTGTACAAACGCCTCCAGATCAATGG
AAGTACTCTTTCTTGTAAATAGCTTAGCCGGAATTTGAGTGACACATGGCACAAGTGTAGCCATAGCTAG
CAGGTCTGTAGATACTCGTGTGAGGGCACCTATATATAACGTCCCGTGTCCGGGGCAAAGACTCCACTAA
CACTGTGTAACAGAAATGGGTTTCTGCCTTCTCGGGTAAGATTTCGTCAACCCCCTAAAATCGTGACACA
CTGCCAATCAGTTCCATCTATCTTGCGAACGGGCGTACTGGAACGGTCCGAACTAGCTAAAGGACGAGCC
ACTTTTCCGACGACGACTTGACTAACGTTCCGATCAGTTAGGCGAATTTCCATGACGTTGGGCGTCTTAC
TTTCTACCGTCGGCAGCTCAGTAAGTCGAATCTACTCAAATATGCCCGGACAATCCGTCAGCTGGCATCA
CCGTTCTTGTCTCTCGGCGGTGAACCTAGAGTGACTACCATGAATTCGGGGATCCCGAGAAAGTTGGTGA
TTTGTTACCCGCCGTCAGCCCCGACTCCCGGCCTTTTGTGGCCCTCCATACTTCGCCTACAAGGATCATA
TCTCGTTGAACAGCCATAGCGCGTGCACCAGCAACCATCTTGGGCTGAGGGACGGTGCGTAAAAAACATT
CATGCTGATTTGCTTCTAGCCAGCTTCAGAGGAACAAGAATTAACAATACTGAAATCGTAAGTTGTCTCG
TGACTGGACATCTCCGCCTGACTCGGAGCTTTGACGACGTAGAATTTCAACGAGCTGATAGCGGCACAGC
ACGCGTCAATGACAAGATATCGTGGAATATCTGTCCACTTGGTAAGACGAGGGGTCCAGGCGAATCGATT
GTCCCGATGCCTAGGAATGGACAGCCCAGTTATGGGTGCCGAAACTCTACACGCAGAGAACCGAGCGTCG
GCCAATCAGGCAAACCTCCCGTTTCAAGGACCTGTGATACGTGCGATCTACCACATCGCCATATGACGTC
AGACCCCTTTCACATTCAGGGAACGGAACAAGTCCAGCAAACCGTGGTCACCCGTGGGTGATCTCCAATC
ACAACAATCTAGAGCTATGCGCCAGCGTACCCTGAAGCATCAAAATCTTCCGACTGGAAAGAGTTGAAAT
ACTATGTTAGAGTACTTCTTCGCGTTATATCTGTATGTTTGTGGCTGCGTATTTAAGCCTAATTGCACCG
GTAAACCTGACATCATAGCACCAGTTTTAGCACGGTACACCGAACATGTAGCGTGATACAACACATATTG
GGAAGTGGGGCTGAGAGATATCGTCGCGGACACATGCGCTGACGTTCTAGAAGCTAACAACTACAGGTCA
ACTTCTATATCATTTACGACTAGGAGTGGCACTTCTACAGCTGGGGCCACATGCATGCAACCGCCGAGCA
CAAAGTTGAAGATGGCGGAAGTTCAGATGGCCACTACCCTATTTGTCGGCTGGGTATCTGCTAATTAGAA
ATATTGACTCCTCCAATAATTGCTAAATATGACAACTTTACACTGTATTCAGATCAGAGGAAATACATTT
GGAGGCCCTTTTGACTGGTCAAACGTATTGACGTGTCCGCGGAGGGTCAATACGGAGGATATACATACGG
CCGGGACAGCGACACCGACCGAAGGCATAACATCGGTGGAAGACGTATGTACGGACCTGGCGACCGTAAT
GCACATCGAGTCAAATCGTGACGTATAGAAGGAAAGTCTGGTATCATCTTAATCAGAGGGCGGCTTAGGG
ATTGAGCACGGTGGGTCTTTAGATTCTTGCACACGTGTCTTTCAAAGGCTTGGTTATTGGAAATTGGGGT
TGCCCCCTGCATCAACGATACTCACCTATTGACCAAAAAGTCGCCTCCGTAATTTACTGTGCGCTGGAGG
CTGACTTACAAGTCGAGCCTTAGTTATCCCAGATTCCCAATCAGCGTTAGGCCATCTCGCGATCGCCCAC
TGGGCGAGCCACAGGTGATCTCCAATCGTGTCCTCTATCGTACATTGGCAAGGCATTGACCGCTTTAAAG
ACTTATGTTATCAAACTTTCCTTTGCCGGGCGCTGGCGTTGGACGGAAACGTGTAGGCACTGTGCGTATA
ACGTAGAATTAAAGATCCGGTGCGGCCGCGCCGTGGCCTATGCCCTACAGAACCCGATGACGTGCAGCTG
TACTGCTTAAAAACAATGTAGACTGTCTTCGGAGAACGACCCCAGACTCCGATCTGTTGATAGATTAAGT
TTACTTCGAATAATTACGAAGACATCTAAACGTAAGTCTCAGCACTTCCAGAAGTTGTGGATGAGTGTAC
AGTTCTTTGGTTCACACGACTGGTGCTTCGCGAGTACTGCGCTCACGGGAATACAAAAAACGGCACAGCC
AGCAAATTACTATTAGAACCAGTCACAGGCCCTATTGGAACGGTCGACATCGCATTAACGTCTATATGAG
GAGTGTAACACTACCTCACGCCGTCGACGGGAGAAGACGTGATAATTACACTCTATCTTGTTACCCTAAG
TCGTTCACATAGAGGTAGCATGCGCCCATCACGACGACACCTTCCACCAGATAGCCGCGCGCGAAGGTAA
GACCGCGCACGTACTTCACAGAGCGAGAATTTGGCTCTCCAAGCCACGGTTCCTTCTAACGCTCAACCTA
ACGACGTTGACCTGACGTGTGATCTCCTTACTAAAGCATAACGAAATATCCCCTACGCCCCTGGGCTAAA
GATCCCCTTCCAGCCGCACGAGCTAAAATTACGTAGCGAGCCATATCACTAAGCTCTGGAAATGAATTGC
GCTATGTACGATCTTAAGCGCTCGTACGATGCGCGGTAGTAACGCTTCCTCTCGACATCGATATTACCCA
ATCACATTTCAGATTGGGCTTTCGTTTCTCTCCATTGATTGTCCACTGAGGCCACAGGGTCTGGAAAACG
TGTTCTGGAACGCGCTAGGGGTGGTCACAGGTCTGTCACATTCCTAGTTGGCTCCACGTTAATACTACCC
TTTAGATTACCCGAGAACCCGATGTCAATTAGTATCGCAGGCAAGGACGGCAGAGAATAGGACTAATAAG
CCCAGTCGCACAAATCCATGGTCATGGAGATAGGTAGAAATACTTGCGGCCGCCAAGAAAGAGTCCCTGG
GACAAGATGTGGGAGGGACAGCGGGATGAATTCCGTAGTTTGTACAAGCTTCTACCCATGAAGAATGACG
CCACACCCCGACGGGATGATGAGCTGCGGCAACCACCTGGCTGGGGGTTAGTGGACTGCCCATTTACAAC
CTCCTGTCGGGAGCTGATTATACACGAGTTACACTGAGCTATGCTGCCTCGCACACTATGGAACTCCTGT
CGACGATGAAGAGGTATTGCTTCGACGCCTCTCGATAATCGCATAAACGAAACGGTACTCGTCGTAGACC
TCCTCGAACTAAATCTGTGAGGCGCGCATAGCAGCCAGCGGGTACCAACGCCCCCGTGCCATCTTTTTCC
TTAACCACAGGAAGGCCGCGAGGGACACGCCCACCTCGTAGACTATTATAGGCTTCGAAGGATCGAAACG
GCAGCTCTAGGTAGTGATCGAATTTGATGAGAACAGTTGAGTTCGTGGGATAAGGAAGATCTATTGGAAG
CGTCGCAAGGATGCTATAGTTTTTTGTACCTTCGGTCTATAAGCGCTCAGCGACTCACCGTGGGTCGTTC
CGAACGCGTCCAGAGTGATCAATCCGAAATCTCAGTTGACGGCCGACCTTTCCAGCTTCATTCGAACTGT
TTAGGCGCGTCTACCTAGAGAAAGGCAAAGCCGCAACGCCAAACTAAGGTTCTGGGTGGAACAGATACGT
TTGCAGCAAGTTCCTCACGGTCCGGAGAGTAAGCTCGCCCCCGCAACTATCAGTTGATTGAAACTTACAA
GTGGAAATTTTTGGGGTTCTCTTTAAAGATTTGGACCATTTAACAGCTTAACCATCGGGCAGTGCTATGT
GTACCTGGTTCTTTACGGTGGCAGTGACTTTACGCTCCGCTTGCCGTTACCGCAACCAAAAACAAGGTAC
GGCGTGCCACCTCTTGGTTCTGGTCCATCACGTGAAAGCCTTCCATTTCTGAACGCGGCGTCGCTCCTCT
GACCACGTATCCGCGGCTTATTAGTCGCTCCTGAGAGCTAACGAAGCCTTAACGCGAACTGAACGTTGCG
CTTTAACTAAATCACGTAATCCCTCCCATCAATATCGTGACAATTGGCGCCTAGCGTCCTAATGTCAACG
CTCGATGGTTGTCTGTGCCCAAGGTGAATTTAGCGGTATACATAACGGTTCCACGCCCACCCATGCAAGA
GGTTCGAGGTGACATGTCCAACTCCGAAAGTACCGCTAACGATCGCAGTAGAAAGTAACTACGCACATCC
CCTCACGGTCGCCCGAACGGACGGTTTCTCACGTTAACAATAGTCAAGAATAATATCTCAAGGGTCTTCC
GTCGGCGCAGACGGAACCGTTTACTTGAAACAACACCACCGCAGAAGACTTGCCAGGAGTGTCAGGTTCG
ATTGATAGGTCAGCCCGTGCACTCTTCTAATAGTTAGCCAGTTGAATGACCCCTGTCACGAGAGTACGTT
GAGATTAATCTGTTTTTTGTACGATAAATCAGTTAGGGACACGGCGCCCTCGCAAACCAGTAGGCGTCAG
AAGCGTCTCTATTTCCCTCTAAGTGCGTTGAGTTCAGAAATCGGAGTGCACGATTTCTATATTGGTGGGC
GAGAGTAGATTTCTAGCCCCTCATATATCCACGGTGGGAGCCGTGCCGAAAAGGATGGCGAGACAGCGAC
TATGACATCGCGATTTATGCGCACACGGTAACGACCAAACGCCACACGTGGGAAAAGGGTGTCGGCGTCT
GGGGGCGGGGCCCCATCCACCCCAGTGCAACCATAACCCGGAGTGCTCGGATCGGAACTCCGACGCAGAT
CATGGCTCAGCTTTACACTCGCGGGCGCCCCGCTTACGATAAAGAATAGACTAAGTAAGGCTCGGTTTGG
CACCACGCGCAGGGAAACTCGCTGTGCCGGCGGGTTTGGTTATTGGTAAGTCTGTACTGAGGGGCCGAAA
AATTCTACGTTATACGCACAGTGCCTACACGTTTCCGTCCAACGCCAGCGCCCGGCAAAGGAAAGTTTGA
TAACATAAGTCTTTAAAGCGGTCAATGCCTTGCCAATGTACGATAGAGGACACGATTGGAGATCACCTGT
GGCTCGCCCAGTGGGCGATCGCGAGATGGCCTAACGCTGATTGGGAATCTGGGATAACTAAGGCTCGACT
TGTAAGTCAGCCTCCAGCGCACAGTAAATTACGGAGGCGACTTTTTGGTCAATAGGTGAGTATCGTTGAT
GCAGGGGGCAACCCCAATTTCCAATAACCAAGCCTTTGAAAGACACGTGTGCAAGAATCTAAAGACCCAC
CGTGCTCAATCCCTAAGCCGCCCTCTGATTAAGATGATACCAGACTTTCCTTCTATACGTCACGATTTGA
CTCGATGTGCATTACGGTCGCCAGGTCCGTACATACGTCTTCCACCGATGTTATGCCTTCGGTCGGTGTC
GCTGTCCCGG
