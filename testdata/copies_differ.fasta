>g
AAATCAAAGGCGAGTCTGGACAGCATAGCGAGTCGGCACGCTCACGGCTTGCCGGAACACATCAGATGCG
GTGGTAAGCCGGATCATGTCAATTGACACTTCGGTGCATTAGGCTATCCTCAGGCTAAGTACTGCAGGTG
ACGACATCCGATCGGGAACACTTAGGCCTGCGGTCCTCAAGCTGGCACACCCGGAGCGCTTAGGCGTATA
ACTGTTCGTACGCGGTGTTTCCAGTCACCTAGATTTGGCATAATCCCTGTTGGCCCAGCATATTTGATTC
GCCGACAGTAAGTTTTATGAGGCCCATGCGCGGTCCAAGTTAGAGCAGTACAAGTAGTCCGTACAAAGTC
CGTGGGGAGAGGGGGTCTCTACCCACGCACGTTATGATTTATACGTCGGGTATAACGCGGCGTGGTAGCT
GGTCCTAGCACCTGCGATCTACCAGCGCGTGACGTGCTGGGTCCCCGAGGAGACCGTCACTGTAGTGATA
ACTTCTTCCCTTTTCGTCCACTACAGGCTAACGAGCAGGGAGGAATCAGTCACCAGCTTAGTGGATACTC
GTGGTGTTACCAGGAAGCTAATAATCTATCGATCGTTATGATACATAAGGTGCTGCTTACCCCATTCCGT
GCGCAGCAGGTCGAGGGCTAAAAGTTTTTGAGTTACATTCTGGTTCTCAAGACGGAAAGAACGCCCAACC
GGCGTTGCGGTTATCGCAGCAGCCTTCATGTACCGTGCGCCCTATGAGGACTCGATATTGTCTGCGGTTA
TGCGGTCGTTATGCTAATCGGCCTTCGGACATCGCGGTCTTAAAGTATGCCGGTTGGAGAGAATATGTCT
CCATCTGTTCATGTCTAATGCGCAGCTACCGAGGCATTGGGAAATGGCGTAGTCATGCGCACTAAACCCA
ATATCTCTCACTGTTTCTGTCTCAATTTAAGCCGGTCCCAGTCTCTAGCTCTAAGTACACGATTGACTAT
TCATATGTTAACCTCCTATAAGAACCACCCAGCCCCTATGCCTTTATGGCGATCGCCACAGATCGTAAAT
ATAAGCAGCATCGATAGCGGTTGGACGGCCGAATGCTAGGGCAAAAAACTGTATGTCACAGGTGATGTAC
CGATTTGGCGACCTGAGCATTCGGCGAAAACCCAATGCTGCACATCACCTCCCCTGTAGCAAAGAGTCGG
CTCTGATGAGTCCAAGCCGATGCCTAAAGCACTACCGCTGCTCCACGTCCAATGTTTGTGTATCTAACAT
ACGGGGCCCACCTCTTGCCAGTCACTGCTAGGTGGTTCAATTCGGGGACTGCGGGCGACGGCGGAGCGCA
ACCAGGCTAACTCCGGTCACGAACTGATCGGTGTGATGACCACTCTGTGATCGTGACAAACTCTTGACGT
ATTCCGGCGACACAAAGGGATCTATTCATCTTCTGATCTGAGGCGCTTCCCTACAAACTCAGATCTAACC
TGTATAGCCTGTGGTATGGCGAGTAGTGTCATGTCGCGTAACGCACATACTTGCTATACCTCGGCGTTTA
ATGATCGGTCAGGATATGCATGCTGTACCTCCGATGTCGGAACGTACTGTCCGCGGCCATCTTAGCAGGG
AGGAACTGCATCTTGTACTGATCGTTAGTGCTCGGCATAGAGTTCTAGGTTCAGTGTTGGCGAAATCAAT
GGATGTAGGCTACAGATAGGCTCGGAAGCGCTATCAAGCAGCCATTCCTTTATCCCGTGGAGGAACAAAG
GCTTAAGAGACCCCGCATAACGGAACACGCCGAGCAATCGCTGGCGATGGGATTTCCCATTTCCAGCTCC
AACCAGCGGCACGACTGATAAATGCTATATCGATAGACGTTAACGAAACTCTAAGATCTCCATGCGCGTG
CGCCAAAGCGGTGATCCTGACTTGGGGATGACGAAACGCTGGTTGCCATTAATCACCAAGCGCTACATAG
AGTTGGTGCACCGGACCATTACGTCTGAGGTCGCATAATAGCTGGCAGAACCCTTCAGGAAACGCACAAG
AGAGGTAGCCCAAGGCCGTCGGCTTTCGCTGGGGGGATTGCTCTCTGCTAGAATGTATGACACACTTCCC
CCTATACCCTCCAGTTTCGTGGCCCACCCACGGTGGAGTGGAAGTATTCAGGAATTCTCAGTAGATTACT
CCAATCTACTATATTCGAGTATAGCATGACACTCGGTCTAAAATTAATAGACCAGGGATTATCTAGGGGC
GAGTTGCGCTACCGACGAGCTCGGCATTGCTCCAGAAGCTACCCGGACATTTTTCCTGTTCCTGCGCATA
TGAACACACATTCCGAGCAGGAGGCCGGTCGTGTAGTGCGAGTTGGGATTTCTTCAGCGCGCGACGTTGG
CCGACTTATCCGGGGAATATCCCAAACTAAGGACATGGTATTACAATAGGCCGTCACCTGACTCCCCCAC
CGCGGCCATTTTCAATTTATGTACGGTCTACTACGCTATGCACGTACACGACAAAAGTAACCACCCACCC
CCCATCAGTAGCGGGCATAACGTAATCATAGGGATGGCTACCGGGACTAAATCCCAAATATCTCTCTTCT
GTCTAGACCTGTTTGCCTTGAACTTAGAATGGCGGCTCTCGGACGAAGCCGGCCTTTCACACACGGACCG
TCGAAACATTCTTGACGGCCTGACTACTGATTCCGGGTGGAATCTGTGGAGCTTGGTCCCTGACGCCGAT
ATACACATAGTTTTCGCTTGAGTTTGTGGTGAGTAGTGGGCTGAAGAACTTCCTTATTGTTTGCCCATTA
CGCGTTTAGTACGCCACATGTTTTTGCATCTAACGACTGGACCGATGTTGAACGGCGGGGGGCCCAGAGC
AAGAAAGTCATATGGGGCTGCGAACAGGATCCTACCGCGTAGTAAGGCGGTCGAACCTGTACCTCTGTAC
TGCACCTGCGGGTAATCCCAGGCTCTAAAATTCCCGCTTAAGGTTAAGCGCCGTGGTACCCACGCCCATA
ATATGCCCCTATGGACGACCCTCTTCCCCGTTGCATTAGCCCCTAAGTACTTGTCGGGTAGATTATATTG
TTTGCCTAGGATGCAAAAGAATGGCTCTTATGTAGGCTCGGGACTACCGCGTAGACGCTCCACAGGGCTG
CATTGCAGTGACCTCTTTCGGCGCGAGTCGCAATTTTACTAGCTTTTAAAGCACTCGCGTCTACTTGTCG
TTGCCAAGCGTCCCGCAAACCTGTATGCGCGCAGAAAAAGTAGTCGTCGGTAGACTCTTCCGGCGGGTTA
GTCCCAGGGGTTGCAATGCCATCTGGCACACACACCCCCTACCACAAGAAAAATACCAGATGTCAGTCAC
GGCGTTTTGGAAAGAATGTAGATTAACAGTTGGGTCCTATGACTGCTATTGACGACGCCTAGACCTCGTA
AATCCACCTATCAGCACAGTCTATCAGAACTTCATCGTAAGGCATGTTTTGATAGTCATTAAAAAGTTAG
TAGACGAAACAATAGGGGCGAGCTTGGTCTCATTTCTACAATGTGGCATACGAATTAATAGACTCACCCA
GTCGTTGACTAGCACATACTGGCCGAAAGACGCAACAATTTAATAATGAAGGCATGAATTTGTAAAGGAA
CAGGAAATCTTAGGCCACCCCCAATTCAACCCTAAACAGGCGCCGCGGGGGCAGAATTTTATACGACAAT
AGGATTAGTTTTTCCCTGACAAGAAACGCGACTTGCTGAATACGCCTTGATGCTTCCGTGGGTAACGGTT
ATTCGTTTACAGTGAGAAACTATTATAAATGGCTGTATAACCTCTTTTAGCCGTTGCTAAATTCCCTATC
ATCCGGATCGATACATCGCCGCGCCTACTCCTCGGCATAGGAGAAGCTCCCGATTGCATATCTAGGACCG
GGACCGAAGAACCACCTAATTTCCGGAGTGGCGCTTAGTGTACAAACTTGCCACCGGGAGTCTTGGAAGA
TAGTGGCAACAGTTTTAAACGTCTATTAGATCTTCTTCGCTGTGGCTGACCAGGAGGGGGTAGGAGTAAA
AAACGATACAGCGAGCGACCGGAGCCCCACAGCAGTGGCGACAATAGGGGACTTGTCAGACCATGCACAC
GATACCGTAGCTTGAAGGCTCGCAGCTCTAATAATCGCGGCAGTAACTAATAGACGGCTCGGAAGGCATC
AAAAAGTGATGGGCCCTGTGATAGCGCGAGAAGGCCTATATTGACTAACGCAGAGAAGACATGGTCTCAG
TGTAGGGCCATGCTCTTCCCACCCGTCTTGCGAATACGCAAAGGAGACACGCGTCCAAGCTTTTTCTACT
GAACTTTACTTTCTGAGACTACGAGCGCGCCTATGCAACGAGGCGTCAACTAGCGAATCGTACATGATTA
AATAGGCAAGTATATCCGACCATCCTGGGGACCGCATGTACATGAACTTGCTACCACGGCCGGGGGCTAA
CCTTCGATGTGACCTCAATAATGTCTGCTTCCCTCTGTAACCACGTACCTTACAACCGCACTAGCTTTCC
TAGACAACAACCTCACGCGTCACTCCCACTCCGCACTCCCGACAGGATTGTCATTGGGCACCGTACTTGC
ACTAAATGGGCCCGGAAGAAAATCTAATCCATTAAGAAGTTCGGTTGCAAACAGCACTCTCAACCTACTT
CGTGGGCGAACGCACGACCTACCCCCCTCCCCCTTTACGCACGGGAGACACCTTGCCCCACCATGAACTA
TATGAACGCATTGACTGAGACAGGGTACTCCGCCAAGATCTATGCGCGGATGTCTAGAGCCTCGAGAGTC
TCCCCGGCGACTACTAGTCAAAAGACGATCCCCTGGCTAGGCCTGAAAATAGAGGGTGTCCGTCGCGCTA
CTCGGTCAACTTCTGACCCCACAATCTTCGCGGTTCTCGCTTACCGCCCTCACATTCTGCAAGACGTATC
CGGAGCCCTCTTGTCCCACGATTGAAGGAGTAGTGTCCCGGATAGGTAAGGGTGGTGTCCCCACATCCCA
GGCACACTGCTTCCGACGCTCGGACATCTAACAGTAGAACCTGGAACCTTCGGGAACAGACCTTATGACC
GGTACAACACGCTTTAAGCGCCAATTACTGAGTAATGCCTATGCACGGGGTAAGATGCCCCATACTCCCC
TTGTCCGCCAACTTGTGACAGTTAGCTCTAACCCATATCATGTAATCTTTACTCTTCGGATAAGATCTGG
ACAGGATTCATTGCCCGACCCACACACATTTGAGGTGCCCAAATTAGGCGTGAGGACGAGGTATGCTCAT
CGAGCCGACAAGGCTGCGAATCACCTAACACGTGTACAGGACAATGACCAGACGCATTGACATATGACAA
CTTCAGGCCGATAGGTCCCCCCAAGATCTAGAATTTAATCGTCTATTTCGTTCCTTATCGTGAGTCGTCG
CGAGATGGAACACATGAACAGAAGGCGACAGAGGTAAGCTTCCTTTCGGCAATCGCAGAAATAGCGGCGT
GTATGACGGAAGGAGTCTCTAGAGACGAGTTCAAGACCAAACCGTGCGACGCTTGCCGATAATACCGTAG
TAATATCTGGCGTCAAGGGCCGTCAATCGCATCAAGCTATATCTTTGCTGATGTGCAGTGCGGGCACCAA
TTCTCCCCAATAGTGTTAAACGCTAACTCTGAGTAAAGCCGTTGTATTTAAAAGCACTTGAGTGAGTGCA
ACCAGGAGTGTTCTAGAAGCCCCTCTCCATCACCTATCCCCGATCCAGCCCTGGCTCGTGCACATGGTCA
GTTCTTATTCATAATTCGAAGAAGTTGACAAGAAACCCCGTAGTGGCGCATTCTGTTGAGACGGTGGGGT
TGTCTGCACGGGAGGAGGAACAAGAACTTTAGCTTACCTTAAAGTGTTGAGAGGGGGCGGCCTCACTACA
ACCCTGGCCTATGATGACCAGTCTGGTATACAGACAGTGTAGTCATGCAACGAATGGCCCGCACCGATGT
CGTCTTGGGTTAAGCCCGCTAAACAATCAGCTTATAGTCTCCCAGAGCCGACCATCGTAGCCATCGCTCC
GAAAGCGGGCTTCGTACGGCTGACCAGGAACTTCTTTATCTTCGAATTCCTCAATCGTAACCCTGATGGT
ATTGCATGCCTAGCGCTAACATCCTAAGCGGAGGAGAAAATCAACTGACTTATCACCCATATTAAGATCA
CTTATGTGAATTTAATTGATCATCCATTAGCCTCAACTTCTGCTCAAGGCCGTATCACCTCTGCCGTTGC
CATCTACGAGAGTACCATGAACTCATTTTATTGAGCGCGGGTCAGTATGGGGGAGGACCGCTTATCTTCC
GCGTTACAGAGGATGGGTAACGGAGCAATTGTGACACCCAGTAGGAACCCATTACCAGTGGGAAGTGTAC
GTTATTAAATTGAATGCAACACTAATGCAGAAGCTCGTCACCCCATGGGGTTCGCGTGGACTTACCTAGG
AAATCTCCACAAGAATTCTTCAAAACTTCCGGCACATAGCCCATATCCTAAACATGATCTTTTGGCTCTT
CTCCATTTACTTATCATCCATATTGTCAACTCCTCTGGGTTTTGACCGAATGGGGGCTAAACAGTCGTGA
TCGCCAACTCGGAGCTTTTCGTTACAGACATCTTCCCTGGTGCATGTCGCGAAGCGGCCGAATTTCCTAG
TAGACCCGGCACTGGACCTCTCGAGCACCGGCACGCAGCGACGTCAAAACCACTGGAAGGACGGGCGAAT
GTTGAAGAAAGAAGCGCCTCCCGGTGAGGTACTGACATCTGCTGTGTCCGAGCACAGATTGTCGAGCTTG
TCAGTCAAGTAGTACTTGTTCTCGTGTGCTCGTTTTGACAGGTTTCGGGTATCGCGAACACTGGGAACAG
CTAGAGTGCACGGAATCCTGTACCGTACAGGATAGGGAATAAAGCAGTATGCATTTTACTAGTGCAACCA
GGGAGAGGCTCGTCACTATCAAAACCATACGCGAGAAAGACCGCAATACTGACATATGTAGATTTTTCGT
CGAGCTCGACCTGCGCCCTTCGGTGCTCTTTTGCAGACTCTAACTTTTCTGCAGCCTAAGCTCCCTGACC
AAATCTGCGTGCATCGGGTTAAGCGATGGTGCGTCGGTCGGGGCCACAACCAGTCATAAAGATGCCTTCC
GAGCCGTCTATTAGTTACTGCCGCGATTATTAGAGCTGCGAGCCTTCAAGCTACGGTATCGTGTGCATGG
TCTGACAAGTCCCCTATTGTCGCCACTGCTGTGGGGCTCCGGTCGCTCGCTGTATCGTTTTTTACTCCTA
CCCCCTCCTGGTCAGCCACAGCGAAGAAGATCTAATAGACGTTTAAAACTGTTGCCACTATCTTCCAAGA
CTCCCGGTGGCAAGTTTGTACACTAAGCGCCACTCCGGAAATTAGGTGGTTCTTCGGTCCCGGTCCTAGA
TATGCAATCGGGAGCTTCTCCTATGCCGAGGAGTAGGCGCGGCGATGTATCGATCCGGATGATAGGGAAT
TTAGCAACGGCTAAAAGAGGTTATACAGCCATTTATAATAGTTTCTCACTGTAAACGAATAACCGTTACC
CACGGAAGCATCAAGGCGTATTCAGCAAGTCGCGTTTCTTGTCAGGGAAAAACTAATCCTATTGTCGTAA
AAAATTCTGCCCCCGCGGCGCCTGTTTAGGGTTGAATTGGGGGTGGCCTAAGATTTCCTGTTCCTTTACA
AATTCATGCCTTCATTATTAAATTGTTGCGTCTTTCGGCCAGTATGTGCTAGTCAACGACTGGGTGAGTC
TATTAATTCGTATGCCACATTGTAGAAATGAGACCAAGCTCGCCCCTATTGTTTCGTCTACTAACTTTTT
AATGACTATCAAAACATGCCTTACGATGAAGTTCTGATAGACTGTGCTGATAGGTGGATTTACGAGGTCT
AGGCGTCGTCAATAGCAGTCATAGGACCCAACTGTTAATCTACATTCTTTCCAAAACGCCGTGACTGACA
TCTGGTATTTTTCTTGTGGTAGGGGGTGTGTGTGCCAGATGGCATTGCAACCCCTGGGACTAACCCGCCG
GAAGAGTCTACCGACGACTACTTTTTCTGCGCGCATACAGGTTTGCGGGACGCTTGGCAACGACAAGTAG
ACGCGAGTGC
