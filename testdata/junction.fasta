>g
AAACGCGTAGATGTGAGCAACCGGGATACGCGCAGGGTGAGTCTTGGGGGATTCGGTATGGGGAAAGATA
GTGTGTGTTACAGATGTGCGAAGTATGGCCCAGAAGATACCGTATTCTTCATCTCCTGCACTTCCCAGCG
TGAATAAGTGCGAAAGATTACGCGCGAAGCGGGAAGCGAAGTAACTTCAATCTTAGTCTTCTTCGGTTAC
ATTATCGCTACCCAATATTAACTGTGAGAGCCCTTAATATCATTCCTTTTTGGTTTCCACTGCTCACTTC
TAAACTAACGCCCAATCGAATCCAAAAAAAAAAACGGCAAGCATAGCGGGCACGGAGGCGATAGAGGTCA
TCCCGGGTCAAAGACCTCAGTTGGGTCGCTGTTAAAATGAGCATGACGGATTCCTCGTCAAAGGTGTCCA
GGTCCACTGCAGAGAGTTATCGGAGAAGACTACCGGCCCCATTCCGAGTTACCACTTGGGCTGGGCAATG
CGCAGGTCCTATTTTCGGTAGAAGTACGGGTATCCGACCCAGATGTCCGCTGAGCTAGTCGATTACCTTA
GGTTCGGGGAGTCGTTTGAGTTAACGTGGCTTCGATATGTTCGTAGACGGATCGCTAGTATAGTTGGAAT
ACGTGTTGGTCCGGGAAGGAGTCGGATGACGTCCTCGGGTGTCAGCCCACCAGCGAAGTTTAGATCCGGT
CTTAGCCACAGGTTCGCCGCGATGGTAATCCACCGGATACCTTGTGTTCCCGGTCAAAATTGGCTACCTA
TATCGGTGATTAGCCTCGCTGGAGTCCGACTTTGGGGTTAGTAGATTACCAGGAAGTTTCACGCGGGACC
CCACTGTACTGATGTACGATAATGGATACTTTTGCTTTGACCAGGGTTCGAGCATGCTAGTATAATTTAA
GCTGGGTCTATCGAGGGCTGCACACGGGCTGAAAGTGACCGCATCCCCTACGCGTCCATAAATGCGGCAT
ATTGATAGTTATCAGTCCTGACCTAGTCGTATCGAATGATCGCGGCTCTCTACGTACTTCGATCGAGGCC
GCATCGGGAGGGTGTATCCGACTACGCTCGTTGCGTAGATAATCAATGGGGTAACGGAGGCTTAGCTTGA
TAGCCCATGGTAGTGACGTGAATATTGTATCACTCTAACATTGCCGCAAAGATTGATTAGCCCCAGGTTG
TGACACCAAACGCTCGAGTTCATTACCTTGGCGCGTCAATAATAAGTTCCGGCAGCAGAGAGTTACACTT
ATTTCCCCACTGCCATGAACTATAGGTGCCTTGTACTACGCTCACGCGGGCCTCTGCGGACTAGCTAGGG
CCATTTAGGCACGGGATCAGAGGTTCTTCGGAACCAAGACCCACTGCGAATGCGCCGGCAATTAGCAATA
AGGACGCGCACCAAATCTTCACCCAGGATAAGAACTGGCCCAATGAGATAACCTGCAATGAAATTGTATA
GGTCATTTTCACTTAAGCCTCTACCTCGTTTGGCTGGGTAGGGTCTACGCCGGCACCGAATCATCCACTT
CTGTCGGTGACGAGTCAGCGTTCAGGGTATGCTAGGGCGCGGCGCTCCGAGAATTGTCCGACAAGGAGTG
ATCAATAACTGGTCGAGAAACTCAAGTCCTAGTATGGTCGATGCTGAGGATGCATAAGTGGCGAGCCCAT
CACTTGCACGGGGAAAATGCAACTGACCACCAGCGGGATGTAATAAATTATAAGCGAGGTCTGTCCCAGT
TATTCACTTTCATCCTACATCTGACTGCATGCAAAGGTCCTACGATGAAGCCCCGATCCGCTACACGATA
GACACGCGGTATCGAGTGTTAGTAGTCACGGGGGACGGGGCGCTGGACCGTAGTCCTCATTTGTTGACTA
CGCAGCAACGGCCAGAAACGGGCCCGTATCTCAATTGGTCTATAGTTTGTCTTACGCGCCAAATCCCTAC
AAAAGATACCTCAATCGCTGAAATGATACTACTTCCGCCTTCAATCTTTTGGTGAGCTTCGTCACGTATT
CTATCACAAACACGAGAGTACGGAGTCGGTTAAGCTTTACTCGACTGCGCATCTCAATCATATACGGACT
CTGCTAGGCCAGACCTTTTCAATAACCCGCCTGACGCAGAAGGATGGGGCCTGATGAAATCAGTATATTG
AGACCGGTGGCGATCTTAACTCCTGCAGGGCCCACTCCGAACTAGGCAGAAAGGACTCCCAATATCAACG
GATCCATCCTCTTCCAATGGTTGCGAAAAGCAAGGGAAAACTCTCTTATGTTGACGCGTTTTTCCACAAC
GTAACAAACAGCAGGAATCCTTGAGCCTATACTCCAATTTCACACAAGAGCTCTACTGTTTCCAATAGAT
CCCAATCCAGAAGGAACATCCAATCACAAGCATTGACTATTATGCGGGCAGAGGCGACCGAATCCACTGA
GAGTCGATATTTCTACCCTACCCGAACGTAGCATCTAAGACATAACAAATGATGAAAACCCAAGTGACTC
CCGCTGATTTTAAAAACCTTCGTCTCGTGAGTTGCGTAACCTGATGAAAATTCAAAGGTTAATCAGGGCG
AGTTCTGGGCCCATTCAATGTAAAGTGAACACGCCTCTAAACTTCCGTATAACTCTCCTTCGGGTGTCAA
ACTGGTTTTTTAGCGCGAGTAGTTAGTCTGCAACGTGGCGGGATTACAACAAACGTGTACCGATAGAGAC
CAGAAATCACTTAGACGACCCAGCTACCTTAGTACACCTAGGGGCGTGCGTACAGGACCCTAATATGAGT
CGGACCCACTTAACGGCCGACCATTGGTTAAAGGGAGGAGAAGATTGAACCTGGGCTCAAAGGTCACTAA
CGCTCGACATAGCGAGTCAGGTTCGCGTGCCCTCCTATGGCCACCTCGGGCCCCCGTCTGTCTCAGTGGC
TCTCTGTCGATTTAAAAAGACGCGACGAGACAAGGTATGATGAGCTCTTGATTTTTCAAATAACACCTCA
ACTGTACATCGCACGTTATATTAGTTCACATGCGCCTGGGCCATAGTAAGTCGCTTAAACCCGTAACTAT
TTTTGCCCTGGCGCTCACAGAAGCCACAAATTCGCGTTAACCTTTAGGACATAGCGGGCATATGAACTCT
TCGGGTAGGAACGCTTCGCCTATCCCCGAGAGTATAAGTACGAGGCTAAAATAAAAATCGTGTAGGCTAA
AGAGACGTGCTAGCTCTAATATGAGCCTTTTGTTCACGGTCCCATGCTACCTGGTAAATACGGATTGATC
GGCAAATGGCTATTACTAGGGGTGGTAGATGGCGGTGCGATCCTAGGTACCACTCTGTTCACTTGAAAGC
CAACGAGCTACAACCGAGTCGGGAAAACTGGGAAGCTGGTCCTTCACGATGGAGATCGTTCGTGAGCGGC
CTATTACCACGGGATGTTAAGTTGAATAGAACAATCCATTTCCGTCCGCGGGTCTTATCTGTATTAAACA
AAGGGTCACTTGCGTACTGCCACTTTTAACATTCAGGTGAACTGTGTTTAACCGGTCCCGTCTTGCACCG
AAGGTTTGGGAGAAATCCATTGACTCGACCTACAAGGCGCTCAGTACGAACGCAGCCAAACTGAAGTGTC
TCACACTTCGCACGTACCGGATACTCTTTAAACCTTGGTGGTACAAAACGTGTTCCATGGTGGAAAAGCC
AAACGTCCCACTCGCTATTAAGTTTATGGGTGGGGAGCAGCCGTAACCGATGGGGTCATTGTACATGACT
TGCGTGGTGTTCAGCCCTATACTGAAGTGCGTAAACGTTACCTTACTAGTATTATGCACCACCATATTGT
CATCATGGTGCGCGAAACGATCAGCCACTGCTCGGCTATTATGCCAGGGAGCCCTTAACGGGAGCTCGCG
AGGACTGCTTGCTACATGATGCGTATAAGGCTTAAGGGCAAGCAAGCCGAGTTCATGGAGTAGCATGAGC
TGGATCAATCATACGACACAATGACATTACTCTGCTATCATATACTGATGTCTCCTGTCAAATAGCCCCC
GGCTCATTCGTTTTACCCTTACTGCTTCTGTTTGGGCTGACAAAGAAAACTGCGGTTATGACGTCGTTTT
TCAGTTCGCTAGATGATATTCACCGACCTTTTAGACTCTGCGATGATACCGGTCTCGATACTAATAAAGA
AAATCATCATAACTAAAGTATCCTCGCCGAGACCTAGCATTACTGATCACAGCTGAACCAGGGAATGGGC
GCTAGTCTACGTCCGTGGAGGAACGTGTGCGACGTCTCGAAGGTGCTCAGAACCAGGCGGCTATTTTCCT
ATAATTGCGAGTTTGCTACGTGTCGGCAGGGCATAATTTTAAACGGAAACTACAGTCGACGGTGGGGCGA
GGGACCAGCTTTAAATGTTCTTGCTCGCACCACCGAGAGGCGAGCTGAAAGTAAGAGGAGCAGCCTCAGT
CACTGGAAGCAGTGAATAATTATGTATGAATATCAACGGTACCCGTATATTGCAGGAGATTCGGACTCAC
AGGGCTTATTGAGAGCTGCTGCAGTCAAAAATAAACTGCATAAATCGCAAAGATGATGTCAGGATGTATC
GACGTGTGTGCTAGAAATTAACATTAAGGTCGCCCACGTCCGCAAGTGAGATTACATCCACGAAAACCTG
GAGTAGAGAACGTCCAGGAGCAGGTCGCTCTCAAAGCATCATTATTCAGCAGTCAGGTTCCGGAGGAAGC
ACATGTCGCTCATGAGGGGCCTAAAATATCGGCTTCGAGGCGCTTCATATATTGACGTGAGCGGCAAGAA
GCCAGCTTCTCTTTACGATCATGTCGAAATGCGCTCGCTTGTAGCATGGTCGATTCGTTGCGATAATCTG
CTTATAGGAACCCGCTTAATTAATCCTGGTTAATGTAGAAAAGCGGTGCCTCGGCCTCGATGCATGCTCC
GAATGTGGGTGAATAAGCGTGTTTGTCAGAATCTGGCACAGAGTGTAGCGCTAGCCCAGATGCCCAGACT
CCGAGTAGTCCGTAGACCCCAGACATTTGACTCGTGGATGAGAGTAGCTGACTGAAGGTCCATAAGGTTT
GATCGACTATCGGAGCATTACATCCAGAGGAAAATCAGAGTCATTTGCCGATTAGGTATGACTGAAGCGA
GCGAACTTTGAGATTGCATCGTAGATAACGTATTTATCAACTATATACCCGACTACCATTTAGAGACGGT
TAAATATTTGTTTTCGTGGGCACGATTGTTTAGACCCTCCTCGGCCCTAGTCACGTTGAGAGATAGAATA
TTTTTTTAGCCTATTCGAGGTCTAGAACCGCTATAGGACGGTTTTCCAGTGAGCATTTTCTAGCATTCGC
GGGGTGTTGTGCAGGAGCTCCATCGCGTCTAACTCTCTCTGGAAGAACCAGGTAAGTACAGCGTATACAA
GGATTAAAATGCATATCCTCATGGGGAACCGAGTTGGGGAACGTACTGTGGCGTGATTCCACGAACAGGG
GTCATATCCGTAACGCCTTATATCGTCAAATAAGCGGGACAACCTCAACTGGGCTCAGTTAGCCGTCACA
TGCCTGGTTAAGGCACACAGACAGTCCCAGTATATTCCTATCACCATAAACTTCAGGCCCTACGATTCTA
AGGCGGATCCGCAGAGCACCAGATTTGTTGTATTGGGTGGAGTGCCACAACTCTCCTATACTATTTAAGA
ATCAGGGAGAATAATTCCGATGAGTCAATCTCGTCATTGTTATTCTATAAAGCGTTAGTAACTGCTGGGT
ATTTTGAAAGCTCGCCTCATGGGGTTCCACATGTCGGACGTCCAAGATGAGAGAATGTCAGGAGATACTG
ATATCTCAAGGTTAGATGGTCAACAGGCGGACTCATACAGAACAAAGGAGTCGAACTTAGCTGCGTTCGA
CCTAGAATGTTACCTAAGACCCTGACGGTGAAGCACGCGACGTAACACATTGCGCTGTCACTGAGGATGG
CTTCAAGGATACCGAGTCGTCCATAATGATGCTCTCCGTTAGATCGTGAACGCGGCGGATTACGAGCTTT
CCACGTTTAGTGAGAGGAACCTTTGATTCATCATGGAGTTTACAATGAACGCGAAGCGGTGTTAGGAACT
AGGGATCCATTGTACCATTACTCCCGGGGGTAGCGGTTCTTAGAACGACTCTTATCGGTGAGGCTGCTCG
GCGGGGTGGCCCTTATAGAGTCTCCAGCGCAATCAACGGACCCTTTTGCTCCCGAAGAAGAATGCTTATA
AAGCCAGCTTCCCGACCGGTTGGCAACCCCTTCCCGTGATCCTTAGCCGCCTAACACAGCAAATTCCGCC
TGGCGAGACATACTCACCTGCCTGGCCCGGTAGTTCGCGTACAATCAGCATTGGAAAAGATGACCGTATA
TGAAAATCACGCGATTCCTCCCCTAAGGCAATACTCCTGGTTAACGAAAGAATGAGTGGTCTGATCAGAC
TTGTAAACTTATAGTTATCGGGCGGCGCACGGGGCTTATTGATTGGGCACCACATAAGTTCTTGACAGGG
GTCTGACATTATGTCGCCATAAAATTCGAACCAGCTCTGGCAAGGTCCAAAGTTGGGGGACCTAACCACT
GATGGGGAAGCGTCGGGTATCACGCCCGGAATATTCTTAGTGGATTAGGTCCCCGACTTTTTCCCACTGT
CACCGTTTTTTTAACGTGGTATCTGGCTACTCATATGCTATTCAGCGGACCCGCACAGCCGGGTCGGTCT
AGCCGTACATGATACAAGATTAGGCACGGATGCAGTTGCTAAACTCAATTATTCACTCGCAACGTGCGTT
TCTTCTGACTTGTTAAATCCCGGTACGGGCGATTTTGTGAGTTCATATGGCTTGAGTGCGAGCACTACCA
TTATACCAACATGCTGCTACCGACCTGAGATGGCTCATTAGTCTGCAGTTAAATCACCAAGATCTATACT
AATTTACCTGGGCGCTTGGCTTCAGACTGTCTCCTCGATTGATTATTTCGTGGGATTGCGGTGTGACGTG
GGGAAGCACCATGGCGCGGCTATGACGGAAGGCAACCGTTCACATTGGCGTTTAAATCGGACGGCGCAGG
GAGAGGAATAGGAGTCAGGTTATACAGTCATGTGATCCGGGGTTTATAAGGGGGTGCAAATCTTTATTAG
TATCGAGACCGGTATCATCGCAGAGTCTAAAAGGTCGGTGAATATCATCTAGCGAACTGAAAAACGACGT
CATAACCGCAGTTTTCTTTGTCAGCCCAAACAGAAGCAGTAAGGGTAAAACGAATGAGCCGGGGGCTATT
TGACAGGAGACATCAGTATATGATAGCAGAGTAATGTCATTGTGTCGTATGATTGATCCAGCTCATGCTA
CTCCATGAACTCGGCTTGCTTGCCCTTAAGCCTTATACGCATCATGTAGCAAGCAGTCCTCGCGAGCTCC
CGTTAAGGGCTCCCTGGCATAATAGCCGAGCAGTGGCTGATCGTTTCGCGCACCATGATGACAATATGGT
GGTGCATAATACTAGTAAGGTAACGTTTACGCACTTCAGTATAGGGCTGAACACCACGCAAGTCATGTAC
AATGACCCCATCGGTTACGGCTGCTCCCCACCCATAAACTTAATAGCGAGTGGGACGTTTGGCTTTTCCA
CCATGGAACACGTTTTGTACCACCAAGGTTTAAAGAGTATCCGGTACGTGCGAAGTGTGAGACACTTCAG
TTTGGCTGCGTTCGTACTGAGCGCCTTGTAGGTCGAGTCAATGGATTTCTCCCAAACCTTCGGTGCAAGA
CGGGACCGGTTAAACACAGTTCACCTGAATGTTAAAAGTGGCAGTACGCAAGTGACCCTTTGTTTAATAC
AGATAAGACCCGCGGACGGAAATGGATTGTTCTATTCAACTTAACATCCCGTGGTAATAGGCCGCTCACG
AACGATCTCCATCGTGAAGGACCAGCTTCCCAGTTTTCCCGACTCGGTTGTAGCTCGTTGGCTTTCAAGT
GAACAGAGTGGTACCTAGGATCGCACCGCCATCTACCACCCCTAGTAATAGCCATTTGCCGATCAATCCG
TATTTACCAGGTAGCATGGGACCGTGAACAAAAGGCTCATATTAGAGCTAGCACGTCTCTTTAGCCTACA
CGATTTTTAT
