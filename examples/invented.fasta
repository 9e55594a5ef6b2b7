>invented A made-up genome with planted repeats. It is not rice.
GCTAATGATGCTATTTTACTAGTTATACAGATAGGTTAATTGTATACCAAATTAACTGTACGGATTGGCGTTAAGGAAGA
TTGTGGTCTATTTAAACATCAACGAGAACTCAAACGTACAATGTCATGACTTCCGAACCTATTACGATGCCAGCGAACAC
CATAGAACTCGATTCTTGTCAGACTTAAAATCAACGATTATCTCCCAACGTTTGCGTCCGGTTACTAAATTGTTTTTAGT
AATGCATGAAAGATTGTCGTAAAAAATTTGCCGTATGACAATTATGTGCCTTCAAACATGAGTAGTGACTTACATAAAAA
ACCCCAAATTAACTAATTAGTATTTTTGTCCCCCACGGATTCGTACAATACTATGGAACCTCGATTGATACAAGACTTGA
TCGGAGTTCCCACTTAAATGTGTCTCCTTTCTTTTTGGGGCCGATCAAGCCCGAGTATTCAAAGACTATCGTAGTGTATT
TCCTTTATCGTTCGATGTATTCTGGAAATGAGTAACGTGTATACACAATACTTGCGTTATTCTCAAATTCCTCATCAAGG
ATATAAAATAATCACCCCACCAGTTCGGCTACCTCGCGAGAGCGCTCAGGATACATCTATGAAGGAATAATGGAAAGTAC
AGTATTATGACTAGAAGGCACATGAAAATTAACACACATCAGGTAGCGACTAGTAATTTGAGGTCCTATGACTGACCTGC
AATGTTTGAAAACCCAGAAAGGATAGTCGCTTCCACAATTTACTCGACAGCTTAGAAAGTCATATCTCCTGTATCATATT
CTGTTTAACATTGCAAAAAGCCTGACCTACAGGCGCTTAAAGGGTCTCTGTAATTTAATGCACCAGTAACATCCACGGAT
AGTGCTATTGATAAATTGAACCACCGACTCGATAACCCCTCCACTCTTAGTCAGCAAGATTAATTTGTGAGGCTTTCAGA
GCTGACGACATTGCATTGACGCTGACAGAATCATCCTCTCGGCGCAAGCATCGTAATACAGTTATAAAGGTCATAGACAA
ATGGAGTGTGGGAAGCTGAGTTTTAATCTCATTACATCCTACGATCGAGGGCATAAATTAGATTATAACGGGAGAATACA
ATCAGAGAGACCATGCGAAAATTTTGCTCGCGGTTAATCCTCAACTTCTTAGCGATAGAATGCTAAGTCAATTACAGTTG
GGAGTAAGGGAGAATTAATGATTTGGTGAGTATTGATTGCAGGGGGACAAAACACACCGGATTGCTGCCTCAGCTCTCAT
TGTACCCCCTGTACTTGCCAGGAGTAGAAACGGCACTTACGGTAGAAATATTAGATTATTTTTGGCTTAGTCCTGCTGAA
ATAAGTTTAAGATGTGGCTCAACATAAGCCTGTAGTTTGCCAACTTCTTACACCGCACCAGATCAACTGCCACCAGCGTT
CGTAAACCATATGGATACCATATTAACGGCATGGAGCCAGGCTCAAATATAGGGTAGGTGTCATTAAGAGACTAAGATGA
CAGCCATATTGTGACATAAAAGCCTAAGCGCCTCCACCTAGCGTTTCGAACGGTAACTGTGTGATCAACTCCTTGGGAGG
TGTTGTAGCGGTAGTAAAACAAAGGTCGAATGCAGTTAAAATTTGTGCGCACGTTCTGCAATAACTTAAATCCAGGTAGC
ATGAGAGTTTATTAATCAAAGCTGATGCAAGTCCAATATACCAAACAGTGCTTAAATATCTTACTTATATTTACTTTGCA
TATTGCATATATAAGTACTGATCCGTTCGTCCTTCTATGCGGGCATTGTTCATGAACGGTAGGATCGACAGTCTAGTAAA
ATTATCAATGAAGAAAATCGTCTGGCATGTTAGCTTGCTTCTGGATCTTAGGGATAGCCTATACATGGATCGTATGACCT
GTCTATAGGCAAGATTTTGCTAAAGGTGAATTCAAAGAAGTTCAGGTCATGGTATGACCAGCGGGCTCTCTTGTTGAATC
GTTTTCGCACAGGACTAGTCGAAGCATAATGTTAGTGCTTTCTTTATTTCTAGTTAGATATGGAAGAACCTCCAAATACT
ACGTTAAACTCGAGTCATAATGATCGTTCCTTAAAAGGCCGCTCCCTGAATTAATATGGAAGTGACATTCCCTTGTCGTT
TTTAATAACTATGCTGAGGGAGAGTGGAGCTTTCCAGATAACACCAACCCTATATCAGAAGGTCTTGCGGAAGTTCAAGG
TCCCAAGTCTCAGCGATTTTATACGGAGACCCTATTATAAATCGTTCGATCAGAAACATCATCTCAGAATCGCTGGTAAA
TTGGATGATAGCACGTTAACTCTTCGATCATATATCTTCGAGTTTTTGCAACTATTGTTTAGTGGTTAAGGTAGTGATCT
TAACCTACATAGACAGACCATGGCTCTGGCATCGATATTATGAATACTTTTAATTACGTTGTGCAACAGTGTAACGTGTA
TTTGGTTTGACAGTTTTCGCGACGTTGATGCGTTATAAAATAAAGGTGATAGGGTTGAAGAGGACAAGGTTACACCAGCA
CGCCATTTCTCTTTAAATGTAGGGCCAACTACCGTGACAGTAAGAAGCGGCGCACAAATGTGACCCAGTAACTGCAAAAT
TAGTCACGCCAACTTGCTATAGGGATTAATCATGGGTAGGCTGCCGAGAGTACCTTCAAATCGTTTGATTTGGAGAATCA
GTAATAACAAAATTCCTCGAAGTATGGCATACCTGTGACCACTGAGCTATCTTATGGGCTAATGACTCTACTCCTAACTC
CTTAACATTGGCATAGCAGACAGGAGAAAGCGCAATACATGAGTGCTATTAGCCAAGGTTCGAATGACGTATATCAGGAA
AAATATGAAGTACCAGTATGTATGGGCAATGTTTTCACGCATGATAATGTCGATAGTCAACCACACCATTACTCACCACT
CTTATTGTCGTTAGAAATAATGCCATACTTCTCAAAATGTAGTGTTGGAACGATACGCTTTAGATTCAAACGGATTTTAT
CACGTAGTTGGTGATACTGGACGAATGGAACTTCTACTACTCAAAGAACAAATGATCTTGGTATACTATCCCACAATAAA
CCACAGGGTGTTTTATGCGATAGTCGACTCGCTAATGATGCTATTTTACTAGTTATACAGATAGGTTAATTGTATACCAA
ATTAACTGTACGGATTGGCGTTAAGGAAGATTGTGGTCTATTTAAACATCAACGAGAACTCAAACGTACAATGTCATGAC
TTCCGAACCTATTACGATGCGTGGTTTGACTTCATCTTCGATACGTCTATTTACACAAATTCGTCCCGTGTGTGGAACGG
ATAGACTGTGGTTATAAGGGATGCTTCTAAATAGGTATTATCAACTATCTCTTTGTCGATAGTTATTATTTCCCACTACA
CCAAGTGGGCGACAAGCTACCGTGTGACATTATAACGGGTTAAAGGACCATTTCGTGTCATACAATGTTTGACTTAGTGA
TTGCGATAATCCTGTCTGAAAGCTTTCTTTGGATAATCCGTCTATTAATCTCTTCTTTAAGAATTGTACCATCATTAGAT
TGTGGGTGGTGTACGGAAAGTCACGGTATGCACAGCTCATGACAGGTTTAGTGTTCCTCTCCAAAAACCATGTAGCGAAG
TGTGTTGCTATGCGACTCGGAAAAAATCAAAGTTCAAGTATACGGCGATATAGTCCAAAAACCTAACTTCACTCTCTATT
CACATGAACTTCCTACTGTCAAGGAGCATGAGATACGTTAAAGTTAGAATGACACCAAACCATTGCGAGCTGCCTACCTC
ATATAAGGAATTACGCTTGAAGTTTTCCATATAGAGCCATTATCATTTAACCGTTGGATTCTGAACGTGTGAGTTGTCTA
AATACGTGCGCGTCTGGTAGTCTTGTAGAAGCAGCCAACCTAATTCACGACGTTGACTTCTAATCATACTGGACTGTGTG
GGCGCAAGCATCGTAATACAGTTATAAAGGTCATAGACAAATGGAGTGTGGGAAGCTGAGTTTTAATCTCATTACATCCT
ACGATCGAGGGCATAAATTAGATTATAACGGGAGAATACAATCAGAGAGACCATGCGAAAATTTTGCTCGCGGTTAATCC
TCAACTTCTTAGCGATAGAATGCTAAGTCAATTACAGTTGGGAGTAAGGGAGAATTAATGATTTGGTGAGTATTGATTGC
AGGGGGACAAAACACACCGGATTGCTGCCTCAGCTCTCATTGTACCCCCTGTACTTGCCATACACGCCTTAGGTTTAGGA
TATTAAACGTGGGTTGAAAATGAATTTTCTGATTAAAACGACGATAAATAATGTATGATTGGATGTAGACTTGAAGAGAG
CGCAACCGCTACGGTATCAGCAAGAGTTCCTATAGTGTAACTATTATCTGATACAACTCTACTTGAAGCCAGAACTAAAC
CAACGCTAGGGAGCGTTCTTCATTTATTACAGCAATGCCCTATATGAGTTCCAAAAGATAGAAGAGGTGCTGGAACTCAA
CTGGCACATCGAATTTCTTAAGAAGACCAACTGCTCAGTCAGATTTTTTATCATTAATAGAAAACGTTCCAGACAATTGA
GTCTCTCTCGTATAATCAATTAATTTAGAAAACAATGGAGCTGAAAGAATTGGGGTTATTAACGGTCAGGCGTCAATTAG
AGGAAGTTACTGCCCATTTACGGGTATAGTCGGGATAAGGCCTCCTAACCAGACGGCGCTTTGCTTACAGATACTTCATT
ATGTCTGTGTCACCTGAGCTTTGACTTCAGACCATTTAAGTAGTTTGCAACAGTAAACCGGCAAGTAGCTGCAGAGATGC
TAATGGTCCATATACATCATCGCACGCTAGCAATTTCCTCCCTAACGTCACATTATTTTATGAACTTTGACGTGCAATTA
CGAACTTTTAACAAGACAGACATGAAATAAAGTAGCGGTAGATGTATCTGATCGAACCATTTATAATAGCGTCTCCGTAT
ATAATCGCTGAGAGTTGGGACCTTGTACTTCCGCAAGTCCTTCTGATATTGGGTTGGTGTTTTCTGGAAAGCTGCACTCT
CCCTCTGCATAGTTATTTAAAACGACAAGCGAATGTCACTTGCATATTAATTCTGGGAGCGGCCTATTAAGGAACGAACA
TTATGACTCCAGTTTAACGTACTATTTGGAGGTACTTCCATATCTTACTAGAAATAATGAAAGCACTAAGATTATGCTTC
GTCTAGTCCTGTGGGAAAACGACATTAGGCTCCTTATACACTAAGCTGTAAATCTCATTAGTGTTTATCGAACCTGTAAA
ACTAATCGTGACGGTGATTGTAGGTTCGACCATTATATTAGGTAACACGGCGAGATATAACTCGGATAATTTGGCCACGA
CCGGATGTGTGATCTATTTGTAAAATGAGAAAGTAGACGGTTAATCTTTTATTTAATGTTAGTAATTACTTGTAAATAAT
ATCATTCCATTAATGGACTGGTTTCAAATCTTGTCGTCCCCCGCAGTAAACCCTTTCGTCATGTCGAGTTACAGCCATAG
TGAAACAGAACACAAATACTGCGTAGAATACTACTAATGGCTTCTATATATTATACGAATTAAGCAGTCACATGTAGAAT
AAGAAGTGAGAAACCTGTCGACACCGACATTGCAAAGTTTTAGAGCCATAAATTACCCATTCCAAAAAGTTGATTCGGGT
CAGCTTTCATTGATGCTCAAGGTATATATTCATCAAACGCGCGACTGCGGTCTGCGGAAACCAGCAGTAACACGTAGTTA
AATGTAAATTGTTCAGTATCATTCCTCAGAACGGTCTGCACTCTGTATCGGAGTGTACATTTCTAATAAATGGTAGTCGC
GGTTTATATGACTTTAAACATTAGATTAATATTTTAAATATTGAGTCGTTTTCTTATTAATCATGTAGATAGCTACAATG
AAAAATAATTATTAAATAATTAAAAAATAAAATAAAAAATTATATTTAAATATAAATTAATATATTATAAAATTTAAAAT
TTTTATATATTTTTTTTATAATATTTAATTTTAATTATTAAAATAAAAATTAAATTTTTAAAAAAAAAAATTAAAATTTT
ATTATATAATAAATTATATTTTTTTAATATAAATTTAAATTATTATTTTAAATTATAAAAATAATTTTAAAATAAAATAA
TTATAAATTTATTTTATAATAAATATAATTATAATATTAATTAATTATAATTATAAAATAATCATTAGTTATCAAAGTGC
ATTCTTATATATACGCAAGTAATTTACCACGCATTTATAAACTTTACATGTCGTCTTCCCCTTAAACATTGCAGTTTCTG
TGATACCTACAGTACTTCAAACCGCAAAACATGGTAAATATTCAATGGAAGGAATTGTATTTACTAACTCTATAGGGATC
GTAATAGTAGTTAGGAGTCATCTTCGTAGGTAGCCAAAACTACTTGTGTTCTACAAGTGAGCGGACACTTCATGGATCTT
AAAGCATCCTAATTCACTCGACCCTTGTCCTTATCCATAAAAGGGGTATATTATATGGTAGAAAACTTTTAGGACATGCG
GCACTGAGGAGCCTTAATAAATGCAAACGAAACGATATTCTGAAAGGTAGTACCCATCATTCAGTTCATTTGCTGTTGAA
AGGTTCCTCGGTTAAGCTATCACGATCAGACCTTGAAACCGTGTCCATCATGCATCAAATCATTGACTAGCTTTGTAAGC
AATGCGAACTGTTGTTCCCCCACTCGTCCCACATGTCGGTCGTGATTTTGTGGGCGCGGAAATGGAAAGCACATGCGGAT
TGCATCTTATATCGAACTTAGAATCTACAAATAATAATAAAAATTGGGCCTTTTGGACATGGAGGGTTTCTTGTTATTTC
AAATCCTCAAACAATCCATATACTACACATTGAGTCAACTATGCCTTGAGGAAACTTCCTTCTAGTGTACAATATAAACA
GATTGTTAACTAGTGATGATACCCCAAACATTATCCGTCTACATCATAAATGCTCTTCGATCAGCACCACCGAGCTGAGT
TTCAAATAATTCTTGTGACTTCCTTTCAGCTGTTTATATAATTTTACGTAATTGGAGATTCAATGTATCTTATCATCTTA
GGTCCTAGCAAGTTTAGCGCCCAAGATTGTAAAGTATTCGTATAGAATTTGGTATAGCGATTCCATAGCGAGATTTTCGC
AAGAAGGCATTGTCCTTCTACTAGCGCAGGCTTATAAAAGAGCCTTGAGATTAACATTGCTATCACTTAGACCCGTCCGG
AGTCTTACCATAAAATAAGGATAATCAGTAACAATTTTTGGACACTTGAGGCAGAATGTTGTATTTTATGATCTTCTCAG
TATCACAGGAAACTACATAGTCACAAGTTATTGATTGGGGGTTCGCTTATTCGAAGAGCGGGTCTGCTAGGCTGATCCGT
ATAGAGGCATGCAACCATGAACCAGACTGCGATAACGATTAGTCGATCATATAGCTGAATCGCCTAGCTATCTGTCTCTA
GGGCTTCTCTGATATTTTATCTGAGATATTCTCTACCAAACAACTAATATAAGTACAGCAAAAACCACATGGATTTGGCA
TCGCGATCTACTAAAATAACGAGTAAGCCAGTGTGTCTCCAACATCCGCAAAGAGTATATGACGGCTTTATTTTGTTCAG
GATCACTGGGAACCCTAAACCGAAATATAAGAGAGCGGGACAAGATATCATATTTAGAACCACGGTGCGACTGAGTACTT
GCAAATATATCTTACTGAACATAGTATCTCCTCTCGATGGTATAGTAAGCCTCATTTGGTCATATCGTAGCTGGTTCGTT
GTAGCCGAACCGAAACGACTTACCCTATCAAGACGAATCGTATTAAAATATTCTATTAATCATATTTAACTATGAGTGCT
ACGATCTGTCTACACTCTAGTAATTATAGTTCGATATTTTTAAATCGACGTCAAGCCGGACACCTGCCTTTTCCTTACCA
GCTCTTCGAGTAAATATATTGCACAATATCGGGCCTGAGGTAGAGGATCGTAAGAATACCTTGGCGGGTATGTCATAATC
GCTTAAGGGTATCAATCAGAATTTGATGTCAAGCACCTAAATGCTCGGGGTTCCGAATAACGGTCTTACGCCGTAGTAAT
AATCTATGCCTATCGGGACTATCATGCCTGGTAGAGGGCAAAAGAACAGATATATGTGAGGTAAGGTTAATGTTGCTGGA
TATTCTATGACCGATTTCTCAATCTAGTGCTTAATATAAATCAATCAGTTATTAAGATGAATAGTACCAAACACTACAGG
GTAGCAGAAATCCAAAAATACTAAGCTTGCTATTAAGTACCGGTCGTTACTAAGGAACTTAAGTATGCAATATCAAAAAC
TATTTCCTCAAAAAGGCAAATATTGCTTTTCGGGTCAGCATTTTAATAGTACCCCCGTTGTCGCCGTCGGTAAATATTAA
GGTCCACCCCTCCATCCTACTACCATTTAAGCAGCGATGAGGTAAGTTCACAGTTAAAAAACTATGCATATACGTTACAG
TACAGTTGCAACCCCGCAACCATGGTAGCAAAAGTTCAAGAAGCTATAGTTTTAGCGAGCTCTACATGACGTAAACTAAT
CTCCTCTTAGGCATTTACCGTAACGAGTCCGACAGTATTGCAGACCACAACTCGAAAAATGGTAGTTACAAGGGACTCTT
ATTGGTTGTTGGGTAGAGCCTGCTGGTAGACGTTGTTAATCTTATTGATTTCACTCCTCTTGAGAATTTTGAAGGATCGC
GATATTATCTAAACTATTTTATGGCTTACCCGATTCTCCCGTCAGTAGGCTGTTAGAAGCTACCTTACATATAACACACA
CAATACATACCCTGTGCAGCGCTTACCACTTGATGGATCCGTCTTTGTGATGGTTAATTCTAAGCGCACTTAAGGAATAC
ATCGAGAACGATTCTTTACGTGCCTTTATCTATAGGGCGCAGCGAGAACTTACCGGATTGAATTGTATTAGGTACATGTG
GAGGTTTAGAGTCTATCGAACTATAAAATCCTTTTTTCCATAATATTAACAACTCACATTTGCTCGGGCGGGTTACAACG
CGGGTAAACTTAGTATCACTAATGCCTTATGGTTTAATTAGAGATTCTAATTATGAAATTTCGTATCAAAGATGTTCAGG
AGTACTCGCGCTGGAACTGATTAGGTTTCACCGTTGTTTACCCATCTCGGCTAATTTAAGCAGGGTGCTGCATTGTCAGA
GATTCGATTTACTTAGGTTACTCCGAAGGTTTTCAAGAGAACTGCGGTACCACATTTGCCCTAGCTTGATCCCTACAATC
CTCCTAGATCCCCATGATATGCCAGTTAAATATGAAAGACAATACTACCGTTAAATCCTGGGATCCATCAAGTGGTAAGC
GCTGCACAGGGTATGTATTGTGTGTGTTATATGTAAGGTAGCTTCTAACAGCCTACTGACGGGAGAATCGGGTAAGCCAT
AAAATAGTTTAGATAATATCGCGATCCTTCAAAATTCTCAAGAGGAGTGAAATCAATAAGATTAACAACGTCTACCAGCA
GGCTCTACCCAACAACCAATAAGAGTCCCTTGTAACTACCATTTTTCGAGTTGTGGTCTGCAATACTGTCGGACTCGTTA
CGGTAAATGCCTAAGAGGAGATTAGTTTACGTCATGTAGAGCTCGCTAAAACTATAGCTTCTTGAACTTTTGCTACCATG
GTTGCGGGGTTGCAACTGTACTGTAACGTATATGCATAGTTTTTTAACTGTGAACTTACCTCATCGCTGCTTAAATGGTA
GTAGGATGGAGGGGTGGACCTTAATATTTACCGACGGCGACAACGGGGGTACTATTAAAATGCTGACCCGAAAAGCAATA
TTTGCCTTTTTGAGGAAATAGTTTTTGATATTGCATACTTAAGTTCCTTAGTAACGACCGGTACTTAATAGCAAGCTTAG
TATTTTTGGATTTCTGCTACCCTGTAGTGTTTGGTACTATTCATCTTAATAACTGATTGATTTATATTAAGCACTAGATT
GAGAAATCGGTCATAGAATATCCAGCAACATTAACCTTACCTCACATATATCTGTTCTTTTGCCCTCTACCAGGCATGAT
AGTCCCGATAGGCATAGATTATTACTACGGCGTAAGACCGTTATTCGGAACCCCGAGCATTTAGGTGCTTGACATCAAAT
TCTGATTGATACCCTTAAGCGATTATGACATACCCGCCAAGGTATTCTTACGATCCTCTACCTCAGGCCCGATATTGTGC
AATATATTTACTCGAAGAGCTGGTAAGGAAAAGGCAGGTGTCCGGCTTGACGTCGATTTAAAAATATCGAACTATAATTA
CTAGAGTGTAGACAGATCGTAGCACTCATAGTTAAATATGATTAATAGAATATTTTAATACGATTCGTCTTGATAGGGTA
AGTCGTTTCGGTTCGGCTACAACGAACCAGCTACGATATGACCAAATGAGGCTTACTATACCATCGAGAGGAGATACTAT
GTTCAGTAAGATATATTTGCAAGTACTCAGTCGCACCGTGGTTCTAAATATGATATCTTGTCCCGCTCTCTTATATTTCG
GTTTAGGGTTCCCAGTGATCCTGAACAAAATAAAGCCGTCATATACTCTTTGCGGATGTTGGAGACACACTGGCTTACTC
GTTATTTTAGTAGATCGCGATGCCAAATCCATGTGGTTTTTGCTGTACTTATATTAGTTGTTTGGTAGAGAATATCTCAG
ATAAAATATCAGAGAAGCCCTAGAGACAGATAGCTAGGCGATTCAGCTATATGATCGACTAATCGTTATCGCAGTCTGGT
TCATGGTTGCATGCCTCTATACGGATCAGCCTAGCAGACCCGCTCTTCGAATAAGCGAACCCCCAATCAATAACTTGTGA
CTATGTAGTTTCCTGTGATACTGAGAAGATCATAAAATACAACATTCTGCCTCAAGTGTCCAAAAATTGTTACTGATTAT
CCTTATTTTATGGTAAGACTCCGGACGGGTCTAAGTGATAGCAATGTTAATCTCAAGGCTCTTTTATAAGCCTGCGCTAG
TAGAAGGACAATGCCTTCTTGCGAAAATCTCGCTATGGAATCGCTATACCAAATTCTATACGAATACTTTACAATCTTGG
GCGCTAAACTTGCTAGGACCTAAGATGATAAGATACATTGAATCTCCAATTACGTAAAATTATATAAACAGCTGAAAGGA
AGTCACAAGAATTATTTGAAACTCAGCTCGGTGGTGCTGATCGAAGAGCATTTATGATGTAGACGGATAATGTTTGGGGT
ATCATCACTAGTTAACAATCTGTTTATATTGTACACTAGAAGGAAGTTTCCTCAAGGCATTCAGTGAAAGAGTCGTTCAG
AAATAAAGGGGCTACTAAACTAAAGTTGAAACATTAACTCTCCGCCTACGATCATGTCAACATAGGCAACAAGTTACAAT
ATCATTAGTAATCGCGACTGTATTTTTACAAAAATTGATTTGTTTCTCGATATTGAATCGAAGTGAGCTGGGAAATTGTC
TTCTTCCAACCTATAACGGCGAGAGGATTAGTGCCAGGGAGAAATGTGAGTTCATATCCTTAAGCAGGAGACCTATTTAA
TCCGAATAGTTTACACATACTGCAATCGTCCACGCCCAATAGATATCGTCTTACCCCGTATTAACGGATTTTATCAAGGC
ACGTGGAGCAAGTGTTGGAACGATACGCTTTAGATTCAAACGGATTTTATCACGTAGTTGGTGATACTGGACGAATGGAA
CTTCTACTACTCAAAGAACAAATGATCTTGGTATACTATCCCACAATAAACCACAGGGTGTTTTATGCGATAGTCGACTC
