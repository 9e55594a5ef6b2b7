>g
AAATTGGTCATAAGCAATAAGCCTAAATAGTGGCAGTAGCCTGCGGACCACACGGTTTCCCGTTACACAA
TAGATTGAGCCCGGGACCCATTCTTGGGGAGATGTCCATTTAGCCACCGACAATCCGTATCCGCCACTAT
AAGTGCGGTCTGCCCGGGCTTCGGGAGTCATTAGCGTCTCAAGCTGAGACTCCTGATCGTCTGCTCCACC
CACTTTTGACACCTGTCCTGCCTAATTAGCAAGAGGCTACACAGTCGATTGCACGCAGCGGTCTTGGCGG
ATTGCAGGGCGAATTAATACGAGCTTCCAATACATCAATGCACCCGATCGTTAATCCCTGATACTCCGTC
CGCGCATAACGTCGGAATATACGTAGTGGCCTACTAGACCGCCAACGCAACATTGGGGTGGCGAGCAGCG
GTCTTTTCACTAATGCACCGTCACTCTATTGGCGCCTGTAGCCGTTGAGGGGCCAATGGGTTATACCAAG
TCATTAGCGTTGGTGTACGGAAAAGCAATCTATATCTGCTAGCCCTGACGCGTAAAGGTACCGGACGCAT
CGAAGGGTCAGTCGTTGACAGTCGGATTGTACGAGAGGTGGAATGTCGAGTCGCGTATGCCCGATCGCAG
AGGGTACTCGTTTCGACTTGAAGAGTAGCGCTTGTGATTTTAATGGCGCACGAGAGCCACGTGTAGGTCA
CTCTTTGGTCACTGCCTGTGTGTGTAGCTTGTTATTCCCCCTGGCTCAATAACGAAGAGAAAAGTCCCCC
TCGACGCTCGTGGTTCGTATCGTAAAATTCTACAATCACGCCTTATCAAGGAAAGGAGATTCGGAGAGTC
AACACCTCTGTTCTTGAACTTATCTCCTGTGGGCTAGAGACTGAGGGGTGCGCAATACATCCTGGACCCT
CGATATGCTAGAGACCAAATAGGCATAAGTGCTGAACTCCCCATGGTTCGATTATGTTGCACGTCGAACA
CAGCTAGCCGCCGCTTTGCTGGCTCTTCTGATTCAATAGCGTCTGATATACTATGTGGTGAAAGCCGCCG
ATGGGCGGAACAGAGACCCGAGGCGTCAAAAACCTTGCACCTTAATGCCCGTCGAACCTCTGCGTGCCGG
CAGCAACATACTGAGTATACCAAATATAGGACACTCGAATGGGTACAAGAAGACATCACGAAACAAAGTA
CTAAGGGTTGGTTCAACCAAAAGCCTTGCCCGTCTGCGCCCCGGACCCTAAGGCGCGGCCGTGCTGCCAG
CACCTAATATCCAGAAGTAAATCGCTGTAGGCGAGTACACGGAAACCAGTATCGGTTCCTCGCGGATGCG
GGGGGGGTGACTACCATGGCTTCGGAGAACCTTCTCGCGGAGGGGTCCTTAGCTAGTACCCGTTGGCTCT
CAGGATCGGATGGCGAGGCTCGGTTAATGGCCATACCTCAGCCCTGACGAAGAGGGCCGTGCGCGGCCGG
CTCGCCGCTCTCGGTGGCGTGCTGCATGTTTCTTGATGGGTTAATTTGCCGCATAACACAGATCTCCGCA
GACGATAAGTGCGTATTATGCTGCATATCAGCTTGCGAGAATCTGGACCTCGAATTCATGTGCGATGTAG
CAGTGCGCGTCTTGCACACCTTACTTCAGGGACTGCAAGTGACGGTCCCTACACCGGGAAAACCGAGGCG
GCAAGTGTGTAGCCATCGGGGTGGGAAAATTACCGAGTGCGTGAGTTTCCTAAAAGCAGTTGCACCCGAT
ACAGTGCTACCTCTAGTCAAGCACTCCGACGATGCAAGTTCTTCCGGACTCAGCAGAGTATTAGACGTGA
AAACCACGCGCGGACTTTAACGAGGTGTACAGTACGTTCCTTTTCGACCGGAAATCTTGGCACAGATCCA
AGGGCGAGAAAGTACTAGCCCGGCTTCTCGAATGAACTCGGAGTCATGCTGTCCAGCAAGCGCCTAACCC
TCCCTGAATTCCTTTCTTCGCCATCCATATTGCCTAAACCATAGAGAAGGGTCTGGGCCAGTGGCGTCTT
GCGGCCCAGGCCATTGATCCGGACTATTGAGTTCCATAACTTGTGGAATAACTGTTTGGGGGGAGCACAT
TCGATCGTCTAGGACCGAGAATTGGACGACAAAAGGCACCGTACAATATATACGTGTCCGCAGTGTCCAA
TCCCGTCCAGGGTCTTCCTCTGGCGCCCCAACAGTGCTCTATTTTTCGCGCAGCACTGGTTCCCATTACG
ACCTAAATTGGAAATGAAAGTTCTTGCTAGCGTATCACCATCTCGAAGAACCTCTTTTTGCAGTCTTGCT
GAGACTAGGGGATTCGTTTAGTTGAGTTCCACTATTATATGCCGGATAGCAGCGAGAGATAGGTATCTGT
GCTGAGGGACCCGTGCTGCTAGATGACTGTGGTTCCAGCCCGGGCAAATGGCTCCCCTCCACCTACGCAG
GCCGCTTAGCAGACTGACAGGTGACCCCTTACCCGGCCCATTTGGGCAGGCGCTACGACTCGGGTCGGGC
TCCGCAACTGGATTTCAACAAATCAATCTTACAATAGATTAGTATAGTAGAGTGTTTCGGTGTTCCAGTA
CATTTTTGTGGTTGCTTGAGACTGGCATAAACCTACATCTCGTTCGTACCACCCAACGGAGCAATGCAGC
CCTCAACGTCCCCTCCTGCACCCCTCTGTGTTCTACGCACCTGTCACTCCGTTAGGGCGAAGAAGAACAC
CTAGTCATGTATGCACACCATAGATCGAAATGTATCGGCGGCAACCTCGCCAGGAAGGAAACAGTCCTTC
ACTTCAGCGGGTAATCGCTCGAAGTTTGTATGAGTCTCCGTCCACATAACGTCTCCTACTATCATTGGAA
GCGTAGGTATAGAAGCGTCTTGTATACTACTATTGCATACTTTTCGTTGATAGAATTGCACAGGAACCGT
CACCCTGGCCGTTAAGATGTCCTAACGGTATGGTGTCTGAACGGGTGACCTCCTTGATACGGAATGGACT
ATTGGCGTCTGACCAAGATAAAAAATAACCTAAACATTTGAAGGCGTTGGCATTAAGCCTAGGATGTAAT
TAGTATACGTCACAAAGGAAAGCGTATGAACCAAGCGACCTAGACGGGACGATGATTTAGCCTGCGCTAC
GTTGACACCTACAAACGTTTCCATTCGGCCGCACGACAGCGCCGCGCAAAGTATTCGTGATTATAGACAA
GAGGCAGATCACGGGGCGCGTTAAATCGTGTGCCGGATCAGAAGGTAAAAATTCGCGCCGCCTCAAGCAT
CTAGGTGATTTCGTGCATCGGCTCTAAGCCCTGATTCCCGCTTGGACTTTGGGACGACCAGACCCCACAT
TGGTGCCTGGCTCCTTAGGCCATAGTACAGGATTGATAAGCAGCCAAGGGGATGGGGGCCAAGACGCGAC
TACATGAGGCGCTCATTCGCGTCTGTTGTCATCATCCCTAATCTGCTTCGTCTCTTCGATTGCTGGCGTA
ATGCATCAGTCAACGGTACACGATAGGGCCCTAAAAATTCCCATCACCTGCGGTGCTTAGGCCTACAGAA
CCAGCGGAAGCAACATAGCTATTGCTCGCATCGTGCCATCGAACCCGTCGGAAGAACCGTGAGATGCGTA
TACAGCGGAGCGAATTCCTTTCCTCAATCAGGGTTTTCGACTCCTAACTGAGGTTCCAATACTTCGGGAC
GATTTTCGGCTAGATCGTGCGACCTTAGGGTCAATAGAGTATATCAAGTCCATCTACCCGGGGGCACATA
GGGAGCTTCTAGACTCGATCAAAATGCCAGATCATCCTTGTTCAATCTATAACAAAAGGATGTTCTTGAT
GTTGGCGGCCGTAGCCGGTGCACGATCAAGCTGAACGGGTACACCCTGAGTAGTAAAACCACGCCCCTTC
CTCATAGCTAGTTCTCGACTAACATCAACTTGGGACGATCCGACCTAATTGACAGGTGAGACCCGAAAAG
TCTCGCGTATTTTTCGGGTAATCATGTAATGCCGTGTTTGAAGTATTTTTCGGGTTAAAGGCGCTAATCG
CAAGTCTGAATACTGGAAGGTATCCACTAGCCTGATGCGGAGGCGCCGTTCTCCTTTGAAATCGGCGTAG
CAGCCACGACCGTAGGCATTAACACGGCTTTACTAAAAAAAAAAGACAGAACCGCCATATATTCCCGTAC
AAAGTTCAAGGGGAGATAACCGCCCAGACGTGTTTTACGCGCGCGGACTTGCAAATTCGGATACGGTTCG
AAGTCCGAGATCCCGTCTCCACAACAGCTTTTGAAGTAATACATACAGACCACGTGCAGTGCATTTTCTC
CGCGCCTCATGCCTTGTAATTGGGTGTTAGAAGTAGGTCCAGCTACAAATGGCTGGGGTTGGAAATTTTG
TATTGCATCTGTCGGATACGTACCGACCAATTCCATCCCACGTCATTCTAGCAGGACGGTTCGATTGGAA
ATGCCCTCTATGATTTCCGGCGACTTCAGGCTATTAATAGGTACCGTCCGTCCCGGAGCAGCGAAAGGCG
CGGAGGCCCAACTTGGAACTGGTACCCGTAGAAAGAAAGCAAAGTCGGCGGGGACTAACGTTTCTGCCAT
CCAGGCATCGTAATGTCGGGAAAAGGCGGATGGAGATTGGAGTCCGTCGGACTACCCCTAGAGCCCAGCA
ATCGGGTAACCCTGCGAATAACTGGGGCGCTATAATCTGTTACCGCGTCCAGACAGTGGCACGGGATGCG
TGCTACCATCACTTGGGCTACAAATGAATACTGTATGATACTTCCGTTAGTTACCCCGACTGTGGCACCT
TACACTTCTTAACGACAAGACAAGTTTAAAATCTATGTGTTCTAATTGTGAACCCGGTGGACCTCTCGTT
GGAGCTTGGGCCCCCTCTAATACGGTGGTTGCCTTCCTGGGGCATGGTCGGGTTGCGACCCTGATCACCC
CTCCCAAAAGCTGATGTACAGTTGCTCGCACGCGGATCGCTCATTAAAAAATTGTGCCAATTTTCACGAG
CTGGGAGTTAGTACACGAGTTACTGTACTAGGGGTAAGAAACGGCAACCATAACTTAAACCTGGTTAAAT
CTTGTGCCCAAAAGTATTCCAGTTTTACCTCGGTTCATGCGTCGATCACTTCCGCGCGTCGCAATCTCCC
GTCCAAACATAAGTACACGGATTCTTATTGCATTAATTGTTCAACTAGAACAAATCGGCATGATGCCACC
GTGAAAAGAGGCAAAACAAGCCATGCCGAGTGCTTTCGCTGCTTGCAGCCGATGAACCCCTACCGCAGCG
TCCCAAATATTCTTCGGACCATCATCACCTATTCGCGATGTTCAGAAAAGCGACTACGATCTTGTAGCCA
TTGTAATAAACGTACGAGCTGGTGTTCGGGGCTATCAGTGCACAACCAAAATCTTCCCCGAACATTTTTC
TTAGCCCATAGTAGATGATGTGTATTTCCGTTTCAAGCAACAACAGCGCCGTCTGTCTTGGTCTTCTACC
ACAAACCGTTTTACCGTTGGTCGATGGCACTTATTTCTAACCAATACCCTCCTACCATGAGAGGGCCAGA
GAAGCGCCCCATAGTGCAGGACCCGTCAGCTAATTGGGGGGCAGTAGGTCCTGTCCACCGGCAGGTTGTG
GTTGGTCAAAGCGCTCGTCATGCAGCATACTTCAGTCGATAGTCTAACATCAAGAAAACTATGAGCGGGG
GAAGCAACCCAATCAGCCTAAGGGGAGGCGGCTTCGGCTCAGGATAAGCTCTAGTTGACCTTAGCCAGCA
CGGTGGCATACAGTCTGCGGGTTCCGGGTAGCTCCCCTACGATAGAGCGGGCCCACCATGGGCCGGCAGT
GGGGGATTAATACGCCGGAAAACCAGGTATAACTAAAAGTAGCCCGGTTAATACGCGTTGTCCGTTTAGT
ATCGTATCTAGGGCGAACCGAACCGTCGGCAACAGCGCTAAGACGGAAGGCGAAGGGGCGTTCTGGACAA
TAATCGCGCTATTGGGAGAGCGTGTCATGCAAACGCAACTCGACTAAGTACGGGTGCGAACAAAAAGAAT
CATCCCATAGAGTACAAATAGACGTGCGTAGTACAGACACATACCATGGTGACAGAGGAATCGTTGAATG
TGTGCGCGGTTTACGCGAGCAACCAGGTAAGTGCTATGAGGTCACCTCGACGAAGGTGGGGGCATAGAGA
TCAAGCGCGCGGCGCGCTCGGGACGTAGTGGGAACGGGCAAATGTATTAGTTGGACCTCCCGCGGATGGA
AGCCATTGCCTACTATCGGCACCATAACGATTGCCAGTTGGAAGGTACTAATTGTCAACGGAGGGCGACG
GTGCTTTTGCAGCTGTAGATGGCAATCTGGCCATCCGTATAGGTGCTCGGCACGCGCAGACTACAGGCGG
CGGCGCAACAACCTCCGAGTCAAGACAGTGTATCGTTGAGGCCACAGTTGAGGATGTCATCAAGACCCTC
TGATGAGAATATTGCTAGCCTAGATACTGAGGATTTCTTCCCTGAAGTCCGCCAACCTACCAACAAAGAG
AGTCCGACTCTCAAAGGTAGGTCGATAGGGTGCTTCGCACAGCTTAGTACCCTTATATGGCGACCGAGCA
TATTATGGTAGGCGTTAGGTCTATATATTTAAACAGTTGTTATGAGGTGCTGCTCTGACGAGCGACGCTC
CGCCGTTAGCCATACACGTTAACCTGATGACAGGGTCAACCAATATTATAACATTCGACTACGTCATCGT
ATCACCGTGGACTATACCTCACGTCTAGAAACGCCGCATTGGAGAAGATGCCTAGTCCCTCGGAGTCACG
CCTGTAATGGATTCACTCTAATGGGGCCGAGACTAATAGCATTTGTCTGAACTGAGCGGATGCTACAATA
GACGTCGACTCGAGCATGGGAGGACCTTATTCGCGCGAAATCCATAGTGTCATTTCAAATGAGTAGTCAC
TGATGGAATCAATGAAATGTTGGCGTTTGACTATGAAGCAACGCCCGATTACCATCTACCTCTACTGCTC
TGGCACGGAGGTACAGTCGATCGATGGCGGTGCAAGGGTAAGATTGCTTGACAGGTGAGCGTTCTACTTT
GACCCGGAATCGGTGTATTCCGTCACCCAAAGCATTGCTCGCAGTAAACTCCACAAAAAAGTACGGGAAT
ATATGGCGGTTCTGTCTTTTTTTTTTAGTAAAGCCGTGTTAATGCCTACGGTCGTGGCTGCTACGCCGAT
TTCAAAGGAGAACGGCGCCTCCGCATCAGGCTAGTGGATACCTTCCAGTATTCAGACTTGCGATTAGCGC
CTTTAACCCGAAAAATACTTCAAACACGGCATTACATGATTACCCGAAAAATACGCGAGACTTTTCGGGT
CTCACCTGTCAATTAGGTCGGATCGTCCCAAGTTGATGTTAGTCGAGAACTAGCTATGAGGAAGGGGCGT
GGTTTTACTACTCAGGGTGTACCCGTTCAGCTTGATCGTGCACCGGCTACGGCCGCCAACATCAAGAACA
TCCTTTTGTTATAGATTGAACAAGGATGATCTGGCATTTTGATCGAGTCTAGAAGCTCCCTATGTGCCCC
CGGGTAGATGGACTTGATATACTCTATTGACCCTAAGGTCGCACGATCTAGCCGAAAATCGTCCCGAAGT
ATTGGAACCTCAGTTAGGAGTCGAAAACCCTGATTGAGGAAAGGAATTCGCTCCGCTGTATACGCATCTC
ACGGTTCTTCCGACGGGTTCGATGGCACGATGCGAGCAATAGCTATGTTGCTTCCGCTGGTTCTGTAGGC
CTAAGCACCGCAGGTGATGGGAATTTTTAGGGCCCTATCGTGTACCGTTGACTGATGCATTACGCCAGCA
ATCGAAGAGACGAAGCAGATTAGGGATGATGACAACAGACGCGAATGAGCGCCTCATGTAGTCGCGTCTT
GGCCCCCATCCCCTTGGCTGCTTATCAATCCTGTACTATGGCCTAAGGAGCCAGGCACCAATGTGGGGTC
TGGTCGTCCCAAAGTCCAAGCGGGAATCAGGGCTTAGAGCCGATGCACGAAATCACCTAGATGCTTGAGG
CGGCGCGAATTTTTACCTTCTGATCCGGCACACGATTTAACGCGCCCCGTGATCTGCCTCTTGTCTATAA
TCACGAATAC
