>g
ACGGACAATGAATACAAAACTGAGAGCTCTGTGTCGGGGGCTGGAGAACGAAGCCACGGGTTGACGATAT
ATTCTATCCAGAGTGATTGCGTCTGCTCGACATAAAAGCATTGTTATAGCATTCTCGTTACCATCGGGAG
TAGCCTTATCTATACTGTCCCTTACGGTTACAAAATGTAATTTACGTTGCATTTGCATTTAGGCTTTTGG
GATAGCGGCTAATCACGTTCGCGCACCATCAGTTGTCAACACAAAATGACTGGCAGATATCGGAGAACAG
TCTATCGATACATGGTAATCTTGATGAAGATTTCTATAAAATCCGAGGTGTTTCAATAGCAATGTTAGAC
CTGAGGACTTTATCTAATAAGTTCTTTGCTCTGTCCGCAGTATTTCTTGAGATCCGGGCGTCGTAACATA
ACGTTTGAAGTATGGGAATAAATAAACTCTTTACTTACCTACTTAGGTCTAAAGAAAATCTTATATAAGA
TATAGAACCAGGATCTTTAGCTAGTCCGATTGCAGGATCTTTAGCTAGTCCGATTGCAATTACCGTAATC
TACTATTAAGTCACAACCAAACAATGGATTACTTTCTGCGTTGGAATCAGTGCCGTGCCAATTGCAGTTG
TAGTGCAGTATTTTTGGCATGAGCCCGGGCAAAGTTTTATGAAATAAGCAAGAATCCCACCAATGAGTAA
ATATGGATTGAGCGCGAATTCTCTTCAATATTGATTTGCCAGCAAGACCTTAACTTCAGTTCTGCTATAA
TATGTCCATGTTAGAAATTTCGTCGAAATGTCATTAGAATAATCAAATATCTTAACAGAATAGCCATTTA
AGTGGGAGCAAATCGGTCCCCTTCCGGGAAAAGAAGATCTAGTATATTTCAGTATATACTTTTTGACATG
AATTGGTCCCAAGCGACAAATCCGAAGGGCGTACCACGTTAGAAGTATTCGTCTTGTTTGAAAGTAGTCG
ATATTGATTATTGTCTTCTCACATTAGCAAATAACAGGTAAGAGAGTTTGCTTGCAATATGTTTAGGCGC
GACCCCTGCGCAAAGTTGTCTCTTCAGGCACCCTGTTTCTGGGCGGTTTTTGCATTGATCCAGTCCGAGT
GCGGAATAATGCGTAGTTAGAGATTCATTTATGCCTTAGATCTTGAGAATCTATTCACCAAAGTAATTTG
CTAGACCCAATCGATCGTTATTCCGTCTTATAAGACACTTAATAAAAAGTGTGCGTGAATGCGGGACCAT
CGTTTTATATTTAATCCTAGCACTTAGATAACTCATTTCCAGCCTTGAGCTTTTGTTAACGACGATGCAC
CTGGATCCATCTTTTTTTAGGTTTTCTGCCTGAAGGTACTAAGAAAGGAATGATACTTATGTTCGGTTTT
TAATTGCCTTGATCAAGAACTTTGGGGGTTCGCCGGGTAGTTGCCTTGTTTCCTCTCCCACCAAATGATA
GTGCTCTCTTAATAAACTCTTAGTGGCTTAGCGAAACTTTGACGAGTATACTAGCTTACTGATCCATGTT
AGCTTAATCAAGGTGGACAGAACCCGATGGACGGTTCCCAAAAGTGGAAGTCAACGAAGTACGAAGATCC
AAAGGTCTCACTTTTGGGCGGTCCTGGGTGACGACTACGTGGCCGCTATTCACGTTAAATGAGTGATTAT
GGCACGCTAATGGGACAATTTATCCGACGTGCGGAGAACACGTTTTACAAGGATTAAATTAAGCAAAAAG
AAATAGCCCAAGTAATATTATAAACGCTGAATATTAAACAAAACCTGGTCCATTTGAATTGTTTCCCCCA
AAGTTACGAAGAGATCCGTTTGAAGTTACTGTTTGGCATAAGTAATCCCATGAAACTAACGTGTGCTGCG
CCAATAAACAACTTCGTTGACTTCCACTTTTGGGAACCGTCCATCGGGTTCTGTCCACCTTGATTAAGCT
AACATGGATCAGTAAGCTAGTATACTCGTCAAAGTTTCGCTAAGCCACTAAGAGTTTATTAAGAGAGCAC
TATCATTTGGTGGGAGAGGAAACAAGGCAACTACCCGGCGAACCCCCAAAGTTCTTGATCAAGGCAATTA
AAAACCGAACATAAGTATCATTCCTTTCTTAGTACCTTCAGGCAGAAAACCTAAAAAAAGATGGATCCAG
GTGCATCGTCGTTAACAAAAGCTCAAGGCTGGAAATGAGTTATCTAAGTGCTAGGATTAAATATAAAACG
ATGGTCCCGCATTCACGCACACTTTTTATTAAGTGTCTTATAAGACGGAATAACGATCGATTGGGTCTAG
CAAATTACTTTGGTGAATAGATTCTCAAGATCTAAGGCATAAATGAATCTCTAACTACGCATTATTCCGC
ACTCGGACTGGATCAATGCAAAAACCGCCCAGAAACAGGGTGCCTGAAGAGACAACTTTGCGCAGGGGTC
GCGCCTAAACATATTGCAAGCAAACTCTCTTACCTGTTATTTGCTAATGTGAGAAGACAATAATCAATAT
CGACTACTTTCAAACAAGACGAATACTTCTAACGTGGTACGCCCTTCGGATTTGTCGCTTGGGACCAATT
CATGTCAAAAAGTATATACTGAAATATACTAGATCTTCTTTTCCCGGAAGGGGACCGATTTGCTCCCACT
TAAATGGCTATTCTGTTAAGATATTTGATTATTCTAATGACATTTCGACGAAATTTCTAACATGGACATA
TTATAGCAGAACTGAAGTTAAGGTCTTGCTGGCAAATCAATATTGAAGAGAATTCGCGCTCAATCCATAT
TTACTCATTGGTGGGATTCTTGCTTATTTCATAAAACTTTGCCCGGGCTCATGCCAAAAATACTGCACTA
CAACTGCAATTGGCACGGCACTGATTCCAACGCAGAAAGTAATCCATTGTTTGGTTGTGACTTAATAGTA
GATTACGGTAATTGCAATCGGACTAGCTAAAGATCCTGCAATCGGACTAGCTAAAGATCC
