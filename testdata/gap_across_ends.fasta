>g
GGGTACGAGAGACCGTGCCGAGCGCAATAATACCGTTGTCGGACACGCACCTGAACGGCATTGCCTGTTGTGTCACAGGAGCCCAGGACACCTAGCTTAT
CCCGTCGCACGGAGAGGTCGGGGGGCTGTGGGTGATGTCGCTCCTACCCCACTACATAATTTGCTTGCCTGTTTCGGCTGTCTACGGTCCCCCGGAACAG
GCGGCTTAGTTTGGGATAAGTTCAGATTACTCTGGCTACTTCGGGAAAACATTCTACGTGGACGCAGCTAGGCGGTCTAACGGGAGTCCCCCCTCAAAAA
AATGAGTTAAGATAGTATGCTCGCTATTCAACTGTCTGATCTATGCGCGAGCTCAGTACTTCTATAGGCGAGGTTGGAGACTCTAGCTTACCCTAGGAGG
ACACCCTTTATGACCGCCTATGGCGTTAGAAGATCGAAAAATATCGTCTCCGAGCAGCCCATGGGACATCGCGATGTGACGATAATTTCAGTTATGTAGG
