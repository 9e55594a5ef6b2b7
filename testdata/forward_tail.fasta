>g
CCGTATAGTGTTCTCGCGGCCATACCACTTGAAGCTACCAGGGATAGACGGTTATCGGGACCACTACTCA
AATTCTCCCCGTATTCGTAGTCTTATGTCCCGGACCCAGCTGATTCTAGTCTGCGGCGGACGCCTCATCA
TAGGTCAACCCATTTTACTTGTAGTGAAAGCTGATCAGCGATGGCAGGCCAAACCGACATTCAATTGGTA
CAAAGTCGGTAATCGCGACCTCTAGCGTATAGGAGGACTCACGAAGTTGGTCTAGGATGGGGGTACTCTT
TTGTCGCGGAGCCAGGCAGCCCCGCCGGTGTGCAAGTAACTTCGGTCAGCGCGCCCTGGTGTGACGCCCC
ACTAAATCAGGTGAGTTTTCACTTTCACCGACAGGAAGATGCGGGCTCGCTGGCCTAACCCACATACAAG
AGTCTTCTAAGCAAATAGCACTCTCGAACTTGGACTAAACATGTACAAAGCATTCAAAGCAAATATGATC
AACCCTAACA
