>made_up
GTTTTTACTGTACAGGAAATTATAGAATAATTATGGATGTTACAAACGAGCCTCCCTATATTATCGAAAT
ATTTCCGTATTTATACGTCTGCCAAAGTAATGCAGTCCATACTATTGTACATACTTTCCTCACACTTGCC
AATTCTTGGTCTACTGATGGAGAGCTGTCGTTCTTGTTGGATTCGTTATGGCGTGTAACGAGGACAAACA
AACCGGATACACATCAGAGCGTTCTGCAGGTTGCTAAGGAGTCCAATCTTGATCCCTCACAGCATTAGAT
TAAATAGCGGTATCGCAGCCTGAACTTGATCGTGCTCCTAATATGCATTACGCCAGTAATTGATTTTATA
GTTAATAGCAGAACAAGTTACCGCTCAGAGGTGGAGATGAACTATGAGAA
