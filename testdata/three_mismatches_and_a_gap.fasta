>g
TTCTCTTTGCATCCTGATCGCAAGCTCCGAACACAGCATTAGGATGTAGTCCCTCGAAGCGCACTATGCCTGGCGAAGGCCTAGTCCATTATCTCCGACA
TAGACCAGCATATTCAGAAGCTTACGAGGAGACACGCCATCTGTTCATTGCAACGTACCACTAATAGCCCAGCATCCATAGAGAACTCATCCCAACAAAG
CTGGACGGAAGAAGCGCATGATTTGCTCTACTGCGCGATGTAAGCATTGCTTTAGGCAGGAGCTCATTGGTTAGGTGACACTGGTATTAGCAAACCACGT
GCTTCGACTTGGAGGGCCACGGGGGTCCAATTGGCCCATCTTGTTGACTCCGTGTGCCATTTACCTAGCCTAGGCTGACTATGATAGACCTATCGAGAGA
TTCTCATCCCAGTGTCTACCTAACCCATTGGCGTCATTGACCGCTTGGAGTGCGGATATACCAGGACACCCCCAATCTCTCGGAGCACCCTTTGGGATGG
