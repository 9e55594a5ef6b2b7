ttcagctccgtgatgattttcttgcacgttctatgatctgactactagattcacgtagtg
tgtggcgcgaaaggcattttttgctatttgtgcgtttagcgtataatctaagagtggagg
gcctaataaattacaaagcagaatactttagtagtcagcaccggcctagatcaaatcact
ggtccgaacagctgcctcgacaagcgttccctttatgattcgcatatgaagtatatcaac
ttaggctaaaggtttattgttgcgagaactgcgctcctctcttagaatataggcccgcct
ttgccaatcttaaagggtacgcatgtttcgacaatcagcttagtaatttatttggccgtc
aaattgcggatatcaagtatatcatcttacgcggtctcgttgaagaattcctagaataac
cttgatcgcacaaggagcctctgcgcaggtattttgtgtatctctaatcttggaatttgc
cacgttcattacgatttaacacattataagtaacagtaactatccattgatagatttcat
acaaaaacgtacgacctacctcaacttaggtcctcactacgcaaggaatggatcgtatat
