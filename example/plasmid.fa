>pclone a circle of 150 bases, cut within the cloning site
gacctgcaggcatgcaagcttggcgtaatcatgGTCATAGCTGTTTCCTGtgtgaaattg
ttatccgctcacaaagggttttcccagtcacgacgttGTAAAACGACGGCCAGTgaattc
gagctcggtacccggggatcctctagagtc
