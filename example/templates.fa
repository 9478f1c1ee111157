>clone1 a cloning site between the M13 sites
cgacgttGTAAAACGACGGCCAGTgaattcgagctcggtacccggggatcctctagagtc
gacctgcaggcatgcaagcttggcgtaatcatgGTCATAGCTGTTTCCTGtgtgaa
>clone2 an insert between opposed T7 promoters
cgTAATACGACTCACTATAggggaattgtgagcggataacaattccGCTGAGCAATAACT
AGCataaccccTATAGTGAGTCGTATTAtt
>rrs a shortened 16S gene, with three bases that its primers don't match
ttAGAGTTTGATTCTGGCTCAGgacgaacgctggcggcgtgcttaacacatgcaagtcga
acgattggggtgAAGTCGTAACAAGGTAGCTgtac
