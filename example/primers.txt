# name  forward               reverse
m13     GTAAAACGACGGCCAGT     CAGGAAACAGCTATGAC
t7      TAATACGACTCACTATA     GCTAGTTATTGCTCAGC
16s     AGAGTTTGATCMTGGCTCAG  GGTTACCTTGTTACGACTT
