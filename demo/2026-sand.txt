# Sand has drifted into the north channel.
# column row depth_cm
8 2 850
9 2 805
10 2 760
11 2 805
12 2 850
8 3 870
9 3 825
10 3 780
11 3 825
12 3 870
8 4 890
9 4 845
10 4 800
11 4 845
12 4 890
