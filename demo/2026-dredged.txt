# The north channel after dredging, with two readings for each cell.
# column row depth_cm
8 2 1248
8 2 1226
9 2 1249
9 2 1214
10 2 1250
10 2 1202
11 2 1251
11 2 1190
12 2 1252
12 2 1202
8 3 1248
8 3 1231
9 3 1249
9 3 1219
10 3 1250
10 3 1207
11 3 1251
11 3 1195
12 3 1252
12 3 1207
8 4 1248
8 4 1236
9 4 1249
9 4 1224
10 4 1250
10 4 1212
11 4 1251
11 4 1200
12 4 1252
12 4 1212
