# The whole harbor.
# column row depth_cm
0 0 1450
1 0 1448
2 0 1446
3 0 1427
4 0 1425
5 0 1406
0 1 1463
1 1 1444
2 1 1442
3 1 1423
4 1 1421
5 1 1419
16 1 1312
17 1 1310
18 1 1291
19 1 1289
20 1 1270
21 1 1268
22 1 1266
23 1 1247
24 1 1245
25 1 1226
0 2 1459
1 2 1457
2 2 1438
3 2 1436
4 2 1417
5 2 1415
6 2 1396
7 2 1394
8 2 1392
9 2 1373
10 2 1371
11 2 1352
12 2 1350
13 2 1348
14 2 1329
15 2 1327
16 2 1308
17 2 1306
18 2 1304
19 2 1285
20 2 1283
21 2 1264
22 2 1262
23 2 1243
24 2 1241
25 2 1239
0 3 1455
1 3 1453
2 3 1434
3 3 1432
4 3 1430
5 3 1411
6 3 1409
7 3 1390
8 3 1388
9 3 1369
10 3 1367
11 3 1365
12 3 1346
13 3 1344
14 3 1325
15 3 1323
16 3 1321
17 3 1302
18 3 1300
19 3 1281
20 3 1279
21 3 1277
22 3 1258
23 3 1256
24 3 1237
25 3 1235
0 4 1451
1 4 1449
2 4 1447
3 4 1428
4 4 1426
5 4 1407
6 4 1405
7 4 1403
8 4 1384
9 4 1382
10 4 1363
11 4 1361
12 4 1342
13 4 1340
14 4 1338
15 4 1319
16 4 1317
17 4 1298
18 4 1296
19 4 1294
20 4 1275
21 4 1273
22 4 1254
23 4 1252
24 4 1250
25 4 1231
0 5 1464
1 5 1445
2 5 1443
3 5 1424
4 5 1422
5 5 1420
14 5 1334
15 5 1315
16 5 1313
17 5 1311
23 5 1248
0 6 1460
1 6 1441
2 6 1439
3 6 1437
4 6 1418
5 6 1416
14 6 1330
15 6 1328
16 6 1309
17 6 1307
23 6 1244
0 7 1456
1 7 1454
2 7 1435
3 7 1433
4 7 1414
5 7 1412
6 7 1410
7 7 1391
8 7 1389
9 7 1030
10 7 1037
11 7 1366
12 7 1347
13 7 1345
14 7 1326
15 7 1324
16 7 1322
17 7 1303
21 7 1261
22 7 1259
23 7 1257
24 7 1238
25 7 1236
26 7 1217
27 7 1215
28 7 1213
29 7 1194
0 8 1452
1 8 1450
2 8 1448
3 8 1429
4 8 1427
5 8 1408
6 8 1406
7 8 1387
8 8 1385
9 8 1050
10 8 1040
11 8 1362
12 8 1343
13 8 1341
14 8 1339
15 8 1320
16 8 1318
17 8 1299
21 8 1274
22 8 1255
23 8 1253
24 8 1234
25 8 1232
26 8 1230
27 8 1211
28 8 1209
29 8 1190
0 9 1465
1 9 1446
2 9 1444
3 9 1425
4 9 1423
5 9 1421
6 9 1402
7 9 1400
8 9 1381
9 9 1053
10 9 1043
11 9 1358
12 9 1356
13 9 1337
14 9 1335
15 9 1316
16 9 1314
17 9 1312
21 9 1270
22 9 1268
23 9 1249
24 9 1247
25 9 1228
26 9 1226
27 9 1207
28 9 1205
29 9 1203
0 10 1461
1 10 1442
2 10 1440
3 10 1438
4 10 1419
5 10 1417
