Phosphates, width 5000 cm: 1030 cm, limited at (9, 7) by survey 1 of 2019-05-14
  relies on old survey 1 of 2019-05-14
  ......##########################
  ......##########..........######
  ........:::::.............######
  ........:::::....ooooooo..######
  ........:::::...oo........######
  ..o...########.oo.#####.########
  ...o..########.o..#####.########
  ....o....X.....o..###.........##
  .....ooooooooooo..###.........##
  ..................###.........##
  ......##########################
Fishing, width 5000 cm: no surveyed passage is wide enough
Phosphates, width 5000 cm: 1190 cm, limited at (11, 2) by survey 3 of 2026-11-20
  relies on old survey 1 of 2019-05-14
  ......##########################
  ......##########..........######
  ...........X..............######
  ....oooooooooooooooooooo..######
  ...oo.....................######
  ..oo..########....#####.########
  ......########....#####.########
  .........::.......###.........##
  .........::.......###.........##
  .........::.......###.........##
  ......##########################
Fishing, width 5000 cm: no surveyed passage is wide enough
Phosphates, width 1500 cm: 1043 cm, limited at (10, 9) by survey 1 of 2019-05-14
  relies on old survey 1 of 2019-05-14
  ......##########################
  ......##########..........######
  ........:::::.............######
  ........:::::.....oooooo..######
  ........:::::....oo.......######
  ..o...########..oo#####.########
  ...o..########.oo.#####.########
  ....o....::...oo..###.........##
  .....o....:..oo...###.........##
  ......ooooXooo....###.........##
  ......##########################
Fishing, width 1500 cm: 1043 cm, limited at (10, 9) by survey 1 of 2019-05-14
  relies on old survey 1 of 2019-05-14
  ......##########################
  ......##########..........######
  ........:::::.............######
  ........:::::.............######
  ........:::::....ooooooo..######
  ..o...########..oo#####o########
  ...o..########.oo.#####o########
  ....o....::...oo..###..o......##
  .....o....:..oo...###...oooo..##
  ......ooooXooo....###.........##
  ......##########################
Phosphates, width 5000 cm, depth 1100 cm: dredge 1388 m3
  shoal at (9, 7): 6 cells, 1388 m3
  relies on old survey 1 of 2019-05-14
  ......##########################
  ......##########..........######
  ........:::::.............######
  ........:::::....ooooooo..######
  ........:::::...oo........######
  ..o...########.oo.#####.########
  ...o..########.o..#####.########
  ....o....XX....o..###.........##
  .....ooooXXooooo..###.........##
  .........XX.......###.........##
  ......##########################
Fishing, width 5000 cm, depth 1100 cm: no surveyed passage is wide enough
Phosphates, width 5000 cm, depth 1100 cm: dredge 15960 m3
  shoal at (8, 2): 15 cells, 15960 m3
  relies on old survey 1 of 2019-05-14
  ......##########################
  ......##########..........######
  ........XXXXX.............######
  ....ooooXXXXXooooooooooo..######
  ...oo...XXXXX.............######
  ..oo..########....#####.########
  ......########....#####.########
  .........:P.......###.........##
  .........:P.......###.........##
  .........:P.......###.........##
  ......##########################
Fishing, width 5000 cm, depth 1100 cm: no surveyed passage is wide enough
