Phosphates, width 5000 cm: 1030 cm, limited at (9, 7) by survey 1 of 2019-05-14
  relies on old survey 1 of 2019-05-14
  ......##########################
  ......##########..........######
  ........:::::.............######
  ........:::::....ooooooo..######
  ........:::::...oo........######
  ..o...########.oo.#####.########
  ...o..########.o..#####.########
  ....o....X.....o..###.........##
  .....ooooooooooo..###.........##
  ..................###.........##
  ......##########################
Fishing, width 5000 cm: no surveyed passage is wide enough
Phosphates, width 5000 cm: 1190 cm, limited at (11, 2) by survey 3 of 2026-11-20
  relies on old survey 1 of 2019-05-14
  ......##########################
  ......##########..........######
  ...........X..............######
  ....oooooooooooooooooooo..######
  ...oo.....................######
  ..oo..########....#####.########
  ......########....#####.########
  .........::.......###.........##
  .........::.......###.........##
  .........::.......###.........##
  ......##########################
Fishing, width 5000 cm: no surveyed passage is wide enough
Phosphates, width 1500 cm: 1043 cm, limited at (10, 9) by survey 1 of 2019-05-14
  relies on old survey 1 of 2019-05-14
  ......##########################
  ......##########..........######
  ........:::::.............######
  ........:::::.....oooooo..######
  ........:::::....oo.......######
  ..o...########..oo#####.########
  ...o..########.oo.#####.########
  ....o....::...oo..###.........##
  .....o....:..oo...###.........##
  ......ooooXooo....###.........##
  ......##########################
Fishing, width 1500 cm: 1043 cm, limited at (10, 9) by survey 1 of 2019-05-14
  relies on old survey 1 of 2019-05-14
  ......##########################
  ......##########..........######
  ........:::::.............######
  ........:::::.............######
  ........:::::....ooooooo..######
  ..o...########..oo#####o########
  ...o..########.oo.#####o########
  ....o....::...oo..###..o......##
  .....o....:..oo...###...oooo..##
  ......ooooXooo....###.........##
  ......##########################
