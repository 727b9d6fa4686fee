import ./tests/by_hand { at }

expect group([]).is_empty()

test "two cells make one patch only if they touch by a side or a corner" {
  (across, along) = (i32(each(-2..3)), i32(each(-2..3)))
  expect group([at(5, 5), at(5 + across, 5 + along)]).size
    == if across.abs() == 2 or along.abs() == 2 { 2 } else { 1 }
}

test "patches keep the order of their earliest cells, even if a later cell joins two" {
  cells = [at(2, 5), at(0, 0), at(0, 5), at(7, 1), at(1, 4)]
  expect group(cells) == [[at(1, 4), at(0, 5), at(2, 5)], [at(0, 0)], [at(7, 1)]]
}
