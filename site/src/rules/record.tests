test "a pair's readings have the home moon's angle and the partner's, oldest first" {
  var record = Record()
  record.add([0, 1, 2, 3, 4, 5, 6, 7, 8, 9, 10, 11])
  record.add([20, 21, 22, 23, 24, 25, 26, 27, 28, 29, 30, 31])
  expect record.between(:pavane, :polka)
    == [Reading { home: 11, partner: 2 }, Reading { home: 31, partner: 22 }]
}
