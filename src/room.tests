const chip = Chip { banks: 2, bank_size: 7, shared: 3 }

test "first fit tries the banks in order and then the shared bytes, until a variable fits nowhere" {
  expect first_fit(chip, [3, 3, 1, 3, 2, 1], []) == [0, 1, 0, none]
}

test "first fit keeps the homes that it's given" {
  expect first_fit(chip, [3, 4, 3, 1], [none, 1]) == [none, 1, 0, 0]
}

test "the shared bytes are only the emptiest or the fullest home if no bank ties with them" {
  var room = Room.new(Chip { banks: 2, bank_size: 6, shared: 3 })
  expect room.emptiest() == 0 and room.fullest() == 0
  room.use(none, 4)
  expect room.at(none) == -1 and room.fullest() is none
  room.release(none, 4)
  room.use(0, 1)
  room.use(1, 2)
  expect room.emptiest() is none and room.fullest() == 1
}
