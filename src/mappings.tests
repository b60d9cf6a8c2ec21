const tenths = Mapping.scaled(Scale { numerator: 1, denominator: 10 })

test "a scale stores a choice's number, and a counting stores its position" {
  choice = Reading { number: numbers.parse_value("2.5"), position: 3 }
  expect tenths.stored_for(choice) == 25
  expect Mapping.counted(0).stored_for(choice) == 3
  expect Mapping.counted(1).stored_for(choice) == 4
}

test "a word has no scale, and a number with no menu has no position" {
  expect tenths.stored_for(Reading { position: 0 }) is none
  expect Mapping.counted(0).stored_for(Reading { number: numbers.parse_value("0") }) is none
}

expect "{tenths}, {Mapping.counted(1)}" == "0.1, from 1"
