import ./helpers { spot }

expect parse_spot("A1") == Spot { column: 0, row: 0 }
expect parse_spot("s7") == Spot { column: 18, row: 6 }
expect spot("A1").neighbors() == [spot("B1"), spot("A2")]

test "a spot's name reads back" (place: Spot) { expect parse_spot("{place}") == place }

test "a name that's off the wall isn't a spot" {
  expect parse_spot(each("", "A", "A0", "A8", "T1", "1A", "A11", "@1", "é")) is none
}

test "the studs are in columns D, H, L and P" (place: Spot) {
  expect place.stud() == "DHLP".char_list().find(column_letter(place.column))
}

test "a piece is straight, and one to three steps long" {
  expect piece_between(spot("J4"), spot(each("K4", "M4", "G4", "J1", "J7"))) is not none
  expect piece_between(spot("J4"), spot(each("J4", "N4", "F4", "K5"))) is none
}
