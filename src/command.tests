import ./helpers { piece }

expect parse("join") == :join("")
expect parse("Join Attic") == :join("attic")
expect parse("") == :look
expect parse("lay J1") fails :bad_piece
expect parse("lay J1 J9") fails :off_wall
expect parse("J8 J7") fails :off_wall
expect parse("lay J1 K2") fails :bad_shape
expect parse("pass the salt") fails :unknown
expect parse([0xff, 0xfb]) fails :unknown
expect parse(concat(["join ", [0xff]])) fails :unknown
expect parse("solo") == :solo(:plumber, :apprentice)
expect parse("solo master") == :solo(:plumber, :master)
expect parse("solo electrician") == :solo(:electrician, :apprentice)
expect parse("SOLO Master Electrician") == :solo(:electrician, :master)
expect parse("solo plumber apprentice") == :solo(:plumber, :apprentice)
expect parse("solo plumber master now") fails :bad_solo
expect parse("solo apprentice master") fails :bad_solo
expect parse(concat(["solo ", [0xff]])) fails :bad_solo
expect parse("TRY j1 g1") == :try_piece(piece("J1-G1"))
expect parse("try lay J1 G1") fails :bad_try
expect parse(concat(["try ", [0xff]])) fails :bad_try
expect parse(concat([each("try J1 ", "lay J1 "), [0xff]])) fails :unknown

test "a piece can be typed in either case, with or without the verb" {
  expect parse(each("lay J1 G1", "  LAY  j1\tg1 ", "j1 g1")) == :play(:lay(piece("J1-G1")))
}

// A letter and a number, which may be off the wall.
data Name { letter: Letter, number: Number }
type Letter = u8 where 'A' <= it <= 'Z'
type Number = Int where 0 <= it <= 12

fn reading_of(line: Str) -> Text {
  "{parse(line)}" catch mistake { "{mistake}" }
}

test "leaving out the verb changes nothing, even in a mistake" (from: Name, to: Name) {
  ends = "{Char(from.letter)}{from.number} {Char(to.letter)}{to.number}"
  expect reading_of(ends) == reading_of("lay {ends}")
}

test "a try names the same piece as lay, or makes the same mistake" (from: Name, to: Name) {
  ends = "{Char(from.letter)}{from.number} {Char(to.letter)}{to.number}"
  tried = parse("try {ends}") catch mistake {
    expect reading_of("lay {ends}") == "{mistake}"
    return
  }

  expect tried is :try_piece(named) and parse("lay {ends}") == :play(:lay(named))
}

test "no line makes the parser panic" (start: Bool, rest: List<u8>) {
  _ = parse(concat([if start { "lay a1 " } else { "" }, rest])) catch _ {}
}
