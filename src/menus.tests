fn labels(text: Str) -> Text {
  menu = parse(text)
  for at, choice in menu.choices {
    expect choice.position == at and menu.find(menu.label(choice)) == choice
  }

  menu.choices.map(choice => menu.label(choice)).join(", ")
}

test labels {
  "0 to 3"             => "0, 1, 2, 3"
  "-1  to  0.5 by 0.5" => "-1, -0.5, 0, 0.5"
  "0.25 to 1.25"       => "0.25, 1.25"
  "9600|1200.0| +2.50" => "9600, 1200, 2.5"
  "off | Off |low fan" => "off, Off, low fan"
  "1|1.0|auto"         => "1, 1.0, auto"
  "0 to 5|5 to 9"      => "0 to 5, 5 to 9"
}

test "a bad menu is refused, with the reason" {
  expect parse(
    each("", "on", "5", "0 to", "a to z", "0 to 4 by", "0 to 4 by x", "0-4")
  ) fails :malformed
  expect parse(each("5 to 0", "5 to 0 by -1", "0 to 5 by 0")) fails :not_rising
  expect parse(each("0 to 100 by 15", "0 to 0.5")) fails :misses_end
  expect parse(each("|", "a|b|", "a| |b")) fails :empty_choice
  expect parse("on|off|on") fails :repeats("on")
  expect parse("1|2|1.0") fails :repeats("1")
}

test "a menu has 2 to 100,000 choices" {
  words = List.filled_by(100_001, at => "w{at}")
  expect parse(words[1..].join("|")).choices.size == 100_000
  expect parse("1 to 100000").choices.size == 100_000

  huge = "9".repeat(20)
  for text in [words.join("|"), "0 to 100000", "5 to 5", "-{huge} to {huge} by 0.000000001"] {
    expect parse(text) fails :bad_size
  }
}

test "a number is found by its value, and a word only as it's written" {
  expect parse("1200|2400").find("2400.0")?.position == 1
  expect parse("5 to 35 by 0.5").find(each("21.3", "4.5", "35.5", "warm")) is none
  expect parse("1|2|auto").find("2") == Reading { position: 1 }
  expect parse("1|2|auto").find(each("2.0", "Auto", "0")) is none
}

test "any text is either a menu or refused" (text: Str) {
  menu = parse(text) catch _ { return }
  expect Set.of(menu.choices.map(choice => menu.label(choice))).size == menu.choices.size
}
