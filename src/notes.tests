test "spaces, blank cells and what a spreadsheet adds are all accepted" {
  notes =
    parse("\u{feff}File, volume ,\"gain, left\"\r\n a.bin , 3 ,\r\n,,\r\n\r\nb c.bin,4,-0.5\r\n")
  expect notes.files == ["a.bin", "b c.bin"]
  expect notes.settings.map(setting => setting.name) == ["volume", "gain, left"]
  expect notes.settings[0].values.map(value => value?.number)
    == [numbers.parse_value("3"), numbers.parse_value("4")]
  expect notes.settings[1].values.map(value => value?.number) == [none, numbers.parse_value("-0.5")]
}

test "notes that can't be used are refused" {
  expect parse(
    each("", "file\na", "a.bin,3\nb.bin,4", "file,,x\na,1,2", "file;x\na;1")
  ) fails :bad_header
  expect parse("file,x\n") fails :no_examples
  expect parse("file,x\na,1\n,2") fails :no_file_name(3)
  expect parse("file,x\na,on") fails :bad_value(2, "x", "on")
  expect parse(
    each("file,x, x\na,1,2", "file,x\na,1,2", "file,x,y\na,1", "file,x\na,\"1")
  ) fails :not_csv(_)
}

fn parse_with_menu(text: Str, name: Str, menu: Str) -> Notes {
  parse(text, Map.of_pairs([("{name}", menus.parse(menu))]))
}

test "a setting with a menu has its choices for values" {
  notes = parse_with_menu("file,mode,x\na, eco ,1\nb,,2", "mode", "off|eco")
  expect notes.settings[0].values == [Reading { position: 1 }, none]
  expect notes.settings[1].menu is none
}

test "notes that don't agree with the menus are refused" {
  expect parse_with_menu("file,x\na,On", "x", "off|on") fails :outside_menu(2, "x", "On")
  expect parse_with_menu("file,x\na,1", "x", "off|on") fails :outside_menu(2, "x", "1")
  expect parse_with_menu("file,x\na,1\nb,6", "x", "0 to 5") fails :outside_menu(3, "x", "6")
  expect parse_with_menu("file,x\na,on", "y", "off|on") fails :no_column("y")
  expect parse_with_menu("file,x\na,1", "file", "a|b") fails :no_column("file")
}
