test "spaces, blank rows and what a spreadsheet adds are all accepted" {
  by_name = parse("\u{feff}Setting, menu\r\n hour , 0 to 23 \r\n,\r\n\r\n\"a, b\",\"1,5|2,5\"\r\n")
  expect by_name.keys() == ["hour", "a, b"]
  expect by_name.values() == [menus.parse("0 to 23"), menus.parse("1,5|2,5")]
  expect parse("setting,menu").is_empty()
}

test "a table that can't be used is refused" {
  expect parse(each("", "hour,0 to 23", "menu,setting", "setting,menu,note")) fails :bad_header
  expect parse("setting,menu\n,0 to 23") fails :no_setting_name(2)
  expect parse("setting,menu\nx,a|b\n x,a|b") fails :second_menu(3, "x")
  expect parse("setting,menu\nx,0 to 100 by 15") fails :bad_menu(2, "x", :misses_end)
  expect parse("setting,menu\n{each("x", "x,", "x,1|2,3")}") fails :bad_menu(2, "x", :malformed)
  expect parse("setting,menu\nx,\"a|b") fails :not_csv(_)
}
