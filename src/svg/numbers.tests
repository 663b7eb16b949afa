test "numbers are parted by spaces, a comma, or the start of the next" {
  expect parse_numbers(" 1 , 2\n3 ", 3) == [1.0, 2.0, 3.0]
  expect parse_numbers("1.5.5-2+.5e1", 4) == [1.5, 0.5, -2.0, 5.0]
  expect parse_numbers("1. 1E-2", 2) == [1.0, 0.01]
  expect parse_numbers("1 2 3", 2) is none
}

test "a broken list of numbers isn't read" {
  text =
    each(["", ",1", "1,", "1,,2", "--1", ".", "1e", "1e+", "1e999", "NaN", "inf", "0x1", "1mm"])
  expect parse_numbers(text, 9) is none
}

test "an inch is 96 px in every unit" {
  text = each("96", " 96px ", "25.4mm", "2.54CM", "1in", "72pt", "6pc", "1e0in")
  expect parse_length(text) is some(:px(px)) and px.is_near(96.0, 1e-9)
}

test "a length may be relative, but its unit has to be one of CSS's" {
  expect parse_length("50%") == :percent(50.0) and parse_length("1em") == :other_unit
  expect parse_length(each("1 mm", "1m", "mm")) is none
}
