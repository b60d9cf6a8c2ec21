fn reprinted(text: Str) -> Text {
  if parse_value(text) is some(value) { "{value}" } else { "refused" }
}

test reprinted {
  "0"                              => "0"
  "-0"                             => "0"
  "100"                            => "100"
  "+3.250"                         => "3.25"
  "-.5"                            => "-0.5"
  "007."                           => "7"
  "0.000000001000"                 => "0.000000001"
  "99999999999999999999.999999999" => "99999999999999999999.999999999"
  "100000000000000000000"          => "refused"
  "0.0000000001"                   => "refused"
  ""                               => "refused"
  "-"                              => "refused"
  "."                              => "refused"
  "--1"                            => "refused"
  "-+1"                            => "refused"
  "1.2.3"                          => "refused"
  "1,5"                            => "refused"
  "1e3"                            => "refused"
  "12 dB"                          => "refused"
}

test "a value reads back as it's printed" (value: Value) { expect parse_value("{value}") == value }

test "a scale gives a stored integer only if it's exact" {
  value = Value { billionths: -21_500_000_000 }
  expect over(10).stored_for(value) == -215
  expect over(2).stored_for(value) == -43
  expect over(5).stored_for(value) is none
  expect times(1).stored_for(value) is none
}

test "a scale is printed as a decimal if it has one" {
  expect "{times(60)} {over(8)} {over(1_000_000)} {over(3)}" == "60 0.125 0.000001 1/3"
}

test "a scale is read in its lowest terms" {
  expect Scale.read("12.5") == Scale { numerator: 25, denominator: 2 }
  expect Scale.read("2/6") == over(3) and Scale.read("0.5/128") == over(256)
  expect Scale.read(each("0", "-1", "1/0", "-1/-2", "1/", "/2", "1/2/3", "1000000001")) is none
}

test "a scale that's already tried isn't added again" {
  expect scales_with([over(10), over(3), over(3)]) == simple_scales + [over(3)]
}

test "the simple scales are those that the README lists" {
  expect simple_scales.map(scale => "{scale}").join(" ")
    == "1 2 4 5 10 60 100 1000 0.5 0.25 0.2 0.125 0.1 0.05 0.01 0.001 0.0001 0.00001 0.000001"
}

test "a value means what its digits say" (whole: u64, fraction: u32, is_negative: Bool) {
  billionths = fraction % 1_000_000_000
  sign = if is_negative { -1 } else { 1 }
  text = "{if is_negative { "-" } else { "" }}{whole}.{Int(billionths).zero_pad(9)}"
  expect parse_value(text)?.billionths == (i128(whole) * 1_000_000_000 + billionths) * sign
}
