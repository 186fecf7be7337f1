test "numbers are read as people write them" {
  expect number("12") == 12 and number(" 1,250.5 ") == 1250.5 and number(".25") == 0.25
  expect number("២៥០") == 250
}

test "a number that could mean two things is refused" {
  expect number(each("2,5", "20.000", "0,500", "1,00,000", "1.000,5", "1 000")) is none
}

test "what isn't a number is refused" {
  expect number(each("", ".", "5.", "-1", "+1", "1e3", "1.e3", "1.-5", "99999999999999999999"))
    is none
}

test "a whole number has to be in its range" {
  expect whole_number_in("4,100", 1000, 10_000) == 4100
  expect whole_number_in(each("999", "10001", "4100.5"), 1000, 10_000) fails Refusal {
    message: "Type a whole number from 1,000 to 10,000.",
  }
}

test "a number reads back as it's shown" (value: u32) {
  expect whole_number(Int(value).with_commas()) == Int(value)
}
