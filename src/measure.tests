const sack = Measure { name: "sack", kilograms: 50 }

test "a measure is a name and a weight" {
  expect parse_measure(each("sack 50", "Sack of 50 kg", "sack ៥០kg")) == sack
  expect parse_measure("ថាំង 24") == Measure { name: "ថាំង", kilograms: 24 }
  expect parse_measure(
    each("sack", "50", "sack 0", "sack 1001", "sack -5", "2 sack 50", "kg 50")
  ) fails _
}

test "a quantity is in the family's unit unless it says otherwise" {
  entry = each("24", "24 sacks", "24sack", "1,200 kg", "1.2 t")
  expect sack.weigh(sack.parse_quantity(entry)) == 1200 * kilogram
  expect sack.parse_quantity(each("", "sacks", "3 tang", "-3", "1000001", "1.200 kg")) fails _
}

test "a zero-width space, as Khmer has between words, counts as a space" {
  tang = parse_measure("ថាំង\u{200b}២៤")
  expect tang.parse_quantity(each("១២ ថាំង", "១២\u{200b}ថាំង", "១២\u{200b}"))
    == Quantity { count: 12 }
}

test "a price says what it's for" {
  price = sack.parse_price(each("1000r/kg", "$12.50 / sack", "$250/t"))
  expect sack.value(1200 * kilogram, price, 4000) == 1_200_000
  expect sack.parse_price(each("1000r", "1000/kg", "$5/tang", "/kg")) fails _
  expect sack.parse_price("0") == Price {}
}

test "quantities and prices read back as they're shown" (quantity: Quantity, price: Price) {
  measure = parse_measure(each("sack 50", "bunch 2.5", "ថាំង 24"))
  expect parse_measure(measure.text()) == measure
  expect measure.parse_quantity(measure.quantity_text(quantity)) == quantity
  expect measure.parse_price(measure.price_text(price)) == price
}
