test "a weight is shown to the gram" {
  expect weight_text(1200 * kilogram) == "1,200 kg" and weight_text(0) == "0 kg"
  expect weight_text(1_250_400 * milligram) == "1.25 kg"
}

test "milligrams are rounded to the nearest gram, unless they're too large to be" {
  expect each<Milligrams>(1500, 2000, 2499).to_nearest_gram() == 2000
  largest = Milligrams(i128.max_value())
  expect largest.to_nearest_gram() == largest
}
