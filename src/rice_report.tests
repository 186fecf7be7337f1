import ./harvest { Harvest }
import ./measure { Quantity }
import ./samples { Variation, growing, household_of, paddy }

fn cells(line: report.Line) -> List<Text> { line.text.words().map(word => Text(word)) }

test "the page marks just the months that lack rice, in each year" (variation: Variation) {
  lines = of(variation.family()).lines
  for year in Year.all {
    store = rice_store.of(variation.family(), year)
    heading = lines.find_where(line => line.text.starts_with(year.title)) else panic("no heading")
    for step in 0..12 {
      (month, line) = (store.first_month.plus(step), lines[heading + 2 + step])
      (left, short) = (store.left[Int(month)], store.short[Int(month)])
      [label, _, _, _, _, _, in_store, shortage] = cells(line) else panic("a row has eight cells")
      expect label == month.label() and in_store == figure((left + kilogram / 2) / kilogram)
      expect (shortage != "-") == (short > 0) and (line.tone == :alert) == (short > 0)
    }
  }
}

test "a shortage that rounds to nothing still shows" {
  crop = Harvest { ..paddy(), sold: Quantity { count: 2800.01, unit: :kg } }
  january = of(household_of([growing(crop)])).lines
      .first_where(line => line.text.starts_with("Jan"))
    else panic("no January")
  expect cells(january)[7] == "<1" and january.tone == :alert
}

test "the page begins with the main harvest, and the rice from earlier years comes with it" {
  crop = samples.rice_harvest(9, samples.timing(:occasion(3), "aug, nov-dec"), stored: 6)
  lines = of(household_of([growing(crop), samples.eating(11)])).lines
  expect lines[0].text == "100 kg of paddy counts as 64 kg."
  expect lines[1].text == "Left from earlier years at the main harvest: 192 kg."
  expect lines[3].text == "Normal year, in kg of milled rice"
  expect cells(lines[5]) is ["Nov", _, _, _, _, _, "398", "-"]
  expect cells(lines[16]) is ["Oct", _, _, _, _, _, "52", "-"]
}
