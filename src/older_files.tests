import ./app { App }
import ./harvest { Harvest }
import ./interview_file { decode, encode }
import ./officer { add_cassava, enter, notes, reopen }
import ./samples { buying, eating, growing, household_of, monthly, once, rice_harvest, units }
import ./summary

// Returns a file as older builds wrote it, with a harvest of 10 sacks for each number that's sold.
fn older_file(sold: [Int], answers: [Str]) -> Text {
  harvest = `
    {"name":"Cassava","terms":{"harvest":{"is_rice":false,"harvested":{"count":10},
    "measure":{"name":"sack","kilograms":50},"timing":{"rhythm":{"occasion":1},"season":["nov"]},
    "in_poor_year":"same","sold":{"count":SOLD},"price":{"amount":{"dollars":5}}}}}
    `

  `{"household":{"activities":[HARVESTS]},"answers":[ANSWERS]}`
    .replace("HARVESTS", sold.map(sacks => harvest.replace("SOLD", "{sacks}")).join(","))
    .replace("ANSWERS", answers.join(","))
}

const first_overdrawn = `
  {"note":"A gift","question":{"about":["Cassava",
  {"overdrawn":{"used":"600000000","available":"500000000"}}]}}
  `

const second_overdrawn = `
  {"note":"A loan","question":{"about":["Cassava",
  {"also_overdrawn":[{"used":"600000000","available":"500000000"},1]}]}}
  `

const first_repeat = `{"note":"Two fields","question":{"about":["Cassava","entered_twice"]}}`
const second_repeat = `{"note":"Three","question":{"also_about":["Cassava","entered_twice",1]}}`

test "an older file's answers stay with the activities that showed them" {
  answers = [second_repeat, second_overdrawn, first_overdrawn, first_repeat]
  var state = App.new(decode(older_file([10, 12, 12, 12], answers).bytes))
  expect notes(state) == ["", "A gift", "A loan, Two fields", "open, Three"]
  state.selected_activity = 1
  state.remove_activity()
  if each(false, true) { reopen(edit state) }
  expect notes(state) == ["", "A loan", "open, Three"]
}

test "undoing a slip brings back an older file's answer, if it's plain whose it is" {
  cases: List<(List<Int>, List<Str>, List<Text>)> = [
    ([10], [first_overdrawn], ["A gift"]),
    ([12, 10], [first_overdrawn, second_overdrawn, first_repeat], ["A gift", "A loan, Two fields"]),
    ([10, 12], [second_overdrawn], ["open", "open, open"]),
    ([10, 10], [first_overdrawn], ["open", "open, open"]),
  ]

  (sold, answers, expected) = each(cases)
  var state = App.new(decode(older_file(sold, answers).bytes))
  if each(false, true) { reopen(edit state) }
  for at in 0..sold.size { enter(edit state, at, "Sold", "12") }
  expect notes(state) == expected and state.interview.answers.size == answers.size
}

test "a new activity never takes an older file's answer" {
  var state = App.new(decode(older_file([], [first_overdrawn]).bytes))
  add_cassava(edit state)
  reopen(edit state)
  expect not notes(state)[0].contains("A gift") and encode(state.interview).contains("A gift")
}

test "an older file's answer about overdrawn rice still closes it" {
  older = `
    {"household":{"activities":[{"name":"Rice eaten","terms":{"rice_eaten":{
      "measure":{"name":"can","kilograms":0.25},"quantity":{"count":11},
      "timing":{"rhythm":"day","season":["jan","feb","mar","apr","may","jun","jul","aug","sep",
      "oct","nov","dec"]}}}}]},
    "answers":[{"question":{"household":{"rice_overdrawn":{"used":"1003750000","available":"0"}}},
      "note":"From the food money"}],
    "is_closed":true}
    `

  expect decode(older.bytes).is_closed
}

test "an older file's answer about late rice counts, though its weight was a milligram out" {
  crop = rice_harvest(20, once("nov"))
  thirds = buying(units(2), once("aug-oct"), price: "2,500r/kg")
  family = household_of([growing(crop), eating(11), buying(units(8), monthly("oct")), thirds])
  older = `
    "answers": [{"note":"They borrow","question":{"household":
      {"rice_runs_out":{"months":["jun","jul","aug","sep"],"lacking":"211833334"}}}}]
    `

  loaded = decode(encode(Interview(family)).replace(`"answers": []`, older).bytes)
  expect loaded.questions().filter_map(question => loaded.note_for(question)) == ["They borrow"]
}

const closed_before_loans = `
  {"household":{"name":"Sok","village":"","people":5,"rate":4000,"milling":64,
  "rice_price":{"riel":2500,"dollars":0.00},"activities":[
    {"id":1,"name":"Wages","terms":{"takings":{"amount":{"riel":600000,"dollars":0.00},
      "in_poor_year":{"instead":{"riel":500000,"dollars":0.00}},"timing":{"rhythm":"month",
      "season":["jan","feb","mar","apr","may","jun","jul","aug","sep","oct","nov","dec"]}}},
      "costs":[]},
    {"id":2,"name":"Wages","terms":{"takings":{"amount":{"riel":2000000,"dollars":0.00},
      "in_poor_year":{"instead":{"riel":1000000,"dollars":0.00}},
      "timing":{"rhythm":"month","season":["dec"]}}},"costs":[]},
    {"id":3,"name":"Food","terms":{"spending":{"amount":{"riel":500000,"dollars":0.00},
      "in_poor_year":"same","timing":{"rhythm":"month",
      "season":["jan","feb","mar","apr","may","jun","jul","aug","sep","oct","nov","dec"]}}},
      "costs":[]},
    {"id":4,"name":"Planting","terms":{"spending":{"amount":{"riel":600000,"dollars":0.00},
      "in_poor_year":"same","timing":{"rhythm":"month","season":["jun","jul","aug"]}}},"costs":[]}
  ]},"answers":[{"question":{"household":"no_meals"},"note":"Bought daily"}],"is_closed":true}
  `

// What the build that wrote that file printed for it.
const summary_before_loans = """
  Sok · 5 people · $1 = 4,000r

  Lean months
  Normal year: Jun-Aug
    To save or borrow: 1,500,000r ($375), to cover Jun-Aug
    The year ends 1,400,000r ($350) ahead
  Poor year: Jun-Aug
    To save or borrow: 1,800,000r ($450), to cover Jun-Aug
    The year ends 800,000r ($200) behind

  Normal year, in riel
          Cash in   Cash out  Left over
  Jan     600,000    500,000    100,000          │█
  Feb     600,000    500,000    100,000          │█
  Mar     600,000    500,000    100,000          │█
  Apr     600,000    500,000    100,000          │█
  May     600,000    500,000    100,000          │█
  Jun     600,000  1,100,000   -500,000        ▒▒│         lean: cash
  Jul     600,000  1,100,000   -500,000        ▒▒│         lean: cash
  Aug     600,000  1,100,000   -500,000        ▒▒│         lean: cash
  Sep     600,000    500,000    100,000          │█
  Oct     600,000    500,000    100,000          │█
  Nov     600,000    500,000    100,000          │█
  Dec   2,600,000    500,000  2,100,000          │████████
  Year  9,200,000  7,800,000  1,400,000

  Poor year, in riel
          Cash in   Cash out  Left over
  Jan     500,000    500,000          -          │
  Feb     500,000    500,000          -          │
  Mar     500,000    500,000          -          │
  Apr     500,000    500,000          -          │
  May     500,000    500,000          -          │
  Jun     500,000  1,100,000   -600,000       ▒▒▒│         lean: cash
  Jul     500,000  1,100,000   -600,000       ▒▒▒│         lean: cash
  Aug     500,000  1,100,000   -600,000       ▒▒▒│         lean: cash
  Sep     500,000    500,000          -          │
  Oct     500,000    500,000          -          │
  Nov     500,000    500,000          -          │
  Dec   1,500,000    500,000  1,000,000          │████
  Year  7,000,000  7,800,000   -800,000

  Cash for the year, in riel
            Normal in  Normal out    Poor in   Poor out
  Wages     7,200,000           -  6,000,000          -
  Wages     2,000,000           -  1,000,000          -
  Food              -   6,000,000          -  6,000,000
  Planting          -   1,800,000          -  1,800,000
  All       9,200,000   7,800,000  7,000,000  7,800,000

  Rice, in kg once milled
               Harvested  Bought  Sold  Seed etc.  Eaten
  Normal year          -       -     -          -      -
  Poor year            -       -     -          -      -

  Questions
  Rice: no meals are entered. How much rice does the family eat?
    Answer: Bought daily

  """

test "a closed file from before loans opens closed, and prints the same summary" {
  loaded = decode(closed_before_loans.bytes)
  expect loaded.is_closed
  expect loaded.household == Household { ..samples.working_family(none), first_month: :jan }
  expect summary.of(loaded).text() == summary_before_loans
}

// Opens a file that was closed by a build that didn't ask one of the family's questions.
fn expect_open_until_answered(family: Household, is_new: fn(Question) -> Bool) {
  var original = Interview(family)
  for question in original.questions() {
    if not is_new(question) { original.answer(question, "They're sure") }
  }

  var loaded = decode(encode(original).replace(`"is_closed": false`, `"is_closed": true`).bytes)
  expect not loaded.is_closed and not loaded.close()
  [question] = loaded.open_questions() else panic("the other answers still count")
  expect is_new(question)
  loaded.answer(question, "They borrow")
  expect loaded.close() and decode(encode(loaded).bytes) == loaded
}

test "a closed file opens again until it says what's eaten when rice or other food runs out" {
  crop = Harvest {
    ..samples.paddy(),
    is_rice: each(true, false),
    sold: units(36),
    kept: units(20),
    in_poor_year: :instead(units(10)),
  }

  expect_open_until_answered(
    household_of([growing(crop), eating(11), buying(units(8), monthly("oct"))]),
    question => question is :household(:rice_runs_out(_)) | :activity(_, _, :kept_food_lost(_)),
  )
}

test "a closed file opens again until it says what's eaten when a poor year's rice runs out" {
  crop = rice_harvest(32, once("nov"), in_poor_year: 25)
  expect_open_until_answered(
    samples.rice_family([growing(crop), buying(units(4), monthly("oct"))]),
    question => question is :household(:poor_rice_runs_out(_)),
  )
}

test "a closed file opens again until its free rice is explained, and keeps its other answers" {
  family = household_of([buying(units(1), monthly("all"), price: "0")])
  expect Interview(family).questions() is [:activity(_, _, :free_rice(_)), :household(:no_meals)]
  expect_open_until_answered(family, question => question is :activity(_, _, :free_rice(_)))
}
