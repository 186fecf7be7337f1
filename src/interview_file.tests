import file_details
import system { FakeDisk }
import ./app { App }
import ./harvest { Harvest }
import ./questions
import ./samples
import ./summary

test "any interview reads back as it was saved" (family: Household, note: interview.Note) {
  var original = Interview(family)
  for question in original.questions() { original.answer(question, note) }
  if each(false, true) { expect original.close() }
  expect decode(encode(original).bytes) == original
}

// The much-asked family's closed interview, as an earlier build saved it.
const six_answers: [u8] = embed "golden/six_answers.json"

const six_notes: List<Text> = [
  "Fed to the pigs", "They buy some", "From a daughter", "They borrow rice", "They eat maize",
  "A brother helps",
]

test "questions are saved with their weights in milligrams" {
  var finished = Interview(samples.much_asked_family())
  for at, question in finished.questions() { finished.answer(question, six_notes[at]) }
  expect finished.close() and encode(finished).bytes == six_answers

  saved = encode(finished).words().list().join(" ")
  expect saved.contains(
    each(
      `"unaccounted": { "used": "350000000", "available": "500000000" }`,
      `"kept_food_lost": "150000000"`,
      `"free_rice": "400000000"`,
      `"rice_runs_out": { "months": [ "jun", "jul", "aug", "sep" ], "lacking": "278500000" }`,
      `"poor_rice_runs_out": { "months": [ "apr", "may", "jun", "jul", "aug", "sep" ], "lacking": "438500000" }`,
    )
  )
}

test "an answer about rice that's left over is saved with both weights in milligrams" {
  crop = samples.rice_harvest(40, samples.once("nov"))
  var asked = Interview(samples.household_of([samples.growing(crop), samples.eating(11)]))
  [question] = asked.questions() else panic("it's asked one question")
  expect question.text().contains("1,280 kg is kept or bought, but meals come to 1,003.75 kg.")
  asked.answer(question, "Fed to the pigs")
  expect encode(asked)
    .words()
    .list()
    .join(" ")
    .contains(`"rice_left_over": [ "1280000000", "1003750000" ]`)
}

test "a closed file opens closed, with all of its answers" {
  loaded = decode(six_answers)
  expect loaded.is_closed
  expect loaded.questions().filter_map(question => loaded.note_for(question)) == six_notes
}

test "changing a poor harvest opens just its question, until it's changed back" {
  var loaded = decode(six_answers)
  loaded.revise(samples.much_asked_family(rice_in_poor_year: 14))
  expect loaded.open_questions() is [question]
    and question.text().contains("in a poor year, once milled, 470.5 kg is lacking in Apr-Sep")
  usual = loaded.questions()[3]
  expect usual.text().contains("278.5 kg") and loaded.note_for(usual) == "They borrow rice"

  loaded.revise(samples.much_asked_family(rice_in_poor_year: 15))
  expect loaded.open_questions().is_empty()
}

test "a file can't close an interview that has questions" {
  expect not decode(`{"household":{},"is_closed":true}`).is_closed
}

test "a file's one answer doesn't close an interview with two overdrawn harvests" {
  cassava = samples.growing(Harvest { ..samples.paddy(), is_rice: false, kept: samples.units(33) })
  var original = Interview(samples.household_of([cassava, cassava]))
  for at, question in original.questions() {
    if at != 1 { original.answer(question, "A gift") }
  }

  edited = encode(original).replace(`"is_closed": false`, `"is_closed": true`)
  expect edited != encode(original) and not decode(edited.bytes).is_closed

  original.answer(original.questions()[1], "A loan")
  expect original.close() and decode(encode(original).bytes) == original
}

// Returns a file as older builds wrote it, with a harvest of 10 sacks for each number that's sold.
fn older_file(sold: [Int], answers: [Str]) -> Text {
  harvest = `
    {"name":"Cassava","terms":{"harvest":{"is_rice":false,"harvested":{"count":10},
    "measure":{"name":"sack","kilograms":50},"timing":{"rhythm":{"occasion":1},"season":["nov"]},
    "in_poor_year":"same","sold":{"count":SOLD},"price":{"amount":{"dollars":5}}}}}
    `

  `{"household":{"activities":[HARVESTS]},"answers":[ANSWERS]}`
    .replace("HARVESTS", sold.map(sacks => harvest.replace("SOLD", "{sacks}")).join(","))
    .replace("ANSWERS", answers.join(","))
}

const first_overdrawn = `
  {"note":"A gift","question":{"about":["Cassava",
  {"overdrawn":{"used":"600000000","available":"500000000"}}]}}
  `

const second_overdrawn = `
  {"note":"A loan","question":{"about":["Cassava",
  {"also_overdrawn":[{"used":"600000000","available":"500000000"},1]}]}}
  `

const first_repeat = `{"note":"Two fields","question":{"about":["Cassava","entered_twice"]}}`
const second_repeat = `{"note":"Three","question":{"also_about":["Cassava","entered_twice",1]}}`

// The answers that each activity shows.
fn App.notes(self) -> List<Text> {
  var shown = @interview.household.activities.map(_ => List<Text>())
  for question in @interview.questions() {
    at = questions.source_of(question, @interview.household) else continue
    shown[at].push(@interview.note_for(question) else "open")
  }

  shown.map(notes => notes.join(", "))
}

fn App.reopen(edit self) { self = App.new(decode(encode(@interview).bytes)) }

test "an older file's answers stay with the activities that showed them" {
  answers = [second_repeat, second_overdrawn, first_overdrawn, first_repeat]
  var state = App.new(decode(older_file([10, 12, 12, 12], answers).bytes))
  expect state.notes() == ["", "A gift", "A loan, Two fields", "open, Three"]
  state.selected_activity = 1
  state.remove_activity()
  if each(false, true) { state.reopen() }
  expect state.notes() == ["", "A loan", "open, Three"]
}

test "undoing a slip brings back an older file's answer, if it's plain whose it is" {
  cases: List<(List<Int>, List<Str>, List<Text>)> = [
    ([10], [first_overdrawn], ["A gift"]),
    ([12, 10], [first_overdrawn, second_overdrawn, first_repeat], ["A gift", "A loan, Two fields"]),
    ([10, 12], [second_overdrawn], ["open", "open, open"]),
    ([10, 10], [first_overdrawn], ["open", "open, open"]),
  ]

  (sold, answers, expected) = each(cases)
  var state = App.new(decode(older_file(sold, answers).bytes))
  if each(false, true) { state.reopen() }
  for at in 0..sold.size { state.enter(at, "Sold", "12") }
  expect state.notes() == expected and state.interview.answers.size == answers.size
}

test "a new activity never takes an older file's answer" {
  var state = App.new(decode(older_file([], [first_overdrawn]).bytes))
  state.add_cassava()
  state.reopen()
  expect not state.notes()[0].contains("A gift") and encode(state.interview).contains("A gift")
}

test "an activity that's copied in the file doesn't share the original's answers" {
  var original = Interview(samples.household_of([samples.cassava(12), samples.cassava(12)]))
  original.answer(original.questions()[0], "A gift")
  edited = encode(original).replace(`"id": 2`, `"id": 1`)
  expect edited != encode(original)
  expect App.new(decode(edited.bytes)).notes() == ["A gift", "open, open"]
}

type Place = Int where 0 <= it <= 3

table Change | label: Str       | typed: Str {
  oversold   | "Sold"           | "12"
  all_sold   | "Sold"           | "10"
  half_sold  | "Sold"           | "5"
  better     | "In a poor year" | "11"
  same       | "In a poor year" | "same"
  renamed    | "Name"           | "Manioc"
  named_back | "Name"           | "Cassava"
}

type Step = add | change(Place, Change) | delete(Place) | answer(Place) | reopen

fn App.enter(edit self, at: Size, label: Str, entry: Str) {
  @row = @rows(:activity(at)).find_where(row => row.label == label) else panic("no such row")
  @typed = entry
  @enter_row(:activity(at))
  expect @warning.is_empty()
}

fn App.add_cassava(edit self) {
  at = @interview.household.activities.size
  @add_activity(:other_harvest)
  for (label, entry) in [("Name", "Cassava"), ("Harvested", "10"), ("Sold", "12")] {
    @enter(at, label, entry)
  }
}

test "each activity shows just the answers that were given for it" (steps: List<Step>) {
  // What was said about each activity is kept beside it, and goes when it does.
  var state = App.new(Interview()), said = List<Map<Text, Text>>()
  start: List<Step> = [:add, :add, :answer(each(0, 1))]
  for turn, step in start + steps.first_items(20) {
    match step {
      :add => {
        state.add_cassava()
        said.push(Map())
      }
      :change(at, change) => if at < said.size {
        state.edit_activity(at)
        state.enter(at, change.label, change.typed)
      }
      :delete(at) => if at < said.size {
        state.selected_activity = at
        state.remove_activity()
        _ = said.remove(at)
      }
      :answer(at) => for question in state.interview.questions() {
        if questions.source_of(question, state.interview.household) == at {
          state.interview.answer(question, "Said at {turn}")
          said[at][question.text()] = "Said at {turn}"
        }
      }
      :reopen => state.reopen()
    }

    for question in state.interview.questions() {
      at = questions.source_of(question, state.interview.household) else continue
      expect state.interview.note_for(question) == said[at].get(question.text())
      expect state.interview.open_questions().has(question) != said[at].has(question.text())
    }
  }
}

test "a closed file opens again until it says what's eaten when rice or other food runs out" {
  crop = Harvest {
    ..samples.paddy(),
    is_rice: each(true, false),
    sold: samples.units(36),
    kept: samples.units(20),
    in_poor_year: :instead(samples.units(10)),
  }

  late = samples.household_of([
    samples.growing(crop),
    samples.eating(11),
    samples.buying(samples.units(8), samples.monthly("oct")),
  ])
  var original = Interview(late)
  for question in original.questions() {
    is_new = question is :household(:rice_runs_out(_)) | :activity(_, _, :kept_food_lost(_))
    if not is_new { original.answer(question, "They're sure") }
  }

  var loaded = decode(encode(original).replace(`"is_closed": false`, `"is_closed": true`).bytes)
  expect not loaded.is_closed and not loaded.close()
  loaded.answer(loaded.open_questions()[0], "They borrow")
  expect loaded.close() and decode(encode(loaded).bytes) == loaded
}

test "a closed file opens again until it says what's eaten when a poor year's rice runs out" {
  crop = samples.growing(samples.rice_harvest(32, samples.once("nov"), in_poor_year: 25))
  var original =
    Interview(samples.rice_family([crop, samples.buying(samples.units(4), samples.monthly("oct"))]))
  for question in original.questions() {
    if question is not :household(:poor_rice_runs_out(_)) { original.answer(question, "It's so") }
  }

  var loaded = decode(encode(original).replace(`"is_closed": false`, `"is_closed": true`).bytes)
  expect not loaded.is_closed and not loaded.close()
  loaded.answer(loaded.open_questions()[0], "They borrow")
  expect loaded.close() and decode(encode(loaded).bytes) == loaded
}

test "a closed file opens again until its free rice is explained, and keeps its other answers" {
  gift = samples.buying(samples.units(1), samples.monthly("all"), price: "0")
  var original = Interview(samples.household_of([gift]))
  original.answer(:household(:no_meals), "They eat with a son")

  var loaded = decode(encode(original).replace(`"is_closed": false`, `"is_closed": true`).bytes)
  expect not loaded.is_closed and loaded.open_questions() is [:activity(_, _, :free_rice(_))]
  loaded.answer(loaded.open_questions()[0], "A gift")
  expect loaded.close() and decode(encode(loaded).bytes) == loaded
}

test "a file that's changed and left read-only gets a copy too"
    with Fs, Disk, FileInfo, FileControl = FakeDisk.new() {
  var file = InterviewFile.open("sok.json")
  io.save("sok.json", "Their work")
  file_details.chmod("sok.json", 0o444)
  entered = Interview(samples.farming_family())
  file.save(entered)
  expect InterviewFile.open("sok.copy1.json").interview == entered
  expect io.read_text("sok.json") == "Their work"
}

test "an older file's answer about overdrawn rice still closes it" {
  older = `
    {"household":{"activities":[{"name":"Rice eaten","terms":{"rice_eaten":{
      "measure":{"name":"can","kilograms":0.25},"quantity":{"count":11},
      "timing":{"rhythm":"day","season":["jan","feb","mar","apr","may","jun","jul","aug","sep",
      "oct","nov","dec"]}}}}]},
    "answers":[{"question":{"household":{"rice_overdrawn":{"used":"1003750000","available":"0"}}},
      "note":"From the food money"}],
    "is_closed":true}
    `

  expect decode(older.bytes).is_closed
}

test "an older file's answer about late rice counts, though its weight was a milligram out" {
  crop = samples.rice_harvest(20, samples.once("nov"))
  thirds = samples.buying(samples.units(2), samples.once("aug-oct"), price: "2,500r/kg")
  family = samples.household_of([
    samples.growing(crop),
    samples.eating(11),
    samples.buying(samples.units(8), samples.monthly("oct")),
    thirds,
  ])
  older = `
    "answers": [{"note":"They borrow","question":{"household":
      {"rice_runs_out":{"months":["jun","jul","aug","sep"],"lacking":"211833334"}}}}]
    `

  loaded = decode(encode(Interview(family)).replace(`"answers": []`, older).bytes)
  expect loaded.questions().filter_map(question => loaded.note_for(question)) == ["They borrow"]
}

const closed_before_loans = `
  {"household":{"name":"Sok","village":"","people":5,"rate":4000,"milling":64,
  "rice_price":{"riel":2500,"dollars":0.00},"activities":[
    {"id":1,"name":"Wages","terms":{"takings":{"amount":{"riel":600000,"dollars":0.00},
      "in_poor_year":{"instead":{"riel":500000,"dollars":0.00}},"timing":{"rhythm":"month",
      "season":["jan","feb","mar","apr","may","jun","jul","aug","sep","oct","nov","dec"]}}},
      "costs":[]},
    {"id":2,"name":"Wages","terms":{"takings":{"amount":{"riel":2000000,"dollars":0.00},
      "in_poor_year":{"instead":{"riel":1000000,"dollars":0.00}},
      "timing":{"rhythm":"month","season":["dec"]}}},"costs":[]},
    {"id":3,"name":"Food","terms":{"spending":{"amount":{"riel":500000,"dollars":0.00},
      "in_poor_year":"same","timing":{"rhythm":"month",
      "season":["jan","feb","mar","apr","may","jun","jul","aug","sep","oct","nov","dec"]}}},
      "costs":[]},
    {"id":4,"name":"Planting","terms":{"spending":{"amount":{"riel":600000,"dollars":0.00},
      "in_poor_year":"same","timing":{"rhythm":"month","season":["jun","jul","aug"]}}},"costs":[]}
  ]},"answers":[{"question":{"household":"no_meals"},"note":"Bought daily"}],"is_closed":true}
  `

// What the build that wrote that file printed for it.
const summary_before_loans = """
  Sok · 5 people · $1 = 4,000r

  Lean months
  Normal year: Jun-Aug
    To save or borrow: 1,500,000r ($375), to cover Jun-Aug
    The year ends 1,400,000r ($350) ahead
  Poor year: Jun-Aug
    To save or borrow: 1,800,000r ($450), to cover Jun-Aug
    The year ends 800,000r ($200) behind

  Normal year, in riel
          Cash in   Cash out  Left over
  Jan     600,000    500,000    100,000          │█
  Feb     600,000    500,000    100,000          │█
  Mar     600,000    500,000    100,000          │█
  Apr     600,000    500,000    100,000          │█
  May     600,000    500,000    100,000          │█
  Jun     600,000  1,100,000   -500,000        ▒▒│         lean: cash
  Jul     600,000  1,100,000   -500,000        ▒▒│         lean: cash
  Aug     600,000  1,100,000   -500,000        ▒▒│         lean: cash
  Sep     600,000    500,000    100,000          │█
  Oct     600,000    500,000    100,000          │█
  Nov     600,000    500,000    100,000          │█
  Dec   2,600,000    500,000  2,100,000          │████████
  Year  9,200,000  7,800,000  1,400,000

  Poor year, in riel
          Cash in   Cash out  Left over
  Jan     500,000    500,000          -          │
  Feb     500,000    500,000          -          │
  Mar     500,000    500,000          -          │
  Apr     500,000    500,000          -          │
  May     500,000    500,000          -          │
  Jun     500,000  1,100,000   -600,000       ▒▒▒│         lean: cash
  Jul     500,000  1,100,000   -600,000       ▒▒▒│         lean: cash
  Aug     500,000  1,100,000   -600,000       ▒▒▒│         lean: cash
  Sep     500,000    500,000          -          │
  Oct     500,000    500,000          -          │
  Nov     500,000    500,000          -          │
  Dec   1,500,000    500,000  1,000,000          │████
  Year  7,000,000  7,800,000   -800,000

  Cash for the year, in riel
            Normal in  Normal out    Poor in   Poor out
  Wages     7,200,000           -  6,000,000          -
  Wages     2,000,000           -  1,000,000          -
  Food              -   6,000,000          -  6,000,000
  Planting          -   1,800,000          -  1,800,000
  All       9,200,000   7,800,000  7,000,000  7,800,000

  Rice, in kg once milled
               Harvested  Bought  Sold  Seed etc.  Eaten
  Normal year          -       -     -          -      -
  Poor year            -       -     -          -      -

  Questions
  Rice: no meals are entered. How much rice does the family eat?
    Answer: Bought daily

  """

test "a closed file from before loans opens closed, and prints the same summary" {
  loaded = decode(closed_before_loans.bytes)
  expect loaded.is_closed
  expect loaded.household == Household { ..samples.working_family(none), first_month: :jan }
  expect summary.of(loaded).text() == summary_before_loans
}

test "a file can't hold a loan that the form would refuse" {
  saved = encode(Interview(samples.working_family(none, [samples.june_loan(:equal_parts)])))
  (was, edited) =
    each((`"term": 6`, `"term": 13`), (`"term": 6`, `"term": 0`), (`: 1.50`, `: 20.01`))
  expect decode(saved.replace(was, edited).bytes) fails FileError { .. }
}
