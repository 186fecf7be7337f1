import file_details
import system { FakeDisk }
import ./app { App }
import ./harvest { Harvest }
import ./officer { notes }
import ./samples

test "any interview reads back as it was saved" (family: Household, note: interview.Note) {
  var original = Interview(family)
  for question in original.questions() { original.answer(question, note) }
  if each(false, true) { expect original.close() }
  expect decode(encode(original).bytes) == original
}

// The much-asked family's closed interview, as an earlier build saved it.
const six_answers: [u8] = embed "golden/six_answers.json"

const six_notes: List<Text> = [
  "Fed to the pigs", "They buy some", "From a daughter", "They borrow rice", "They eat maize",
  "A brother helps",
]

test "questions are saved with their weights in milligrams" {
  var finished = Interview(samples.much_asked_family())
  for at, question in finished.questions() { finished.answer(question, six_notes[at]) }
  expect finished.close() and encode(finished).bytes == six_answers

  saved = encode(finished).words().list().join(" ")
  expect saved.contains(
    each(
      `"unaccounted": { "used": "350000000", "available": "500000000" }`,
      `"kept_food_lost": "150000000"`,
      `"free_rice": "400000000"`,
      `"rice_runs_out": { "months": [ "jun", "jul", "aug", "sep" ], "lacking": "278500000" }`,
      `"poor_rice_runs_out": { "months": [ "apr", "may", "jun", "jul", "aug", "sep" ], "lacking": "438500000" }`,
    )
  )
}

test "an answer about rice that's left over is saved with both weights in milligrams" {
  crop = samples.rice_harvest(40, samples.once("nov"))
  var asked = Interview(samples.household_of([samples.growing(crop), samples.eating(11)]))
  [question] = asked.questions() else panic("it's asked one question")
  expect question.text().contains("1,280 kg is kept or bought, but meals come to 1,003.75 kg.")
  asked.answer(question, "Fed to the pigs")
  expect encode(asked)
    .words()
    .list()
    .join(" ")
    .contains(`"rice_left_over": [ "1280000000", "1003750000" ]`)
}

test "a closed file opens closed, with all of its answers" {
  loaded = decode(six_answers)
  expect loaded.is_closed
  expect loaded.questions().filter_map(question => loaded.note_for(question)) == six_notes
}

test "changing a poor harvest opens just its question, until it's changed back" {
  var loaded = decode(six_answers)
  loaded.revise(samples.much_asked_family(rice_in_poor_year: 14))
  expect loaded.open_questions() is [question]
    and question.text().contains("in a poor year, once milled, 470.5 kg is lacking in Apr-Sep")
  usual = loaded.questions()[3]
  expect usual.text().contains("278.5 kg") and loaded.note_for(usual) == "They borrow rice"

  loaded.revise(samples.much_asked_family(rice_in_poor_year: 15))
  expect loaded.open_questions().is_empty()
}

test "a file can't close an interview that has questions" {
  expect not decode(`{"household":{},"is_closed":true}`).is_closed
}

test "a file's one answer doesn't close an interview with two overdrawn harvests" {
  cassava = samples.growing(Harvest { ..samples.paddy(), is_rice: false, kept: samples.units(33) })
  var original = Interview(samples.household_of([cassava, cassava]))
  for at, question in original.questions() {
    if at != 1 { original.answer(question, "A gift") }
  }

  edited = encode(original).replace(`"is_closed": false`, `"is_closed": true`)
  expect edited != encode(original) and not decode(edited.bytes).is_closed

  original.answer(original.questions()[1], "A loan")
  expect original.close() and decode(encode(original).bytes) == original
}

test "an activity that's copied in the file doesn't share the original's answers" {
  var original = Interview(samples.household_of([samples.cassava(12), samples.cassava(12)]))
  original.answer(original.questions()[0], "A gift")
  edited = encode(original).replace(`"id": 2`, `"id": 1`)
  expect edited != encode(original)
  expect notes(App.new(decode(edited.bytes))) == ["A gift", "open, open"]
}

test "a file that's changed and left read-only gets a copy too"
    with Fs, Disk, FileInfo, FileControl = FakeDisk.new() {
  var file = InterviewFile.open("sok.json")
  io.save("sok.json", "Their work")
  file_details.chmod("sok.json", 0o444)
  entered = Interview(samples.farming_family())
  file.save(entered)
  expect InterviewFile.open("sok.copy1.json").interview == entered
  expect io.read_text("sok.json") == "Their work"
}

test "a file can't hold a loan that the form would refuse" {
  saved = encode(Interview(samples.working_family(none, [samples.june_loan(:equal_parts)])))
  (was, edited) =
    each((`"term": 6`, `"term": 13`), (`"term": 6`, `"term": 0`), (`: 1.50`, `: 20.01`))
  expect decode(saved.replace(was, edited).bytes) fails FileError { .. }
}
