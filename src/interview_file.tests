import ./harvest { Harvest }
import ./samples

test "any interview reads back as it was saved" (family: Household, note: interview.Note) {
  var original = Interview(family)
  for question in original.questions() { original.answer(question, note) }
  if each(false, true) { expect original.close() }
  expect decode(encode(original).bytes) == original
}

test "a file can't close an interview that has questions" {
  expect not decode(`{"household":{},"is_closed":true}`).is_closed
}

test "a file's one answer doesn't close an interview with two overdrawn harvests" {
  cassava = samples.growing(Harvest { ..samples.paddy(), is_rice: false, kept: samples.units(33) })
  var original = Interview(samples.household_of([cassava, cassava]))
  for at, question in original.questions() {
    if at != 1 { original.answer(question, "A gift") }
  }

  edited = encode(original).replace(`"is_closed": false`, `"is_closed": true`)
  expect edited != encode(original) and not decode(edited.bytes).is_closed

  original.answer(original.questions()[1], "A loan")
  expect original.close() and decode(encode(original).bytes) == original
}
