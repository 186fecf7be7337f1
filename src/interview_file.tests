test "any interview reads back as it was saved" (family: Household, note: interview.Note) {
  var original = Interview(family)
  for question in original.questions() { original.answer(question, note) }
  if each(false, true) { expect original.close() }
  expect decode(encode(original).bytes) == original
}

test "a file can't close an interview that has questions" {
  expect not decode(`{"household":{},"is_closed":true}`).is_closed
}
