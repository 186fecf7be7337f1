test "any interview reads back as it was saved" (family: Household, note: interview.Note) {
  var original = Interview(family)
  for question in original.questions() { original.answer(question, note) }
  expect decode(encode(original).bytes) == original
}
