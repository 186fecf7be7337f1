import ./app { App }
import ./harvest { Harvest }
import ./questions
import ./samples

test "any interview reads back as it was saved" (family: Household, note: interview.Note) {
  var original = Interview(family)
  for question in original.questions() { original.answer(question, note) }
  if each(false, true) { expect original.close() }
  expect decode(encode(original).bytes) == original
}

test "a file can't close an interview that has questions" {
  expect not decode(`{"household":{},"is_closed":true}`).is_closed
}

test "a file's one answer doesn't close an interview with two overdrawn harvests" {
  cassava = samples.growing(Harvest { ..samples.paddy(), is_rice: false, kept: samples.units(33) })
  var original = Interview(samples.household_of([cassava, cassava]))
  for at, question in original.questions() {
    if at != 1 { original.answer(question, "A gift") }
  }

  edited = encode(original).replace(`"is_closed": false`, `"is_closed": true`)
  expect edited != encode(original) and not decode(edited.bytes).is_closed

  original.answer(original.questions()[1], "A loan")
  expect original.close() and decode(encode(original).bytes) == original
}

type Place = Int where 0 <= it <= 3

table Change | label: Str       | typed: Str {
  oversold   | "Sold"           | "12"
  all_sold   | "Sold"           | "10"
  half_sold  | "Sold"           | "5"
  better     | "In a poor year" | "11"
  same       | "In a poor year" | "same"
  renamed    | "Name"           | "Manioc"
  named_back | "Name"           | "Cassava"
}

type Step = add | change(Place, Change) | delete(Place) | answer(Place) | reopen

fn App.enter(edit self, at: Size, label: Str, entry: Str) {
  @row = @rows(:activity(at)).find_where(row => row.label == label) else panic("no such row")
  @typed = entry
  @enter_row(:activity(at))
  expect @warning.is_empty()
}

fn App.add_cassava(edit self) {
  at = @interview.household.activities.size
  @add_activity(:other_harvest)
  for (label, entry) in [("Name", "Cassava"), ("Harvested", "10"), ("Sold", "12")] {
    @enter(at, label, entry)
  }
}

// A question's words, without the number that it has among others like it.
fn wording(question: questions.Question) -> Text {
  (name, words) = question.text().cut(':')
  (first, rest) = (words else "").cut_text("of these too,")
  "{name}:{rest else first}"
}

test "each activity shows just the answers that were given for it" (steps: List<Step>) {
  // What was said about each activity is kept beside it, and goes when it does.
  var state = App.new(Interview()), said = List<Map<Text, Text>>()
  start: List<Step> = [:add, :add, :answer(each(0, 1))]
  for turn, step in start + steps.first_items(20) {
    match step {
      :add => {
        state.add_cassava()
        said.push(Map())
      }
      :change(at, change) => if at < said.size {
        state.edit_activity(at)
        state.enter(at, change.label, change.typed)
      }
      :delete(at) => if at < said.size {
        state.selected_activity = at
        state.remove_activity()
        _ = said.remove(at)
      }
      :answer(at) => for question in state.interview.questions() {
        if questions.source_of(question, state.interview.household) == at {
          state.interview.answer(question, "Said at {turn}")
          said[at][wording(question)] = "Said at {turn}"
        }
      }
      :reopen => state = App.new(decode(encode(state.interview).bytes))
    }

    for question in state.interview.questions() {
      at = questions.source_of(question, state.interview.household) else continue
      expect state.interview.note_for(question) == said[at].get(wording(question))
      expect state.interview.open_questions().has(question) != said[at].has(wording(question))
    }
  }
}
