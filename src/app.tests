import ./officer { add_cassava, enter, reopen }
import ./samples { UpTo3 }

table Change | label: Str       | typed: Str {
  oversold   | "Sold"           | "12"
  all_sold   | "Sold"           | "10"
  half_sold  | "Sold"           | "5"
  better     | "In a poor year" | "11"
  same       | "In a poor year" | "same"
  renamed    | "Name"           | "Manioc"
  named_back | "Name"           | "Cassava"
}

type Step = add | change(UpTo3, Change) | delete(UpTo3) | answer(UpTo3) | reopen

test "each activity shows just the answers that were given for it" (steps: List<Step>) {
  // What was said about each activity is kept beside it, and goes when it does.
  var state = App.new(Interview()), said = List<Map<Text, Text>>()
  start: List<Step> = [:add, :add, :answer(each(0, 1))]
  for turn, step in start + steps.first_items(20) {
    match step {
      :add => {
        add_cassava(edit state)
        said.push(Map())
      }
      :change(at, change) => if at < said.size {
        state.edit_activity(at)
        enter(edit state, at, change.label, change.typed)
      }
      :delete(at) => if at < said.size {
        state.selected_activity = at
        state.remove_activity()
        _ = said.remove(at)
      }
      :answer(at) => for question in state.interview.questions() {
        if questions.source_of(question, state.interview.household) == at {
          state.interview.answer(question, "Said at {turn}")
          said[at][question.text()] = "Said at {turn}"
        }
      }
      :reopen => reopen(edit state)
    }

    for question in state.interview.questions() {
      at = questions.source_of(question, state.interview.household) else continue
      expect state.interview.note_for(question) == said[at].get(question.text())
      expect state.interview.open_questions().has(question) != said[at].has(question.text())
    }
  }
}
