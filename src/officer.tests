// What the tests of answers do to an interview, without a screen or a disk.
import ./app { App }
import ./interview_file { decode, encode }
import ./questions

// The answers that each activity shows.
pub fn notes(state: App) -> List<Text> {
  var shown = state.interview.household.activities.map(_ => List<Text>())
  for question in state.interview.questions() {
    at = questions.source_of(question, state.interview.household) else continue
    shown[at].push(state.interview.note_for(question) else "open")
  }

  shown.map(given => given.join(", "))
}

pub fn reopen(edit state: App) { state = App.new(decode(encode(state.interview).bytes)) }

pub fn enter(edit state: App, at: Size, label: Str, entry: Str) {
  state.row =
    state.rows(:activity(at)).find_where(row => row.label == label) else panic("no such row")
  state.typed = entry
  state.enter_row(:activity(at))
  expect state.warning.is_empty()
}

pub fn add_cassava(edit state: App) {
  at = state.interview.household.activities.size
  state.add_activity(:other_harvest)
  for (label, entry) in [("Name", "Cassava"), ("Harvested", "10"), ("Sold", "12")] {
    enter(edit state, at, label, entry)
  }
}
