// The questions that the family's stories raise, and a place to write down each answer.
import extra/term_ui as ui
import extra/tui { Style }
import ./app { App }
import ./look
import ./questions { Question }

pub fn show(edit state: App) {
  raised = state.interview.questions()
  if raised.is_empty() {
    ui.text("\nThe family's stories agree, so there's nothing to ask.")
    ui.spacer()
  } else {
    ui.text("Correct the figures, or write down how the family explains them.", style: look.heading)
    state.row = ui.list(
      "questions",
      raised.size,
      state.row,
      at => show_question(questions.text_at(raised, at), state.interview.note_for(raised[at])),
    )
    selected = raised[state.row]
    if ui.is_pressed(:enter, help: "write the answer") { state.begin_answer(selected) }
    if questions.source_of(selected, state.interview.household) is some(at)
        and ui.is_pressed(:char('e'), help: "edit the figures") {
      state.edit_activity(at)
    }

    if state.dialog is :answer {
      answer_dialog(edit state, selected, questions.text_at(raised, state.row))
    }
  }

  if ui.is_pressed(:escape, help: "back") { state.go_to(:home) }
}

fn show_question(wording: Str, note: Text?) {
  ui.row(() => {
    ui.label(
      if note is none { "[ ]" } else { "[x]" },
      style: if note is none { look.alert } else { Style {} },
      width: :fixed(4),
    )
    ui.column(width: :fill, () => {
      ui.text(wording)
      if note is some(written) { ui.text("Answer: {written}", style: Style { color: :green }) }
    })
  })
}

fn answer_dialog(edit state: App, question: Question, wording: Str) {
  ui.dialog("answer", "What does the family say?", width: :percent(90), gap: 1, () => {
    ui.text(wording)
    if ui.text_input("note", edit state.typed, max_rows: 4) { state.finish_answer(question) }
    if ui.is_pressed(:escape) { state.dialog = none }
    ui.label("enter save  escape cancel", style: look.muted)
  })
}
