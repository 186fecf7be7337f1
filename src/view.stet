// What the screen shows, and what each key does. This runs again after every key, so the state is
// changed only inside handlers.
import extra/term_ui as ui
import extra/tui { Style }
import ./app { App }
import ./form_view
import ./home_view
import ./look

pub fn show(edit state: App) {
  ui.label(" {state.household.title()}", style: Style { reverse: true, bold: true })
  ui.column(height: :fill, padding: (1, 0), () => {
    match state.screen {
      :home => home_view.show(edit state)
      :form(page) => form_view.show(edit state, page)
    }

    look.warning_line(state.warning)
    if not state.save_failure.is_empty() { look.warning_line("Not saved: {state.save_failure}") }
    ui.key_help()
  })
}
