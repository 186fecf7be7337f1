// The frame around every screen, and the two that only show a report. The other screens have their
// keys in home_view.stet, form_view.stet and questions_view.stet. This runs again after every key,
// so the state is changed only inside handlers.
import extra/term_ui as ui
import extra/tui { Style }
import ./app { App }
import ./form_view
import ./home_view
import ./look
import ./questions_view
import ./report { Report, Tone }
import ./rice_report
import ./summary

pub fn show(edit state: App) {
  ui.row(gap: 1, padding: (1, 0), style: Style { reverse: true, bold: true }, () => {
    ui.label(state.interview.household.title(), width: :fill)
    ui.label(state.interview.status())
  })

  ui.column(height: :fill, padding: (1, 0), () => {
    match state.screen {
      :home => home_view.show(edit state)
      :form(page) => form_view.show(edit state, page)
      :questions => questions_view.show(edit state)
      :summary => {
        show_report(edit state, summary.of(state.interview, state.currency))
        look.offer_switch(edit state.currency)
      }
      :rice => show_report(edit state, rice_report.of(state.interview.household))
    }

    look.warning_line(state.warning)
    look.warning_line(state.save_warning)
    if state.screen is :form(page) { form_view.key_help(state, page) } else { ui.key_help() }
  })
}

table style_of(tone: Tone) -> Style {
  :plain   => Style {}
  :heading => look.heading
  :alert   => look.alert
}

fn show_report(edit state: App, page: Report) {
  ui.scroll_list(
    "report",
    page.lines.size,
    at => ui.text(page.lines[at].text, style: style_of(page.lines[at].tone)),
  )
  if ui.is_pressed(:char(' '), help: "more") {
    ui.scroll_to("report", max(ui.visible_items("report").1 - 1, 0))
  }

  if ui.is_pressed(:escape, help: "back") { state.go_to(:home) }
}
