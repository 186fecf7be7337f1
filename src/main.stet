// budget FILE [--summary] [--dollars]
//
// Interviews a household about its year. The interview is saved in FILE after each entry, and if
// FILE is already there, it carries on from it.
import cli
import io
import screen_io { ScreenIo }
import system
import terminal
import extra/term_ui as ui
import ./app { App }
import ./currency { Currency }
import ./interview_file { FileError, InterviewFile }
import ./summary
import ./view

// Interviews a household about its year, and keeps the interview in FILE.
data Options {
  file: cli.File,
  summary: Bool,  // print the household summary instead
  dollars: Bool,  // show the money tables in dollars
}

Options is cli.Cli { file as "FILE" }

// How long the program has to finish after a signal such as SIGTERM.
const time_to_stop = 5s
const save_interval = 250ms

// Nothing here uses Alt, so Esc and a quick second key are two keys.
const screen_options = ui.Options { uses_mouse: false, uses_alt: false }

type State { app: App, file: InterviewFile }

// The family is waiting, so the interview goes on after a failure, and the save is tried again.
fn autosave(edit state: State) {
  if not ui.every("save", save_interval) { return }
  state.file.save(state.app.interview) catch e {
    state.app.save_warning = "Not saved: {e.message}"
    return
  }

  state.app.save_warning.clear()
  if state.file.is_copy() {
    name = (state.file.path().name() else panic("a copy has a name")).bytes.utf8_lossy()
    state.app.save_warning = "Another program has changed the file, so this is saved in {name}"
  }
}

// Takes over the terminal, runs the view until it ends, and then puts the terminal back.
fn run_on_screen(edit state: State) -> ui.Ending {
  (ending, received) = terminal.full_screen(time_to_stop, screen => with ScreenIo = screen.io() {
    ui.run(edit state, screen_options, (edit draft, edit provider) => with ui.View = edit provider {
      view.show(edit draft.app)
      autosave(edit draft)
    })
  })

  // If a signal stopped the program, it exits by that signal once main has returned.
  if received is some(signal) { Signals.exit_with_signal(signal) }
  ending
}

fn complain(message: Str) -> u8 { io.report(1, "budget: {system.unquoted_line(message)}") }

fn run_interview(take file: InterviewFile, shown: Currency) -> u8 {
  var state = State { app: App.new(file.interview, shown), file }
  ending = run_on_screen(edit state) catch e { return complain("can't use the terminal: {e}") }
  state.file.save(state.app.interview) catch e {
    Console.print(interview_file.encode(state.app.interview))
    return complain("can't save the interview, so it's printed above: {e.message}")
  }

  if state.file.is_copy() {
    path = state.file.path().display()
    return complain("another program has changed the file, so the interview is saved in {path}")
  }

  match ending {
    :quit => 0
    :interrupted => 130  // as a shell reports Ctrl-C
  }
}

fn print_summary(file: InterviewFile, shown: Currency) -> u8 {
  if not file.exists() { return complain("there's no such interview") }
  io.write_stdout(summary.of(file.interview, shown).text()) catch e {
    return complain("output was lost: {e}")
  }

  0
}

fn main() -> u8 {
  options = cli.read<Options>("budget") catch e { return cli.report(e) }

  // A family's finances are nobody else's business.
  system.private_file_modes()
  file = InterviewFile.open(options.file.setting()) catch e { return complain(e.message) }
  shown: Currency = if options.dollars { :dollars } else { :riel }
  if options.summary { print_summary(file, shown) } else { run_interview(file, shown) }
}
