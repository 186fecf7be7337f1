// The styles and small pieces that every screen shares.
import extra/term_ui as ui
import extra/tui { Style }
import ./app { Dialog }
import ./currency { Currency }

pub const heading = Style { color: :cyan, bold: true }
pub const alert = Style { color: :red, bold: true }
pub const muted = Style { dim: true }

pub fn warning_line(warning: Str) {
  if not warning.is_empty() { ui.text(warning, style: alert) }
}

// The line of keys names the currency that `$` would switch to.
pub fn offer_switch(edit shown: Currency) {
  if ui.is_pressed(:char('$'), help: shown.other().name) { shown = shown.other() }
}

// Asks before something is deleted, and closes `dialog` at either answer. Returns true for yes.
pub fn confirm_removal(name: Str, edit dialog: Dialog?) -> Bool {
  var is_confirmed = false
  ui.dialog("remove", "Delete {name}?", () => {
    if ui.is_pressed(:char('y'), help: "delete it") { (dialog, is_confirmed) = (none, true) }
    if ui.is_pressed(:char('n'), help: "keep it") or ui.is_pressed(:escape) { dialog = none }
    ui.key_help()
  })

  is_confirmed
}
