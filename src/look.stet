// The styles and small pieces that every screen shares.
import extra/term_ui as ui
import extra/tui { Style }

pub const heading = Style { color: :cyan, bold: true }
pub const alert = Style { color: :red, bold: true }
pub const muted = Style { dim: true }

pub fn warning_line(warning: Str) {
  if not warning.is_empty() { ui.text(warning, style: alert) }
}
