// A page of text, which is the same on the screen and on paper.
import printf
import unicode
import extra/tui { Run }

const paper_width = 80

pub type Tone = plain | heading | alert
pub data Line { text: Text, tone: Tone }
pub type Report { pub readonly lines: List<Line> = [] }

pub fn Report.new() -> Report { Report {} }

pub fn Report.add(edit self, take text: Text, tone: Tone = :plain) {
  @lines.push(Line { text, tone })
}

pub fn Report.add_heading(edit self, title: Str) {
  if not @lines.is_empty() { @add("") }
  @add(title, :heading)
}

// The first cell of a row is its name, and the others are figures. A remark follows them.
pub data TableRow { cells: List<Text>, remark: Text = "", tone: Tone = :plain }

pub fn Report.add_table(edit self, rows: [TableRow]) {
  alignments: List<unicode.Align> =
    List.filled_by(rows[0].cells.size, at => if at == 0 { :left } else { :right })
  for at, line in unicode.format_table(rows.map(row => row.cells), alignments).lines() {
    @add("{line}  {rows[at].remark}".trim_end(), rows[at].tone)
  }
}

// Names and answers are anyone's text, so they can't be allowed to control a terminal.
pub fn Report.text(self) -> Text {
  var printed = ""
  for line in @lines {
    if line.text.is_empty() {
      printed.add("\n")
      continue
    }

    for row in tui.wrap([Run { text: printf.replace_control_chars(line.text) }], paper_width) {
      printed.add("{row.map(run => run.text).join("").trim_end()}\n")
    }
  }

  printed
}
