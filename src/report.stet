// A page of text, which is the same on the screen and on paper.
import unicode

pub type Tone = plain | heading | alert
pub data Line { text: Text, tone: Tone }
pub type Report { pub readonly lines: List<Line> = [] }

pub fn Report.new() -> Report { Report {} }

pub fn Report.add(edit self, take text: Text, tone: Tone = :plain) {
  @lines.push(Line { text, tone })
}

pub fn Report.add_heading(edit self, title: Str) {
  if not @lines.is_empty() { @add("") }
  @add(title, :heading)
}

// The first cell of a row is its name, and the others are figures.
pub data TableRow { cells: List<Text>, tone: Tone = :plain }

pub fn Report.add_table(edit self, rows: [TableRow]) {
  alignments: List<unicode.Align> =
    List.filled_by(rows[0].cells.size, at => if at == 0 { :left } else { :right })
  for at, line in unicode.format_table(rows.map(row => row.cells), alignments).lines() {
    @add(line, rows[at].tone)
  }
}
