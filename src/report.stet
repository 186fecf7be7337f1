// A page of text, which is the same on the screen and on paper.
import printf
import unicode
import extra/tui { Run }

const paper_width = 80

// The smallest screen is as wide as paper, but has margins and a scroll bar.
const table_width = paper_width - 4

pub type Tone = plain | heading | alert
pub data Line { text: Text, tone: Tone }
pub type Report { pub readonly lines: List<Line> = [] }

pub fn Report.new() -> Report { Report {} }

pub fn Report.add(edit self, take text: Text, tone: Tone = :plain) {
  @lines.push(Line { text, tone })
}

pub fn Report.add_heading(edit self, title: Str) {
  if not @lines.is_empty() { @add("") }
  @add(title, :heading)
}

// The first cell of a row is its name, and the others are figures. A remark follows them.
pub data TableRow { cells: List<Text>, remark: Text = "", tone: Tone = :plain }

fn without_name(row: TableRow) -> List<Text> { [Text("")] + row.cells[1..] }

fn aligned(cells: [List<Text>]) -> Text {
  alignments: List<unicode.Align> =
    List.filled_by(cells[0].size, at => if at == 0 { :left } else { :right })
  unicode.format_table(cells, alignments)
}

// A name that would leave no room for the figures has a line of its own above them.
pub fn Report.add_table(edit self, rows: [TableRow]) {
  figures_width = unicode.display_width(aligned(rows.map(without_name)).lines()[0])
  room = max(table_width - figures_width, 0)
  is_long = rows.map(row => unicode.display_width(row.cells[0]) > room)
  cells = List.filled_by(rows.size, at => if is_long[at] {
    without_name(rows[at])
  } else {
    rows[at].cells
  })

  for at, line in aligned(cells).lines() {
    if is_long[at] { @add(rows[at].cells[0], rows[at].tone) }
    @add("{line}  {rows[at].remark}".trim_end(), rows[at].tone)
  }
}

// Names and answers are anyone's text, so they can't be allowed to control a terminal.
pub fn Report.text(self) -> Text {
  var printed = ""
  for line in @lines {
    if line.text.is_empty() {
      printed.add("\n")
      continue
    }

    for row in tui.wrap([Run { text: printf.replace_control_chars(line.text) }], paper_width) {
      printed.add("{row.map(run => run.text).join("").trim_end()}\n")
    }
  }

  printed
}
