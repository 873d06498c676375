// The table of the places beneath one place, with their total.
import extra/term_ui as ui
import extra/tui { Style }
import ./listing { Entry }
import ./page { Directory }
import ./places { Level }
import ./styles { bar, bars, muted, plain, strong }

const number_width = 4
const max_chart_width = 40

// Every column has a fixed width, so that the list lines up with its heading and total whether or
// not it has a scrollbar.
data Columns { label: Size, people: Size, matches: Size, chart: Size }

data Cells { number: Text = "", label: Text = "", people: Text, matches: Text, chart: Text = "" }

const headings = Cells { people: "People", matches: "Matching" }

// Returns the row that's now selected.
pub fn show(directory: Directory, is_filtered: Bool, selected: Size) -> Size {
  rows = directory.listing.rows
  total = directory.listing.total
  most = rows.map(row => row.matches).max() else 0
  var now_selected = selected
  ui.panel(title(total.place.level, rows.size), width: :fill, () => ui.with_size((width, _) => {
    columns = Columns.fitting(width, directory, is_filtered)
    columns.draw(headings, muted)
    now_selected = ui.list("rows", rows.size, selected, i => {
      number = "{rows[i].place.number} "
      chart = bar(rows[i].matches, most, columns.chart)
      style = if rows[i].matches == 0 { muted } else { plain }
      columns.draw(Cells { ..counts(rows[i]), number, label: directory.labels[i], chart }, style)
    })

    columns.draw(Cells { ..counts(total), label: "Total" }, strong)
  }))

  now_selected
}

fn title(level: Level, count: Int) -> Text {
  match level {
    :empire => count.with_noun("province")
    :province => count.with_noun("town")
    :town => count.with_noun("street")
    :street => count.with_noun("household")
    :household | :person => count.with_noun("person", "people")
  }
}

fn counts(entry: Entry) -> Cells {
  Cells { people: entry.people.with_commas(), matches: entry.matches.with_commas() }
}

// The counts get room first, then the labels, and the chart has what's left.
fn Columns.fitting(width: Size, directory: Directory, is_filtered: Bool) -> Columns {
  total = counts(directory.listing.total)
  people = max(total.people.size, headings.people.size) + 1
  matches = if is_filtered { max(total.matches.size, headings.matches.size) + 1 } else { 0 }

  // One cell goes before the chart, and one is kept for the scrollbar.
  room = max(width - number_width - people - matches - 2, 0)
  longest = directory.labels.map(label => tui.display_width(label)).max() else 0
  label = min(room, longest + 1)
  has_chart = directory.listing.total.place.level != :household
  chart = if has_chart { min(room - label, max_chart_width) } else { 0 }
  Columns { label, people, matches, chart }
}

fn Columns.draw(self, cells: Cells, style: Style) {
  ui.row(() => {
    ui.label(cells.number, style: muted, align: :right, width: :fixed(number_width))
    ui.label(cells.label, style: style, width: :fixed(@label))
    ui.label(cells.people, style: style, align: :right, width: :fixed(@people))
    ui.label(cells.matches, style: style, align: :right, width: :fixed(@matches))
    ui.label(" {cells.chart}", style: bars, width: :fixed(@chart + 1))
  })
}
