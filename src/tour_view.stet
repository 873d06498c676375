// The screen for exploring an empire, and its keys.
import extra/term_ui as ui
import extra/tui { Run }
import ./directory_view
import ./styles { heading }
import ./tour { Tour }

pub fn show(edit tour: Tour) {
  breadcrumbs(tour.names)
  tour.select(directory_view.show(tour.directory, tour.selected))
  if ui.is_pressed(:enter) or ui.is_pressed(:right) { tour.open_selected() }
  if ui.is_pressed(:left) or ui.is_pressed(:escape) { tour.go_up() }
}

// If the whole trail doesn't fit, the largest places are left out.
fn breadcrumbs(names: [Text]) {
  ui.with_size(height: :fixed(1), (columns, _) => {
    last = names.size - 1
    first = last.partition_point(i => tui.display_width(names[i..].join(" › ")) + 5 > columns)
    above = names[first..last].map(name => "{name} › ").join("")
    lead = if first > 0 { " … › " } else { " " }
    ui.styled_text(
      [Run { text: lead + above }, Run { text: names[last], style: heading }],
      wraps: false,
    )
  })
}
