// One person's page: their sketch, and everyone whom they name.
import extra/term_ui as ui
import extra/tui { Run }
import ./dossier { Link }
import ./empire { Empire }
import ./note { Note }
import ./page { Portrait }
import ./person { Person }
import ./sketch { Audience, Sketch }
import ./styles { heading, muted }

// Returns the row that's now selected.
pub fn show(
  empire: Empire,
  portrait: Portrait,
  is_bookmarked: Bool,
  note: Note?,
  audience: Audience,
  selected: Size,
) -> Size {
  links = portrait.dossier.links
  var now_selected = selected
  ui.with_size((columns, rows) => {
    sketch_panel(portrait.sketch, is_bookmarked, note, audience, columns, rows)
    ui.panel("Kin and partners", padding: (1, 0), () => {
      now_selected = ui.list("links", links.size, selected, i => {
        link_row(empire, portrait.dossier.person, links[i])
      })
    })
  })

  now_selected
}

// It shares `rows` with a list in another panel.
pub fn sketch_panel(
  sketch: Sketch,
  is_bookmarked: Bool,
  note: Note?,
  audience: Audience,
  columns: Size,
  rows: Size,
) {
  claim before Sketch.paragraphs(_, reader) { reader == audience }
  claim if audience == :players { sketch_and_note never called }

  title = if is_bookmarked { "★ {sketch.title}" } else { sketch.title }
  texts = sketch.paragraphs(audience)
  ui.panel(title, padding: (1, 0), () => if audience == :game_master and note is some(shown) {
    // Each panel has a border, this one has padding, and the list needs a row.
    sketch_and_note(texts, shown, max(columns - 4, 1), rows - 5)
  } else {
    paragraphs(texts, gap: 1, height: :auto)
  })
}

// If they don't both fit, the gaps go first, and then the end of the sketch.
fn sketch_and_note(texts: [Text], note: Note, columns: Size, rows: Int) {
  runs = [Run { text: "Note: ", style: heading }, Run { text: note.text }]
  room: Size = max(rows - tui.wrap(runs, columns).size, 0)
  spaced_rows = texts.sum(text => tui.wrap([Run { text }], columns).size + 1)
  gap: Size = if spaced_rows <= room { 1 } else { 0 }
  ui.column(gap: gap, () => {
    paragraphs(texts, gap, height: :at_most(room))
    ui.styled_text(runs)
  })
}

fn paragraphs(texts: [Text], gap: Size, height: ui.Length) {
  ui.column(height: height, gap: gap, () => {
    for text in texts { ui.text(text) }
  })
}

fn link_row(empire: Empire, person: Person, link: Link) {
  other = link.person
  home = if other.lives_with(person) { "at home" } else { "{link.town}, {link.province}" }
  ui.row(gap: 1, () => {
    ui.label(link.title, style: muted, width: :fixed(9))
    ui.label("{other.name()}, {other.years}", width: :weighted(6))
    ui.label(other.occupation(empire), width: :weighted(5))
    ui.label(home, style: muted, width: :weighted(6))
  })
}
