// One person's page: their sketch, and everyone whom they name.
import extra/term_ui as ui
import ./dossier { Link }
import ./empire { Empire }
import ./page { Portrait }
import ./person { Person }
import ./sketch { Sketch }
import ./styles { muted }

// Returns the row that's now selected.
pub fn show(empire: Empire, portrait: Portrait, is_bookmarked: Bool, selected: Size) -> Size {
  sketch_panel(portrait.sketch, is_bookmarked)
  links = portrait.dossier.links
  var now_selected = selected
  ui.panel("Kin and partners", padding: (1, 0), () => {
    now_selected = ui.list("links", links.size, selected, i => {
      link_row(empire, portrait.dossier.person, links[i])
    })
  })

  now_selected
}

pub fn sketch_panel(sketch: Sketch, is_bookmarked: Bool) {
  ui.panel(
    if is_bookmarked { "★ {sketch.title}" } else { sketch.title },
    gap: 1,
    padding: (1, 0),
    () => {
      for paragraph in sketch.paragraphs { ui.text(paragraph) }
    },
  )
}

fn link_row(empire: Empire, person: Person, link: Link) {
  other = link.person
  home = if other.lives_with(person) { "at home" } else { "{link.town}, {link.province}" }
  ui.row(gap: 1, () => {
    ui.label(link.title, style: muted, width: :fixed(9))
    ui.label("{other.name()}, {other.years}", width: :weighted(6))
    ui.label(other.occupation(empire), width: :weighted(5))
    ui.label(home, style: muted, width: :weighted(6))
  })
}
