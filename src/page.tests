// Someone who printed a sketch must find the same person there with any later version. So if a
// pinned text or number here no longer matches, mend the code, and leave the pin as it is.
import fnv
import ./census { bed_count, find, rank }
import ./charter { Draft }
import ./listing { Entry }
import ./lore
import ./places { trail_to }
import ./profile { Share }
import ./samples {
  AnyCharter, full_empire, in_any_case, left_handed_bell_founders, numbered_empire, some_filter,
  someone,
}
import ./wording { counted }

table Pinned | fingerprint: Str {
  sample     | "18351051586979901898"
  moon       | "16278214357380701050"
  smallest   | "7509889996883132358"
  largest    | "2564756630595046515"
}

const golden = embed "golden/"

fn Pinned.empire(self) -> Empire {
  match self {
    :sample => full_empire()
    :moon => Empire.new(
      Draft { seed: "Old Moon ☾", peoples: "Élves, Giants", trades: "farmer, witch, spy" }.parse()
    )
    :smallest => numbered_empire("1", 1, 1)
    :largest => numbered_empire("87687", 10, 30)
  }
}

fn fingerprint(lines: [Text]) -> Text { "{fnv.hash_64(lines.join("\n"))}" }

// Returns people at even steps through those whom the filter admits, from the first to the last.
fn spread(empire: Empire, filter: Filter, count: Int) -> List<Bed> {
  last = rank(empire, filter, bed_count(empire)) - 1
  List.filled_by(count, i => find(empire, filter, last * i / (count - 1)))
}

fn counts(entry: Entry) -> Text { "{entry.matches} of {entry.people}" }

fn listed(shares: [Share]) -> Text { shares.map(share => "{share.name} {share.count}").join(", ") }

// All that a page says, except that a table's rows after the first are only a fingerprint.
fn transcript(empire: Empire, page: Page) -> List<Text> {
  var lines: List<Text> = ["# {page.names.join(" › ")}"]
  match page.body {
    :directory(Directory { listing, labels, profile }) => {
      rows = List.filled_by(labels.size, i => {
        "{listing.rows[i].place.number}. {labels[i]}: {counts(listing.rows[i])}"
      })

      lines += ["{counts(listing.total)} in {rows.size} rows ({fingerprint(rows)})", rows[0]]
      if profile is some(panel) {
        lines += [panel.description, listed(panel.peoples), listed(panel.trades)]
      }
    }
    :portrait(Portrait { dossier, sketch }) => {
      lines += [sketch.title] + sketch.paragraphs(:game_master)
      for link in dossier.links {
        other = link.person
        lines.push(
          "- {link.title} {other.name()}, {other.years}, {other.kind(empire)}, "
            + "in bed {other.bed} in {link.town}, {link.province}"
        )
      }
    }
  }

  lines.map(line => "{line.trim()}") + [""]
}

// The pages of the first and last people, a child, and one of the rarest, with the way down to
// them.
fn pinned_pages(empire: Empire) -> Text {
  (everyone, rare) = (Filter.everyone(), left_handed_bell_founders(empire))
  child = spread(empire, everyone.with_answer(:age, 0), 3)[1]
  var pages =
    spread(empire, everyone, 2).map(bed => Page.of(empire, trail_to(empire, bed), everyone))
  for (bed, filter) in [(child, everyone), (spread(empire, rare, 4)[1], rare)] {
    trail = trail_to(empire, bed)
    for size in 1..=trail.size { pages.push(Page.of(empire, copy trail[..size], filter)) }
  }

  pages.flat_map(page => transcript(empire, page)).join("\n")
}

// A little about many places and people: every town's name and size, and people all over.
fn pinned_facts(empire: Empire) -> Text {
  var facts = List<Text>()
  for province in Place.whole(empire).parts(empire) {
    towns = province.parts(empire)
    for i, name in part_names(empire, towns) { facts.push("{name} {towns[i].households()}") }
  }

  for household in 0..empire.households by 49_999 {
    for bed in household * 6..household * 6 + 6 {
      if not Filter.everyone().admits(census.traits_of(empire, bed)) { continue }
      person = Person.in_bed(empire, bed)
      facts.push("{person.name()} {person.years} {person.role} {person.traits.answers[..]}")
    }
  }

  fingerprint(facts)
}

test "pages from all over an empire read as they did in the first version" {
  set_time_limit(120s)
  pinned = each(Pinned.all)
  (_, text) = golden.first_where(file => file.0 == "{pinned.name}.txt") else panic("it has a file")
  expect pinned_pages(pinned.empire()).lines() == text.utf8_lossy().lines()
}

test "every town, and people all over, are as they were in the first version" {
  set_time_limit(120s)
  pinned = each(Pinned.all)
  expect pinned_facts(pinned.empire()) == pinned.fingerprint
}

// The pages above use only some of the phrases.
test "no phrase has been added, moved or reworded" {
  of_people = lore.looks + lore.manners + lore.wishes + lore.secrets
  of_circles = lore.family_matters + lore.ventures + lore.schemes
  of_places = lore.landscapes + lore.sites + lore.street_scenes
  expect fingerprint(of_people + of_circles + of_places) == "9171547890843066687"
}

// The new names are longer, and sort the other way.
fn respelled(empire: Empire) -> Empire {
  charter = empire.charter
  peoples = List.filled_by(charter.peoples.size, i => "Élder Kin {99 - i}").join(",")
  trades = List.filled_by(charter.trades.size, i => "odd-jobber {99 - i}").join(",")
  Empire.new(Draft { seed: charter.seed, peoples, trades }.parse())
}

// A street may be named after a trade, so the names of streets are left out.
fn without_spelling(page: Page) -> (List<Text>, Listing?, List<Person>, List<Text>) {
  names = copy page.names.first_items(3)
  match page.body {
    :directory(directory) => (names, directory.listing, [], [])
    :portrait(Portrait { dossier, sketch }) => {
      people = [dossier.person] + dossier.links.map(link => link.person)
      (names, none, people, [sketch.title] + sketch.paragraphs(:game_master)[1..])
    }
  }
}

test "respelling the peoples and trades changes no place, count, person or story" (
  charter: AnyCharter,
  draw: u32,
) {
  set_time_limit(120s)
  empire = charter.empire()
  (trail, filter) = (trail_to(empire, someone(empire, draw)), some_filter(empire, draw))
  for size in [draw % 5 + 1, 6] {
    expect without_spelling(Page.of(respelled(empire), copy trail[..size], filter))
      == without_spelling(Page.of(empire, copy trail[..size], filter))
  }
}

test "a people has one the before its name, on every page and in every count" (
  capitals: u32,
  kind: u8,
  draw: u32,
) {
  set_time_limit(120s)
  (typed, article) = [
    ("the fen", ""),
    ("the", ""),
    ("the\u{a0}fen", ""),
    ("theran", "the "),
    ("folk of the fen", "the "),
  ][kind % 5]
  people = in_any_case(typed, capitals)
  empire = Empire.new(Draft { peoples: people, trades: "smith" }.parse())
  filter = Filter.everyone().with_answer(:people, 0)
  expect counted(empire, filter, 2) == "2 residents of {article}{people}"

  trail = trail_to(empire, someone(empire, draw))
  texts = [draw % 5 + 1, 6].map(size => {
    transcript(empire, Page.of(empire, copy trail[..size], filter)).join("\n")
  })

  expect texts[1].contains("smith of {article}{people}, aged")
  expect not texts.any(text => text.lower_ascii().contains("the the "))
}
