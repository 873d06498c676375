import ./address { Address }
import ./census { Bed }
import ./dossier { Dossier }
import ./note { Note }
import ./person { Person }
import ./samples { AnyCharter, fiandir, full_empire, printout_in, printout_of, someone }
import ./sketch { Sketch }
import /test/lists { numbered }

fn headings(bookmarks: Bookmarks) -> List<Text> {
  of(bookmarks, :game_master).lines().filter(line => line.starts_with("#")).map(line => "{line}")
}

test "no bookmarks print nothing" { expect of(Bookmarks.new(), each(Audience.all)) == "" }

test "sketches print in the order they were picked, under their empire" {
  var bookmarks = Bookmarks.new()
  for bed in [1, 2, 0] { _ = bookmarks.add(full_empire(), bed) }
  bookmarks.remove(1)
  expect headings(bookmarks)
    == ["# Empire of Woramfen", "## Momeo Pelanga (1.1.1.1.2)", "## Kolua Maikehu (1.1.1.1.1)"]
  expect of(bookmarks, :game_master).contains("- Seed: nowhere\n- Peoples: Vessari, Orrow,")
  expect of(bookmarks, :game_master).lines().all(line => line.size <= 78 or line.starts_with("- "))
}

test "the same bed in another empire is another person" {
  var bookmarks = Bookmarks.new()
  expect bookmarks.add(full_empire(), 0) == 0 and bookmarks.add(full_empire("moon"), 0) == 1
  expect headings(bookmarks).map(line => line.starts_with("# ")) == [true, false, true, false]
}

test "every word of every sketch is printed, under its own empire, as the empires alternate" {
  var bookmarks = Bookmarks.new(), expected = List<Text>()
  for (seed, bed) in [("nowhere", 2), ("moon", 0), ("nowhere", 1)] {
    empire = full_empire(seed)
    _ = bookmarks.add(empire, bed)
    sketch = Sketch.of(empire, Dossier.of(empire, bed))
    expected += [charter_block(empire, :game_master), "##", sketch.title]
      + sketch.paragraphs(:game_master)
    expected += sketch.named.map(link => whereabouts(link))
  }

  expect of(bookmarks, :game_master).words().list() == expected.join(" ").words().list()
}

test "a long list of bookmarks is printed to its end" {
  var bookmarks = Bookmarks.new()
  for household in 0..50 { _ = bookmarks.add(full_empire(), household * 6) }
  expect bookmarks.items.size == 50
  expect headings(bookmarks)[1..] == bookmarks.items.map(item => "## {item.sketch.title}")
}

fn expect_same_charter_when_retyped(draft: Draft) {
  charter = draft.parse() catch _ { return }
  lines = charter_block(Empire.new(charter), :game_master).lines()
  retyped = Draft {
    seed: lines[2].trim_prefix("- Seed: "),
    peoples: lines[3].trim_prefix("- Peoples: "),
    trades: lines[4].trim_prefix("- Trades: "),
  }

  expect lines.size == 5 and retyped.parse() == charter
}

test "what's printed above the sketches opens their empire again" (typed: Text) {
  expect_same_charter_when_retyped(Draft { seed: "{typed}a{typed}" })
  expect_same_charter_when_retyped(Draft {
    peoples: "{typed}a,{typed}b",
    trades: "a{typed},b{typed}",
  })
}

test "odd spaces and marks survive being printed and typed again" {
  odd = each(" ", "\t", "\n", "\u{a0}", "\u{3000} ", ", ", "- Seed: ", "e\u{301}", "☾")
  expect_same_charter_when_retyped(Draft { seed: "{odd}a{odd}b{odd}", trades: "{odd}a{odd}b{odd}" })
}

// The sample has two towns named Wenwold, 3.30 and 5.33.
test "a printed sketch says which town it means" {
  expect printout_of([fiandir]).ends_with(
    ".\n\n- Ciarion Ciavith (5.33.10.43.2), uncle, in Wenwold, Mufan\n"
      + "- Thinys Raendune (7.80.5.14.3), partner, in Vialoth, Thetithien\n"
  )
}

test "someone whom a person also deals with is listed last" {
  trades = numbered("trade", 30)
  empire = Empire.new(Draft { seed: "3664903", peoples: "Folk", trades }.parse())
  expect printout_in(empire, ["2.3.4.61.2"]).ends_with(
    ".\n\n- Goryn Pailaiddard (8.9.31.25.1), brother, in Lladmor, Patydwy\n"
      + "- Paira Braiddick (2.3.123.42.2), partner, in Denennick, Maidmor\n"
      + "- Llythan Gathellan (2.4.4.68.1), partner, in Pyraig, Maidmor\n"
  )
}

test "someone who is both a relative and a partner gets a line as each" {
  expect printout_of(["1.1.136.86.2"]).ends_with(
    ".\n\n- Saza Qahavi (10.2.48.2.1), sister, in Koskograd, Rerin\n"
      + "- Menwen Niavivael (6.29.38.50.1), partner, in Raenavoth, Didham\n"
      + "- Saza Qahavi (10.2.48.2.1), partner, in Koskograd, Rerin\n"
  )
}

// Opens the census number in a line such as "## Ann Oak (1.2.3.4.5)", as `g` would.
fn address_in(empire: Empire, line: Str) -> Address {
  number = line.split_in(ascii_set("()")).get(1) else panic("it has a number")
  Address.from_number(empire, number) else panic("the census has that number")
}

// Reads a printout as its user would. Each line under the sketch has to open the person it names,
// where it says they live, and the lines have to go through the third paragraph's names in order.
fn expect_to_find_everyone(empire: Empire, bed: Bed) {
  var bookmarks = Bookmarks.new()
  _ = bookmarks.add(empire, bed)
  blocks = of(bookmarks, :game_master).split_text("\n\n").map(block => "{block}")
  expect blocks.size == 7
  expect address_in(empire, blocks[2]).person_bed() == bed

  links = Dossier.of(empire, bed).links
  var unread = blocks[5].replace("\n", " "), passed_over = ""
  for line in blocks[6].lines() {
    address = address_in(empire, line)
    person = Person.in_bed(empire, address.person_bed())
    relation = line.split_text(", ").get(1) else panic("it has a relation")
    (town, province) = (address.name(empire, :town), address.name(empire, :province))
    expect line == "- {person.name()} ({address.number()}), {relation}, in {town}, {province}"
    expect links.any(link => link.person == person and link.title == relation)

    name = if relation == "partner" { person.name() } else { "{relation} {person.given_name}" }
    (before, after) = unread.cut_text("{name} in {town}")
    passed_over.add(before)
    unread = after else panic("the paragraph goes on to name them")
  }

  // Nobody else is named as being "in" a town.
  expect not links.any(link => (passed_over + unread).contains(" in {link.town}"))
}

test "everyone whom a printed sketch names in a town can be found from it" (
  charter: AnyCharter,
  draw: u32,
) {
  set_time_limit(120s)
  empire = charter.empire()
  expect_to_find_everyone(empire, someone(empire, draw))
}

test "a note follows its own sketch, unwrapped, and the rest prints as it does without" {
  var bookmarks = Bookmarks.new()
  for bed in [0, 1] { _ = bookmarks.add(full_empire(), bed) }
  (plain, text) = (of(bookmarks, :game_master), "word ".repeat(39) + "ends.")

  bookmarks.set_note(0, Note.parse(text))
  bookmarks.set_note(1, Note.parse("Has the map."))
  expect of(bookmarks, :game_master)
    == plain.replace("\n## Momeo", "\nNote: {text}\n\n## Momeo") + "\nNote: Has the map.\n"

  for position in [0, 1] { bookmarks.set_note(position, none) }
  expect of(bookmarks, :game_master) == plain
}

// Makes the players' copy as its user would by hand. It goes by each block's place under its
// heading, since a people or a trade can have any words.
fn cut_by_hand(printout: Str) -> Text {
  var kept = List<Text>(), below_heading = 0
  for block in printout.trim_suffix("\n").split_text("\n\n") {
    below_heading = if block.starts_with("#") { 0 } else { below_heading + 1 }
    if block.starts_with("# ") {
      kept.push("{block} (players' copy)")
    } else if below_heading == 2 {
      (before, _) = block.replace("\n", " ").cut_text(" Secretly,")
      kept.push(wrapped(before).join("\n"))
    } else if below_heading != 5 {
      kept.push(block)
    }
  }

  "{kept.join("\n\n")}\n"
}

test "the players' copy is the printout with its secrets and notes cut out" (
  charter: AnyCharter,
  draw: u32,
  typed: Text,
) {
  set_time_limit(120s)
  odd = Empire.new(
    Draft { seed: "Note: Secretly, a seed.", peoples: "Secretly", trades: "Note: spy" }.parse()
  )

  var bookmarks = Bookmarks.new()
  for (empire, note) in [(charter.empire(), "Fled."), (odd, typed), (charter.empire(), "")] {
    position = bookmarks.add(empire, someone(empire, draw / u32(bookmarks.items.size + 1)))
    bookmarks.set_note(position, Note.parse(note) catch _ { none })
  }

  expect of(bookmarks, :players) == cut_by_hand(of(bookmarks, :game_master))
  expect of(bookmarks, :players).replace("\n", " ").contains("of the Secretly, aged")
}
