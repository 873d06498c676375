// A Session runs the view with no terminal.
import io
import system { FakeDisk }
import ./charter { Draft }
import ./empire { Empire }
import ./page { Directory, Page }
import ./places { Level, trail_to }
import ./lore
import ./samples { AnyCharter, long_note, someone }
import /test/lists { numbered }

with Fs, Disk, FileInfo, FileControl = FakeDisk.new()

const up = "\x1b[A"
const down = "\x1b[B"
const left = "\x1b[D"
const backspace = "\x7f"
const clear = "\x15"

// Returns the text on the screen after these keys are typed.
fn screen_after(keys: Str, rows: Int = 24) -> Text {
  var app = App {}
  screen_of(edit app, keys, rows)
}

fn screen_of(edit app: App, keys: Str, rows: Int, columns: Int = 80) -> Text {
  var session = ui.Session.new((columns, rows))
  session.send_keys(keys)
  session.render((edit provider) => with ui.View = edit provider { show(edit app) }).text()
}

test "the form starts with a sample, and Enter accepts what's typed" {
  expect screen_after("").contains("Vessari, Orrow")
  expect screen_after("\r").contains("Empire of Woramfen")
  expect not screen_after("{clear}moon\r").contains("Woramfen")
}

test "on a short screen, the form scrolls to the field that has the focus" {
  expect screen_after("\t\t", rows: 12).contains("farmer, weaver")
}

test "a form that's refused says why" {
  expect screen_after("\t{clear}\r").contains("Name from 1 to 10 peoples")
}

test "Enter goes down a level at a time" {
  expect screen_after("\r").contains("11 provinces")
  expect screen_after("\r\r").contains("75 towns")
  expect screen_after("\r\r\r\r").contains("Maikehu, weaver")
  expect screen_after("\r\r\r\r\r").contains("Kolua Maikehu, 39")
  expect screen_after("\r\r\r\r\r").contains("Pemamiri › Rawehako › Willow Gate › No. 1")
}

test "a row's count is the total of the page that it opens" {
  expect screen_after("\r").contains("419,950")
  expect screen_after("\r{down}\r")
    .lines()
    .any(line => line.contains("Total") and line.contains("419,950"))
}

test "Left goes up to the row that was opened, and stops at the empire" {
  expect screen_after("\r{down}{down}\r{left}{up}\r") == screen_after("\r{down}\r")
  expect screen_after("\r{left}") == screen_after("\r")
}

test "single keys filter to something rare, and x clears the filter" {
  expect screen_after("\r").contains("5,350,891 residents in")
  expect screen_after("\rHT").contains("left-handed bell founders among 5,350,891 residents")
  expect screen_after("\rhhttttttttttttt").contains("left-handed residents among")
  expect screen_after("\rHTx") == screen_after("\r")
}

test "each filter key sets its own question" {
  (key, found) = each(
    ("p", "residents of the Vessari among"),
    ("t", "farmers among"),
    ("a", "apprentices among"),
    ("s", "female residents among"),
    ("h", "right-handed residents among"),
  )
  expect screen_after("\r{key}").contains(found)
}

const capitals = Draft {
  peoples: "the Fen, The Orrow, Theran",
  trades: "Thief, Shaman, Master Thief, Man of letters",
}

test "names with capitals or a the of their own are spelled as they should be" {
  (keys, found) = each(
    ("t", "2,853,806 Thieves among"),
    ("tt", "1,605,270 Shamans among"),
    ("ttt", "713,456 Master Thieves among"),
    ("tttt", "178,363 Men of letters among"),
    ("g1.1.5\r", "› Thieves Walk\n 135 residents in"),
    ("p", "2,229,532 residents of the Fen among"),
    ("pp", "1,783,632 residents of The Orrow among"),
    ("ppp", "1,337,731 residents of the Theran among"),
  )
  var app = App { draft: capitals }
  expect screen_of(edit app, "\r{keys}", 24).contains(found)
}

test "it makes no difference where on the way down a filter was set" {
  expect screen_after("\ra\r\r") == screen_after("\r\r\ra")
}

test "a filter that nobody meets still lists the places" {
  screen = screen_after("\r\r\r\rHTPA")
  expect screen.contains("0 left-handed elderly bell founders of the Ilune among 325 residents")
  expect screen.contains("Maikehu")
}

const to_kolua = "\r\r\r\r\r\r"

test "a person's page has their sketch, and leads to a brother who names them back" {
  expect screen_after(to_kolua).contains("A left-handed weaver of the Khazut, aged 39")
  brother = screen_after("{to_kolua}{down}{down}\r")
  expect brother.contains("Memeo Maikehu (") and brother.contains("Nomaikiri ›")
  expect brother.lines().any(line => line.contains("sister") and line.contains("Kolua Maikehu, 39"))
}

test "Backspace retraces the route, and Left goes up from wherever it led" {
  expect screen_after("{to_kolua}{down}{down}\r{backspace}\r")
    == screen_after("{to_kolua}{down}{down}\r")
  expect screen_after("{to_kolua}{backspace.repeat(9)}") == screen_after("\r")
  expect screen_after("{to_kolua}{down}{down}\r{left}").contains("Nomaikiri ›")
}

test "a place is described, and its people are counted by people and by trade" {
  expect screen_after("\r").lines().any(line => line.contains("Vessari") and line.contains(","))
  expect screen_after("\r\r").contains("A land of") and screen_after("\r\r\r").contains("Built ")
}

test "the side panel tells apart names that begin alike" {
  var app = App { draft: Draft { peoples: "Children of Sun, Children of Moon" } }
  screen = screen_of(edit app, "\r", 24)
  expect screen.contains("Children of Sun") and screen.contains("Children of Moon")
}

test "a headline that's longer than the screen keeps its last number" {
  expect screen_after("\rHTPPAAs").contains("5,350,891 residents")
}

test "b bookmarks a person, from their page or their household, and b again undoes it" {
  expect screen_after("{to_kolua}b").contains("★ Kolua Maikehu")
  expect screen_after("{to_kolua}{left}{down}bm").contains("★ Momeo Pelanga")
  expect screen_after("{to_kolua}bbm").contains("0 bookmarks")
}

test "the screen leaves out the lines that follow a printed sketch" {
  screen = screen_after("\rg2.42.32.36.3\r{each("", "bm")}", rows: 60)
  expect screen.contains("Ciarion") and not screen.contains("5.33.10.43.2")
}

test "a place can't be bookmarked, and the notice goes at the next key" {
  expect screen_after("\rb").contains("Only a person can be bookmarked")
  expect screen_after("\rb{left}") == screen_after("\r")
}

test "a bookmark can be visited or removed" {
  both = "{to_kolua}b\rb{left.repeat(5)}m"
  expect screen_after(both).contains("2 bookmarks")
  expect screen_after("{both}\r").contains("No. 1 › Kolua Maikehu")
  expect screen_after("{both}d\r").contains("No. 1 › Momeo Pelanga")
  expect screen_after("{both}{down}ddd\r").contains("0 bookmarks")
}

test "the list of bookmarks shows the selected one's sketch, and d removes that one" {
  three = "\rg1.1.1.1.1\rbg1.1.1.1.2\rbg1.1.1.1.3\rbm{down}"
  expect screen_after(three).contains("★ Momeo Pelanga")
  rest = screen_after("{three}d")
  expect rest.contains("Kolua Maikehu (") and rest.contains("★ Kaikili Maikehu")
  expect not rest.contains("Momeo Pelanga (")
}

test "g goes to a census number, which has the same page as by any other route" {
  expect screen_after("\rg1.1.1.1.1\r") == screen_after(to_kolua)
  expect screen_after("\rg2\r") == screen_after("\r{down}\r")
  expect screen_after("\rg99\r").contains("The census has no such number")
  expect screen_after("\rg99\r\x1b") == screen_after("\r")
}

test "r meets someone here whom the filter admits" {
  screen = screen_after("\r\r\rHTr")
  expect screen.contains("left-handed") and screen.contains("bell founder of the")
  expect screen.contains("(1.1.")
  expect screen_after("\r\r\r\rHTr").contains("Nobody here matches")
}

test "r can meet each of those who fit" {
  var app = App {}, met = Set<Int>()
  expect screen_of(edit app, "\rHTPAS", 24).contains(" 6 left-handed male elderly bell founders")
  for roll in 0..30 {
    app.visit_any_match(Dice.new("{roll}"))
    met.add(app.tour?.person_in_view() else panic("it opens a person's page"))
  }

  expect met.size == 6
}

test "n returns to the form, and Esc comes back from it" {
  expect screen_after("\r\rn").contains("A CENSUS OF NOWHERE")
  expect screen_after("\r\rn{clear}moon\x1b") == screen_after("\r\r")
}

test "bookmarks outlast their empire, and lead back into it" {
  in_another = "{to_kolua}bn{clear}moon\r"
  expect not screen_after(in_another).contains("Woramfen")
  expect screen_after("{in_another}m\r").contains("★ Kolua Maikehu")
}

// Returns the numbers on each line of the table, which is panel 0, or of the one beside it.
fn numbers_in(screen: Str, panel: Int) -> List<List<Int>> {
  screen.lines()
    .filter_map(line => line.split_text("│").get(1 + 2 * panel))
    .map(cell => cell.words().filter_map(word => word.replace(",", "").to_int()))
}

// Returns the People and Matching columns, with the total last.
fn table_counts(screen: Str) -> List<(Int, Int)> {
  numbers_in(screen, 0)
    .filter(numbers => numbers.size >= 2)
    .map(numbers => (numbers[numbers.size - 2], numbers[numbers.size - 1]))
}

// Returns the sum of each of the side panel's charts.
fn chart_sums(screen: Str) -> List<Int> {
  numbers_in(screen, 1)
    .split_where(numbers => numbers.is_empty())
    .filter(chart => not chart.is_empty())
    .map(chart => chart.sum(numbers => numbers[numbers.size - 1]))
}

test "the numbers on the screen add up, all the way down to someone who fits the filter" (
  charter: AnyCharter,
) {
  set_time_limit(120s)
  (peoples, trades) = (numbered("folk", charter.peoples), numbered("trade", charter.trades))
  var app = App { draft: Draft { seed: "{charter.seed}", peoples, trades } }
  var keys: Text = "\r{["H", "TH", "Pas", "tAS"][charter.seed % 4]}", opened: (Int, Int)? = none
  for level in Level.all[..5] {
    // The first screen is the usual size, and the second is tall enough to show every row.
    usual = screen_of(edit app, keys, 24)
    var rows = table_counts(screen_of(edit app, "", 410))
    total = rows.pop() else panic("a table has a total")
    expect total == (rows.sum(row => row.0), rows.sum(row => row.1))
    expect opened is none or opened == total
    if level != :household { expect chart_sums(usual) == [total.1, total.1] }
    (keys, opened) = ("\r", rows[0])
  }

  expect opened == (1, 1) and screen_of(edit app, keys, 24).contains("Kin and partners")
}

// For each of `beginnings`, some line of the panel begins with those words.
fn has_lines(screen: Str, panel: Int, beginnings: [Text]) -> Bool {
  lines = screen.lines()
    .filter_map(line => line.split_text("│").get(1 + 2 * panel))
    .map(cell => "{cell.words().list().join(" ")} ")
  beginnings.all(beginning => lines.any(line => line.starts_with("{beginning} ")))
}

test "each row on the screen has its own number, name and counts" {
  var app = App {}
  screen = screen_of(edit app, "\rg{each("7", "7.2", "7.2.3", "7.2.3.4")}\rH", 410, 160)
  some(:directory(Directory { listing, labels, profile })) =
    app.tour?.page.body else panic("a place is open")
  rows = List.filled_by(labels.size, i => {
    row = listing.rows[i]
    "{row.place.number} {labels[i]} {row.people.with_commas()} {row.matches.with_commas()}"
  })

  shares = if profile is some(panel) { panel.peoples + panel.trades } else { [] }
  expect has_lines(screen, 0, rows)
  expect has_lines(screen, 1, shares.map(share => "{share.name} {share.count.with_commas()}"))
}

test "each relation on the screen has their own name, age, trade and town" {
  rows: List<Text> = [
    "husband Momeo Pelanga, 51 weaver at home",
    "daughter Kaikili Maikehu, 18 apprentice weaver at home",
    "brother Memeo Maikehu, 50 carter Nomaikiri, Wonwold",
    "partner Firas Cilune, 52 weaver Delmere, Mufan",
    "nephew Tainano Rakoro, 14 apprentice carter Tharinien, Thetithien",
  ]
  expect has_lines(screen_after(to_kolua, rows: 40), 0, rows)
}

// Beside a count of millions, the side panel has room for 17 cells of a name at 80 columns, and for
// two more in every five columns after that.
test "a place's page cuts off no word that there's room for" (extra: u8, length: u8, keys: u8) {
  set_time_limit(120s)
  columns = 80 + Int(extra)
  stem = "x".repeat(length % (17 + Int(extra) * 2 / 5))
  var app = App { draft: Draft { peoples: "{stem}A,{stem}B", trades: "{stem}c,{stem}d" } }
  screen = screen_of(edit app, "\r{["", "H", "PT", "HTPAAs"][keys % 4]}", 24, columns)
  expect not screen.contains("…")
}

table Press          | keys: Str {
  open               | "\r"
  open_to_the_bottom | "\r\r\r\r\r"
  go_up              | "\x1b[D"
  go_back            | "\x7f"
  next_row           | "\x1b[B"
  last_row           | "\x1b[F"
  cancel             | "\x1b"
  people             | "p"
  trade              | "T"
  age                | "a"
  sex                | "s"
  hand               | "H"
  unfilter           | "x"
  random             | "r"
  number             | "g2.3.4"
  bookmark           | "b"
  bookmarks          | "m"
  remove             | "d"
  new                | "n"
  edit_note          | "e"
  players_view       | "v"
}

type Presses = List<Press> where it.size <= 25

test "no keys break it at any size, and where they lead is as if it were opened first" (
  presses: Presses,
  columns: u8,
  rows: u8,
) {
  set_time_limit(120s)
  var app = App {}, session = ui.Session.new((columns, rows % 64))
  for press in [Press.open] + presses {
    (marked, was_noting) = (copy app.bookmarks.items, app.note_box is not none)
    session.send_keys(press.keys)
    _ = session.render((edit provider) => with ui.View = edit provider { show(edit app) })
    if was_noting and press is :open | :open_to_the_bottom {
      expect marked.all(item => app.bookmarks.find(item.empire, item.bed) is not none)
    } else if was_noting or press is not :bookmark | :remove {
      expect app.bookmarks.items == marked
    }
  }

  wandered = app.tour else panic("the first Enter takes a census")
  place = wandered.here()
  trail = trail_to(wandered.empire, place.beds.from)[..Int(place.level) + 1]
  expect wandered.page == Page.of(Empire.new(wandered.empire.charter), copy trail, wandered.filter)
}

test "only b and d take a bookmark away, whichever screen is open" {
  screen = each("", "\x1b[D", "m", "n", "g")
  var app = App {}
  _ = screen_of(edit app, "{to_kolua}b{screen}", 24)
  marked = app.bookmarks.items
  for press in Press.all {
    if press is :bookmark | :remove { continue }
    var after = copy app
    _ = screen_of(edit after, press.keys, 24)
    expect marked.size == 1 and after.bookmarks.items == marked
  }
}

fn notes(app: App) -> List<Text> { app.bookmarks.items.map(item => item.note?.text else "") }

test "e opens the person's own note, from their page or the list, and Esc changes nothing" {
  var app = App {}
  _ = screen_of(edit app, "{to_kolua}eFirst\r\reSecond\rg1.1.1.1.1\r", 24)
  expect notes(app) == ["First", "Second"]

  (keys, typed, edited) = each(
    ("e", "First", "First!,Second"),
    ("me", "First", "First!,Second"),
    ("m{down}e"[..], "Second", "First,Second!"),
  )
  expect screen_of(edit app, "{keys}!", 24).contains("{typed}!")
  var canceled = copy app
  _ = screen_of(edit canceled, "\x1b", 24)
  expect canceled.note_box is none and canceled.screen == app.screen
  expect notes(canceled) == ["First", "Second"]

  _ = screen_of(edit app, "\r", 24)
  expect app.note_box is none and notes(app).join(",") == edited
}

test "an empty note removes only the note, and bookmarks nobody" {
  var app = App {}
  _ = screen_of(edit app, "{to_kolua}e  \r", 24)
  expect app.bookmarks.items.is_empty() and app.note_box is none
  expect screen_of(edit app, "eGone\re{clear}\r", 24).contains("Note removed.")
  expect notes(app) == [""]
}

test "a place can't have a note, and nor can an empty list" {
  expect screen_after("{"\r".repeat(each(1..=5))}e").contains("Only a person can have a note.")
  expect screen_after("\rme") == screen_after("\rm")
}

test "both screens hint at e on their last row, beside the other keys" {
  expect screen_after(to_kolua).lines()[23].trim()
    == "→ open ← up ⌫ back r random g go to b bookmark e note m marks n new q quit"
  expect screen_after("{to_kolua}bm").lines()[23].contains("e note")
  expect not screen_after("\r").contains("e note")
}

// Returns what's inside the panels, as if it were all on one line.
fn panel_text(screen: Str) -> Text {
  screen.lines().filter_map(line => line.split_text("│").get(1)).join(" ").words().list().join(" ")
}

// Gives someone the longest note, and expects both screens to show it, with their last row selected
// and in view. Returns whether each also has the whole sketch above the note.
fn show_a_long_note(take draft: Draft, draw: u32) -> List<Bool> {
  var app = App { draft }
  _ = screen_of(edit app, "\rg1.1.1.1.1\rbg2.1.1.1.1\rb", 24)
  edit tour = app.tour else panic("a census was taken")
  tour.visit_person(someone(tour.empire, draw))
  :portrait(portrait) = copy tour.page.body else panic("a person's page is open")

  page = screen_of(edit app, "e{long_note}\r\x1b[F", 24)
  last_link = portrait.dossier.links[portrait.dossier.links.size - 1]
  expect has_lines(page, 0, ["{last_link.title} {last_link.person.name()},"])

  app.selected_bookmark =
    app.bookmarks.items.find_where(item => item.note is not none) else panic("the note was kept")
  list = screen_of(edit app, "m", 24)
  expect has_lines(list, 0, [portrait.sketch.title])

  sketch = portrait.sketch.paragraphs(:game_master).join(" ")
  [panel_text(page), panel_text(list)].map(text => {
    expect text.contains(sketch.first_bytes(40)) and text.contains("Note: {long_note}")
    text.contains("{sketch} Note: ")
  })
}

test "at 80 by 24, a whole sketch, a long note and the selected row all show" (draw: u32) {
  set_time_limit(120s)
  expect show_a_long_note(Draft {}, draw) == [true, true]
}

test "a sketch that's too long gives way to the note and the selected row" {
  draft = Draft { trades: "keeper of ".repeat(each(60, 200)) + "keys" }
  expect show_a_long_note(draft, 7) == [false, false]
}

const warning = "This bookmark has a note. Press that key again to remove both."

// Each gives the keys that lead from a person's page to a screen, and the key that removes there.
table Removal  | keys: Str | key: Str {
  on_page      | ""        | "b"
  in_household | "\x1b[D"  | "b"
  in_list      | "m"       | "d"
}

test "a bookmark with a note goes only at the second press, and each is warned of afresh" {
  removal = each(Removal.all)
  var app = App {}
  _ = screen_of(edit app, "{to_kolua}eFirst\r\reSecond\rg1.1.1.1.1\r{removal.keys}", 24)
  expect screen_of(edit app, removal.key, 24).contains(warning)
  expect notes(app) == ["First", "Second"]
  expect not screen_of(edit app, removal.key, 24).contains(warning) and notes(app) == ["Second"]
  _ = screen_of(edit app, removal.key, 24)
  expect notes(app).has("Second")
}

test "any other key calls off the removal of a note" {
  removal = each(Removal.all)
  other = each(up, "z", "\t", "\x02", "\x04", "mm", if removal.key == "b" { "d" } else { "b" })
  var app = App {}
  _ = screen_of(edit app, "{to_kolua}eFirst\r{removal.keys}{removal.key}{other}", 24)
  expect screen_of(edit app, removal.key, 24).contains(warning) and notes(app) == ["First"]
}

test "a warning doesn't cover another bookmark that's then clicked" {
  var app = App {}
  click_second_row = "\x1b[<0;5;3M\x1b[<0;5;3m"
  screen = screen_of(edit app, "{to_kolua}eFirst\r\reSecond\rmd{click_second_row}d", 24)
  expect app.selected_bookmark == 1 and screen.contains(warning) and notes(app).size == 2
}

const to_taiwili = "\rg1.1.48.36.1\r"
const to_fiandir = "g2.42.32.36.3\r"
const label = "Players' view"

test "v hides the secret and nothing else, lasts as I move, and v again brings it back" {
  var app = App {}
  whole = panel_text(screen_of(edit app, to_taiwili, 60))
  shown = screen_of(edit app, "v", 24)
  expect shown.contains(label) and not shown.contains("wrestling")
  expect panel_text(shown).contains("She wants to beat the priest at chess. She has a sister")

  // This screen is tall enough for all of her kin.
  expect panel_text(screen_of(edit app, "", 60))
    == whole.replace(" Secretly, she is the masked winner of last year's wrestling.", "")

  expect panel_text(screen_of(edit app, to_fiandir, 24))
    .contains("He wants to open the chest that came with the house. In trouble,")
  back = screen_of(edit app, "v", 24)
  expect panel_text(back).contains("Secretly, he has a pardon, signed and blank.")
  expect not back.contains(label) and back == screen_after("{to_taiwili}{to_fiandir}")
}

test "the view lasts into another empire" {
  var app = App {}
  keys = "\rvn{clear}moon\t{clear}Elves, Giants\t{clear}farmer, witch, spy\r"
  expect screen_of(edit app, keys, 24).contains(label)
  davet = screen_of(edit app, "g1.1.1.1.1\r", 24)
  expect davet.contains("Davet Henodwell") and not davet.contains("Secretly")
  expect panel_text(davet).contains("She wants to lose a follower in a green cloak. She has ")
}

test "every place, a person's page and the list say that the view is on, even beside a notice" {
  keys = each("", "g1\r", "g1.1\r", "g1.1.5\r", "g1.1.5.1\r", "g1.1.5.1.1\r", "m", "g1.1.5.1.1\rbm")

  // Street 1.1.5 is named after the trade, so the second makes its name longer than the screen.
  var app = App { draft: Draft { trades: "keeper of ".repeat(each(0, 200)) + "keys" } }
  before = screen_of(edit app, "\r{keys}{up}", 24)
  expect screen_of(edit app, "v", 24).lines()[0].trim().ends_with(label)
  refused = screen_of(edit app, "e", 24)
  expect refused.contains(label) and refused.contains("Notes are hidden. Press v to show them.")
  expect app.note_box is none and screen_of(edit app, "v", 24) == before
}

test "in a box or the form, v is a letter" {
  var app = App {}
  expect screen_of(edit app, "{to_taiwili}every vain\r", 24).contains("Note: very vain")
  _ = screen_of(edit app, "gv", 24)
  expect app.typed_number == "v"
  _ = screen_of(edit app, "\x1b", 24)
  _ = screen_of(edit app, "n{clear}v", 24)
  expect app.draft.seed == "v" and app.audience == :game_master
}

test "the list of bookmarks hints at v" {
  expect screen_after("\rm").lines()[23].trim()
    == "Enter visit  e note  d remove  v for players  Esc back  q quit and print"
}

test "the view keeps the selected row, and a note is still warned of" {
  var app = App {}
  screen = screen_of(edit app, "{to_kolua}eFirst\r\reSecond\rm{down}vd", 24)
  expect screen.contains("★ Momeo") and screen.contains(warning) and not screen.contains("Second")
  expect screen_of(edit app, "vd", 24).contains(warning) and notes(app) == ["First", "Second"]
}

test "the selected row stays in sight when a long note comes back" {
  screen = screen_after("{to_taiwili}e{long_note}\rv{down.repeat(7)}v")
  expect screen.contains("Unforgiving") and has_lines(screen, 0, ["niece Wewani Pokanga,"])
}

// Returns each secret's longest run of words that's the same for either sex.
fn telltales() -> List<Text> {
  lore.secrets.filter_map(secret => {
    copy try secret.split_in(ascii_set("[]")).list().max_by(part => part.size)
  })
}

test "no keys show a secret or a note while the view is on, at any size" (
  presses: Presses,
  columns: u8,
  rows: u8,
) {
  set_time_limit(120s)
  var app = App {}, session = ui.Session.new((40 + Int(columns), 10 + rows % 54))
  _ = screen_of(edit app, "{to_kolua}eXyzzy\r\reXyzzy\rv", 24)
  for press in presses {
    session.send_keys(press.keys)
    screen =
      session.render((edit provider) => with ui.View = edit provider { show(edit app) }).text()
    if app.audience != :players { continue }
    expect app.note_box is none and not screen.contains("Xyzzy") and not screen.contains("Secretly")
    expect not telltales().any(words => panel_text(screen).contains(words))
    expect screen.contains(label) == (app.screen != :form)
  }
}

test "while a box or the form is open, no key but Enter changes a bookmark or a note" (
  keys: List<(tui.Key, tui.Mods)>,
  which: u8,
) {
  set_time_limit(120s)
  var app = App {}, session = ui.Session.new((80, 24))
  opening = ["e", "me", "g", "n"][which % 4]
  _ = screen_of(edit app, "{to_kolua}b\reSecond\rg1.1.1.1.1\r{opening}", 24)
  marked = copy app.bookmarks.items

  // The letters that change a bookmark elsewhere are tried in every run.
  for (key, mods) in keys + "bdmde".char_list().map(c => (tui.Key.char(c), tui.Mods.plain)) {
    if (key, mods) == (:enter, :plain) { continue }
    session.send_event(:key(key, mods))
    _ = session.render((edit provider) => with ui.View = edit provider { show(edit app) })
    expect app.bookmarks.items == marked
    if (key, mods) == (:escape, :plain) { return }
  }
}

// What may happen to a cast of two, from either's page or the list.
table Move      | keys: Str {
  write_note    | "ex\r"
  empty_note    | "e\x15\r"
  bookmark      | "b"
  remove        | "d"
  bookmarks     | "m"
  other_person  | "\r"
  players_view  | "v"
  quit          | "q"
  fill_the_disk | ""
  free_the_disk | ""
}

type Moves = List<Move> where it.size <= 15

// Returns the screen afterwards.
fn Move.make(self, edit app: App, edit session: ui.Session) -> Text {
  if self == :fill_the_disk { Fs.free_bytes = 0 }
  if self == :free_the_disk { Fs.free_bytes = 1_000_000 }
  session.send_keys(@keys)
  session.render((edit provider) => with ui.View = edit provider { show(edit app) }).text()
}

fn files_in_folder() -> Map<Text, Text> {
  Map.of(io.list_names("."), name => (name, io.read_text("./{name}")))
}

test "q leaves with every note printed or saved, or just after a warning" (moves: Moves) {
  set_time_limit(120s)
  var app = App {}, session = ui.Session.new((80, 24))
  var screen = screen_of(edit app, "{to_kolua}b\r", 24)
  for move in [Move.fill_the_disk, :write_note, :players_view] + moves + [Move.quit, :quit] {
    was_warned = screen.contains("Notes aren't saved.")
    screen = move.make(edit app, edit session)
    if session.has_quit() {
      is_saved = files_in_folder().any((_, text) => text == app.bookmarks.printout(:game_master))
      printed = app.bookmarks.printout(app.audience)
      expect was_warned
        or is_saved
        or notes(app).all(note => printed.contains("Note: {note}\n") or note.is_empty())
      return
    }
  }

  panic("q twice always leaves")
}

test "whichever key writes a file, the screen names that file" (moves: Moves) {
  set_time_limit(120s)
  var app = App {}, session = ui.Session.new((80, 24))
  _ = screen_of(edit app, "{to_kolua}eFirst\r\rb", 24)
  for i, move in (moves + Move.all).filter(move => move != :quit) {
    // A file that the user has edited is left alone, so the next save starts another.
    if i % 2 == 1 and Fs.free_bytes > 1000 {
      for name, _ in files_in_folder() { io.append_lines("./{name}", "My plans\n") }
    }

    before = files_in_folder()
    last_row = move.make(edit app, edit session).lines()[23]
    for name, text in files_in_folder() {
      if before.get(name) != text { expect last_row.contains(" in {name}.") }
    }
  }
}
