// A place's page: its table, its side panel and their numbers.
import system { FakeDisk }
import /src/app { App }
import /src/charter { Draft }
import /src/page { Directory }
import /src/places { Level }
import /src/samples { AnyCharter }
import /test/lists { numbered }
import ./harness { down, has_lines, screen_after, screen_of }

with Fs, Disk, FileInfo, FileControl = FakeDisk.new()

test "a row's count is the total of the page that it opens" {
  expect screen_after("\r").contains("419,950")
  expect screen_after("\r{down}\r")
    .lines()
    .any(line => line.contains("Total") and line.contains("419,950"))
}

test "a place is described, and its people are counted by people and by trade" {
  expect screen_after("\r").lines().any(line => line.contains("Vessari") and line.contains(","))
  expect screen_after("\r\r").contains("A land of") and screen_after("\r\r\r").contains("Built ")
}

test "the side panel needs 72 columns, and without it the table is the whole width" {
  var app = App {}
  wide = screen_of(edit app, "\r\r", 24, columns: 72)
  expect wide.lines()[3].split_text("│").get(3) is some(panel)
    and panel.trim().starts_with("A land of dunes")

  narrow = screen_of(edit app, "", 24, columns: 71)
  first_row = narrow.lines()[3]
  expect not narrow.contains("A land of")
  expect first_row.count("│") == 2 and first_row.char_count() == 71 and first_row.ends_with("│")
}

test "the side panel tells apart names that begin alike" {
  var app = App { draft: Draft { peoples: "Children of Sun, Children of Moon" } }
  screen = screen_of(edit app, "\r", 24)
  expect screen.contains("Children of Sun") and screen.contains("Children of Moon")
}

test "a headline that's longer than the screen keeps its last number" {
  expect screen_after("\rHTPPAAs").contains("5,350,891 residents")
}

test "each row on the screen has its own number, name and counts" {
  var app = App {}
  screen = screen_of(edit app, "\rg{each("7", "7.2", "7.2.3", "7.2.3.4")}\rH", 410, 160)
  some(:directory(Directory { listing, labels, profile })) =
    app.tour?.page.body else panic("a place is open")
  rows = List.filled_by(labels.size, i => {
    row = listing.rows[i]
    "{row.place.number} {labels[i]} {row.people.with_commas()} {row.matches.with_commas()}"
  })

  shares = if profile is some(panel) { panel.peoples + panel.trades } else { [] }
  expect has_lines(screen, 0, rows)
  expect has_lines(screen, 1, shares.map(share => "{share.name} {share.count.with_commas()}"))
}

// Beside a count of millions, the side panel has room for 17 cells of a name at 80 columns, and for
// two more in every five columns after that.
test "a place's page cuts off no word that there's room for" (extra: u8, length: u8, keys: u8) {
  set_time_limit(120s)
  columns = 80 + Int(extra)
  stem = "x".repeat(length % (17 + Int(extra) * 2 / 5))
  var app = App { draft: Draft { peoples: "{stem}A,{stem}B", trades: "{stem}c,{stem}d" } }
  screen = screen_of(edit app, "\r{["", "H", "PT", "HTPAAs"][keys % 4]}", 24, columns)
  expect not screen.contains("…")
}

// Returns the numbers on each line of the table, which is panel 0, or of the one beside it.
fn numbers_in(screen: Str, panel: Int) -> List<List<Int>> {
  screen.lines()
    .filter_map(line => line.split_text("│").get(1 + 2 * panel))
    .map(cell => cell.words().filter_map(word => word.replace(",", "").to_int()))
}

// Returns the People and Matching columns, with the total last.
fn table_counts(screen: Str) -> List<(Int, Int)> {
  numbers_in(screen, 0)
    .filter(numbers => numbers.size >= 2)
    .map(numbers => (numbers[numbers.size - 2], numbers[numbers.size - 1]))
}

// Returns the sum of each of the side panel's charts.
fn chart_sums(screen: Str) -> List<Int> {
  numbers_in(screen, 1)
    .split_where(numbers => numbers.is_empty())
    .filter(chart => not chart.is_empty())
    .map(chart => chart.sum(numbers => numbers[numbers.size - 1]))
}

test "the numbers on the screen add up, all the way down to someone who fits the filter" (
  charter: AnyCharter,
) {
  set_time_limit(120s)
  (peoples, trades) = (numbered("folk", charter.peoples), numbered("trade", charter.trades))
  var app = App { draft: Draft { seed: "{charter.seed}", peoples, trades } }
  var keys: Text = "\r{["H", "TH", "Pas", "tAS"][charter.seed % 4]}", opened: (Int, Int)? = none
  for level in Level.all[..5] {
    // The first screen is the usual size, and the second is tall enough to show every row.
    usual = screen_of(edit app, keys, 24)
    var rows = table_counts(screen_of(edit app, "", 410))
    total = rows.pop() else panic("a table has a total")
    expect total == (rows.sum(row => row.0), rows.sum(row => row.1))
    expect opened is none or opened == total
    if level != :household { expect chart_sums(usual) == [total.1, total.1] }
    (keys, opened) = ("\r", rows[0])
  }

  expect opened == (1, 1) and screen_of(edit app, keys, 24).contains("Kin and partners")
}
