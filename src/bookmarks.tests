import ./samples { full_empire }

fn headings(bookmarks: Bookmarks) -> List<Text> {
  bookmarks.printout().lines().filter(line => line.starts_with("#")).map(line => "{line}")
}

test "no bookmarks print nothing" { expect Bookmarks.new().printout() == "" }

test "sketches print in the order they were picked, under their empire" {
  var bookmarks = Bookmarks.new()
  for bed in [1, 2, 0, 2] { _ = bookmarks.toggle(full_empire(), bed) }
  expect headings(bookmarks)
    == ["# Empire of Woramfen", "## Momeo Pelanga (1.1.1.1.2)", "## Kolua Maikehu (1.1.1.1.1)"]
  expect bookmarks.printout().contains("- Seed: nowhere\n- Peoples: Vessari, Orrow,")
  expect bookmarks.printout().lines().all(line => line.size <= 78 or line.starts_with("- "))
}

test "the same bed in another empire is another person" {
  var bookmarks = Bookmarks.new()
  expect bookmarks.toggle(full_empire(), 0) and bookmarks.toggle(full_empire("moon"), 0)
  expect headings(bookmarks).map(line => line.starts_with("# ")) == [true, false, true, false]
}
