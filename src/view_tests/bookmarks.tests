// Making, visiting and removing bookmarks.
import system { FakeDisk }
import /src/app { App }
import /src/samples { hawea }
import ./harness {
  backspace, clear, down, end, escape, left, open_the_noted_cast, panel_text, Press, screen_after,
  screen_of, to_kolua,
}

with Fs, Disk, FileInfo, FileControl = FakeDisk.new()

test "b bookmarks a person, from their page or their household, and b again undoes it" {
  expect screen_after("{to_kolua}b").contains("★ Kolua Maikehu")
  expect screen_after("{to_kolua}{left}{down}bm").contains("★ Momeo Pelanga")
  expect screen_after("{to_kolua}bbm").contains("0 bookmarks")
}

test "a place can't be bookmarked, and the notice goes at the next key" {
  expect screen_after("\rb").contains("Only a person can be bookmarked")
  expect screen_after("\rb{left}") == screen_after("\r")
}

test "the screen leaves out the lines that follow a printed sketch" {
  screen = screen_after("\rg2.42.32.36.3\r{each("", "bm")}", rows: 60)
  expect screen.contains("Ciarion") and not screen.contains("5.33.10.43.2")
}

test "a bookmark can be visited or removed" {
  both = "{to_kolua}b\rb{left.repeat(5)}m"
  expect screen_after(both).contains("2 bookmarks")
  expect screen_after("{both}\r").contains("No. 1 › Kolua Maikehu")
  expect screen_after("{both}d\r").contains("No. 1 › Momeo Pelanga")
  expect screen_after("{both}{down}ddd\r").contains("0 bookmarks")
}

test "the list of bookmarks shows the selected one's sketch, and d removes that one" {
  three = "\rg1.1.1.1.1\rbg1.1.1.1.2\rbg1.1.1.1.3\rbm{down}"
  expect screen_after(three).contains("★ Momeo Pelanga")
  rest = screen_after("{three}d")
  expect rest.contains("Kolua Maikehu (") and rest.contains("★ Kaikili Maikehu")
  expect not rest.contains("Momeo Pelanga (")
}

test "removing the last bookmark selects the one before it, and Backspace leaves the list" {
  var app = open_the_noted_cast()
  expect screen_of(edit app, "\rg{hawea}\rb", 24).contains("★ Hawea")
  list = screen_of(edit app, "m{end}d", 24)
  expect app.selected_bookmark == 1 and list.contains("★ Fiandir Ciavith")
  expect panel_text(list).contains("a pardon, signed and blank.")
  expect list.contains("Note: Has the map.")

  page = screen_of(edit app, backspace, 24)
  expect page.contains("› Hawea Pokanga\n") and not page.contains("★")
}

test "bookmarks outlast their empire, and lead back into it" {
  in_another = "{to_kolua}bn{clear}moon\r"
  expect not screen_after(in_another).contains("Woramfen")
  expect screen_after("{in_another}m\r").contains("★ Kolua Maikehu")
}

test "a bookmark in another empire leaves the filter and the route behind, but not the form" {
  var app = open_the_noted_cast()
  _ = screen_of(edit app, escape, 24)
  expect screen_of(edit app, "n{clear}moon\r", 24).contains("Empire of Dalwold")
  expect screen_of(edit app, "Hm\r", 24).contains("› Taiwili Pokanga\n")
  expect screen_of(edit app, backspace, 24)
    .contains("Empire of Woramfen\n 5,350,891 residents in 1,945,781 households")
  expect screen_of(edit app, "n", 24).contains("│ moon ")
}

test "only b and d take a bookmark away, whichever screen is open" {
  screen = each("", "\x1b[D", "m", "n", "g")
  var app = App {}
  _ = screen_of(edit app, "{to_kolua}b{screen}", 24)
  marked = app.bookmarks.items
  for press in Press.all {
    if press is :bookmark | :remove { continue }
    var after = copy app
    _ = screen_of(edit after, press.keys, 24)
    expect marked.size == 1 and after.bookmarks.items == marked
  }
}
