// Moving among places and people.
import system { FakeDisk }
import extra/term_ui as ui
import /src/app { App }
import /src/empire { Empire }
import /src/page { Page }
import /src/places { trail_to }
import ./harness {
  backspace, down, end, escape, has_lines, home, left, page_down, page_up, Press, Presses, render,
  right, screen_after, screen_of, to_kolua, to_taiwili, up,
}

with Fs, Disk, FileInfo, FileControl = FakeDisk.new()

test "Enter goes down a level at a time" {
  expect screen_after("\r").contains("11 provinces")
  expect screen_after("\r\r").contains("75 towns")
  expect screen_after("\r\r\r\r").contains("Maikehu, weaver")
  expect screen_after("\r\r\r\r\r").contains("Kolua Maikehu, 39")
  expect screen_after("\r\r\r\r\r").contains("Pemamiri › Rawehako › Willow Gate › No. 1")
}

test "Left goes up to the row that was opened, and stops at the empire" {
  expect screen_after("\r{down}{down}\r{left}{up}\r") == screen_after("\r{down}\r")
  expect screen_after("\r{left}") == screen_after("\r")
}

test "End, Page Down and Home select a row, Right opens it, and Esc goes up" {
  var app = App {}
  expect screen_of(edit app, "\r{end}{right}", 24).contains("› Bravezhovo\n 555,413 residents")
  expect screen_of(edit app, "{page_down}{right}", 24).contains("› Pidfen\n 8,561 residents")
  expect screen_of(edit app, escape, 24).contains("› Bravezhovo\n")
  expect screen_of(edit app, escape, 24).contains("Empire of Woramfen\n 5,350,891 residents")
  expect screen_of(edit app, "{home}{right}", 24).contains("› Pemamiri\n")
}

test "Page Up undoes Page Down" {
  expect screen_after("\r\r{page_down}{page_up}\r") == screen_after("\r\r\r")
}

test "a person's page has their sketch, and leads to a brother who names them back" {
  expect screen_after(to_kolua).contains("A left-handed weaver of the Khazut, aged 39")
  brother = screen_after("{to_kolua}{down}{down}\r")
  expect brother.contains("Memeo Maikehu (") and brother.contains("Nomaikiri ›")
  expect brother.lines().any(line => line.contains("sister") and line.contains("Kolua Maikehu, 39"))
}

test "each relation on the screen has their own name, age, trade and town" {
  rows: List<Text> = [
    "husband Momeo Pelanga, 51 weaver at home",
    "daughter Kaikili Maikehu, 18 apprentice weaver at home",
    "brother Memeo Maikehu, 50 carter Nomaikiri, Wonwold",
    "partner Firas Cilune, 52 weaver Delmere, Mufan",
    "nephew Tainano Rakoro, 14 apprentice carter Tharinien, Thetithien",
  ]
  expect has_lines(screen_after(to_kolua, rows: 40), 0, rows)
}

test "Backspace retraces the route, and Left goes up from wherever it led" {
  expect screen_after("{to_kolua}{down}{down}\r{backspace}\r")
    == screen_after("{to_kolua}{down}{down}\r")
  expect screen_after("{to_kolua}{backspace.repeat(9)}") == screen_after("\r")
  expect screen_after("{to_kolua}{down}{down}\r{left}").contains("Nomaikiri ›")
}

test "g goes to a census number, which has the same page as by any other route" {
  expect screen_after("\rg1.1.1.1.1\r") == screen_after(to_kolua)
  expect screen_after("\rg2\r") == screen_after("\r{down}\r")
  expect screen_after("\rg99\r").contains("The census has no such number")
  expect screen_after("\rg99\r\x1b") == screen_after("\r")
}

test "on a narrow screen, the top row leaves out the largest places" {
  var app = App {}
  expect screen_of(edit app, to_taiwili, 24, columns: 50).lines()[0].trim()
    == "… › Farmers Close › No. 36 › Taiwili Pokanga"
}

test "no keys break it at any size, and where they lead is as if it were opened first" (
  presses: Presses,
  columns: u8,
  rows: u8,
) {
  set_time_limit(120s)
  var app = App {}, session = ui.Session.new((columns, rows % 64))
  for press in [Press.open] + presses {
    (marked, was_noting) = (copy app.bookmarks.items, app.note_box is not none)
    session.send_keys(press.keys)
    _ = render(edit app, edit session)
    if was_noting and press is :open | :open_to_the_bottom {
      expect marked.all(item => app.bookmarks.find(item.empire, item.bed) is not none)
    } else if was_noting or press is not :bookmark | :remove {
      expect app.bookmarks.items == marked
    }
  }

  wandered = app.tour else panic("the first Enter takes a census")
  place = wandered.here()
  trail = trail_to(wandered.empire, place.beds.from)[..Int(place.level) + 1]
  expect wandered.page == Page.of(Empire.new(wandered.empire.charter), copy trail, wandered.filter)
}
