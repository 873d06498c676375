// The keys that filter a page, and `r`, which meets someone who fits.
import system { FakeDisk }
import /src/app { App }
import /src/charter { Draft }
import /src/dice { Dice }
import ./harness { escape, left, open_the_noted_cast, screen_after, screen_of }

with Fs, Disk, FileInfo, FileControl = FakeDisk.new()

test "single keys filter to something rare, and x clears the filter" {
  expect screen_after("\r").contains("5,350,891 residents in")
  expect screen_after("\rHT").contains("left-handed bell founders among 5,350,891 residents")
  expect screen_after("\rhhttttttttttttt").contains("left-handed residents among")
  expect screen_after("\rHTx") == screen_after("\r")
}

test "each filter key sets its own question" {
  (key, found) = each(
    ("p", "residents of the Vessari among"),
    ("t", "farmers among"),
    ("a", "apprentices among"),
    ("s", "female residents among"),
    ("h", "right-handed residents among"),
  )
  expect screen_after("\r{key}").contains(found)
}

const capitals = Draft {
  peoples: "the Fen, The Orrow, Theran",
  trades: "Thief, Shaman, Master Thief, Man of letters",
}

test "names with capitals or a the of their own are spelled as they should be" {
  (keys, found) = each(
    ("t", "2,853,806 Thieves among"),
    ("tt", "1,605,270 Shamans among"),
    ("ttt", "713,456 Master Thieves among"),
    ("tttt", "178,363 Men of letters among"),
    ("g1.1.5\r", "› Thieves Walk\n 135 residents in"),
    ("p", "2,229,532 residents of the Fen among"),
    ("pp", "1,783,632 residents of The Orrow among"),
    ("ppp", "1,337,731 residents of the Theran among"),
  )
  var app = App { draft: capitals }
  expect screen_of(edit app, "\r{keys}", 24).contains(found)
}

test "it makes no difference where on the way down a filter was set" {
  expect screen_after("\ra\r\r") == screen_after("\r\r\ra")
}

test "a filter that nobody meets still lists the places" {
  screen = screen_after("\r\r\r\rHTPA")
  expect screen.contains("0 left-handed elderly bell founders of the Ilune among 325 residents")
  expect screen.contains("Maikehu")
}

test "the filter lasts through a visit to a bookmark, and its keys do nothing on a person's page" {
  var app = open_the_noted_cast()
  _ = screen_of(edit app, escape, 24)
  page = screen_of(edit app, "HTm\r", 24)
  expect page.contains("› Taiwili Pokanga\n")
  for key in ["x", "t", "p"] { expect screen_of(edit app, key, 24) == page }
  expect screen_of(edit app, left, 24).contains(" 1 left-handed bell founder among 3 residents")
}

test "r meets someone here whom the filter admits" {
  screen = screen_after("\r\r\rHTr")
  expect screen.contains("left-handed") and screen.contains("bell founder of the")
  expect screen.contains("(1.1.")
  expect screen_after("\r\r\r\rHTr").contains("Nobody here matches")
}

test "r can meet each of those who fit" {
  var app = App {}, met = Set<Int>()
  expect screen_of(edit app, "\rHTPAS", 24).contains(" 6 left-handed male elderly bell founders")
  for roll in 0..30 {
    app.visit_any_match(Dice.new("{roll}"))
    met.add(app.tour?.current_person() else panic("it opens a person's page"))
  }

  expect met.size == 6
}
