// A Session runs the view with no terminal.
import ./empire { Empire }
import ./page { Page }
import ./places { trail_to }

const up = "\x1b[A"
const down = "\x1b[B"
const left = "\x1b[D"
const backspace = "\x7f"
const clear = "\x15"

// Returns the text on the screen after these keys are typed.
fn screen_after(keys: Str, rows: Int = 24) -> Text {
  var app = App {}, session = ui.Session.new((80, rows))
  session.send_keys(keys)
  frame = session.render((edit provider) => with ui.View = edit provider { show(edit app) })
  frame.text()
}

test "the form starts with a sample, and Enter accepts what's typed" {
  expect screen_after("").contains("Vessari, Orrow")
  expect screen_after("\r").contains("Empire of Woramfen")
  expect not screen_after("{clear}moon\r").contains("Woramfen")
}

test "on a short screen, the form scrolls to the field that has the focus" {
  expect screen_after("\t\t", rows: 12).contains("farmer, weaver")
}

test "a form that's refused says why" {
  expect screen_after("\t{clear}\r").contains("Name from 1 to 10 peoples")
}

test "Enter goes down a level at a time" {
  expect screen_after("\r").contains("11 provinces")
  expect screen_after("\r\r").contains("75 towns")
  expect screen_after("\r\r\r\r").contains("Maikehu, weaver")
  expect screen_after("\r\r\r\r\r").contains("Kolua Maikehu, 39")
  expect screen_after("\r\r\r\r\r").contains("Pemamiri › Rawehako › Willow Gate › No. 1")
}

test "a row's count is the total of the page that it opens" {
  expect screen_after("\r").contains("419,950")
  expect screen_after("\r{down}\r")
    .lines()
    .any(line => line.contains("Total") and line.contains("419,950"))
}

test "Left goes up to the row that was opened, and stops at the empire" {
  expect screen_after("\r{down}{down}\r{left}{up}\r") == screen_after("\r{down}\r")
  expect screen_after("\r{left}") == screen_after("\r")
}

test "single keys filter to something rare, and x clears the filter" {
  expect screen_after("\r").contains("5,350,891 residents in")
  expect screen_after("\rHT").contains("left-handed bell founders among 5,350,891 residents")
  expect screen_after("\rhhttttttttttttt").contains("left-handed residents among")
  expect screen_after("\rHTx") == screen_after("\r")
}

test "it makes no difference where on the way down a filter was set" {
  expect screen_after("\ra\r\r") == screen_after("\r\r\ra")
}

test "a filter that nobody meets still lists the places" {
  screen = screen_after("\r\r\r\rHTPA")
  expect screen.contains("0 left-handed elderly bell founders of the Ilune among 325 residents")
  expect screen.contains("Maikehu")
}

const to_kolua = "\r\r\r\r\r\r"

test "a person's page has their sketch, and leads to a brother who names them back" {
  expect screen_after(to_kolua).contains("A left-handed weaver of the Khazut, aged 39")
  brother = screen_after("{to_kolua}{down}{down}\r")
  expect brother.contains("Memeo Maikehu (") and brother.contains("Nomaikiri ›")
  expect brother.lines().any(line => line.contains("sister") and line.contains("Kolua Maikehu, 39"))
}

test "Backspace retraces the route, and Left goes up from wherever it led" {
  expect screen_after("{to_kolua}{down}{down}\r{backspace}\r")
    == screen_after("{to_kolua}{down}{down}\r")
  expect screen_after("{to_kolua}{backspace.repeat(9)}") == screen_after("\r")
  expect screen_after("{to_kolua}{down}{down}\r{left}").contains("Nomaikiri ›")
}

test "a place is described, and its people are counted by people and by trade" {
  expect screen_after("\r").lines().any(line => line.contains("Vessari") and line.contains(","))
  expect screen_after("\r\r").contains("A land of") and screen_after("\r\r\r").contains("Built ")
}

test "b bookmarks a person, from their page or their household, and b again undoes it" {
  expect screen_after("{to_kolua}b").contains("★ Kolua Maikehu")
  expect screen_after("{to_kolua}{left}{down}bm").contains("★ Momeo Pelanga")
  expect screen_after("{to_kolua}bbm").contains("0 bookmarks")
}

test "a place can't be bookmarked, and the notice goes at the next key" {
  expect screen_after("\rb").contains("Only a person can be bookmarked")
  expect screen_after("\rb{left}") == screen_after("\r")
}

test "a bookmark can be visited or removed" {
  both = "{to_kolua}b\rb{left.repeat(5)}m"
  expect screen_after(both).contains("2 bookmarks")
  expect screen_after("{both}\r").contains("No. 1 › Kolua Maikehu")
  expect screen_after("{both}d\r").contains("No. 1 › Momeo Pelanga")
  expect screen_after("{both}{down}ddd\r").contains("0 bookmarks")
}

test "g goes to a census number, which has the same page as by any other route" {
  expect screen_after("\rg1.1.1.1.1\r") == screen_after(to_kolua)
  expect screen_after("\rg2\r") == screen_after("\r{down}\r")
  expect screen_after("\rg99\r").contains("The census has no such number")
  expect screen_after("\rg99\r\x1b") == screen_after("\r")
}

test "r meets someone here whom the filter admits" {
  screen = screen_after("\r\r\rHTr")
  expect screen.contains("left-handed") and screen.contains("bell founder of the")
  expect screen.contains("(1.1.")
  expect screen_after("\r\r\r\rHTr").contains("Nobody here matches")
}

test "n returns to the form, and Esc comes back from it" {
  expect screen_after("\r\rn").contains("A CENSUS OF NOWHERE")
  expect screen_after("\r\rn{clear}moon\x1b") == screen_after("\r\r")
}

test "bookmarks outlast their empire, and lead back into it" {
  in_another = "{to_kolua}bn{clear}moon\r"
  expect not screen_after(in_another).contains("Woramfen")
  expect screen_after("{in_another}m\r").contains("★ Kolua Maikehu")
}

table Press          | keys: Str {
  open               | "\r"
  open_to_the_bottom | "\r\r\r\r\r"
  go_up              | "\x1b[D"
  go_back            | "\x7f"
  next_row           | "\x1b[B"
  last_row           | "\x1b[F"
  cancel             | "\x1b"
  people             | "p"
  trade              | "T"
  age                | "a"
  sex                | "s"
  hand               | "H"
  unfilter           | "x"
  random             | "r"
  number             | "g2.3.4"
  bookmark           | "b"
  bookmarks          | "m"
  remove             | "d"
  new                | "n"
}

type Presses = List<Press> where it.size <= 25

test "no keys break it at any size, and where they lead is as if it were opened first" (
  presses: Presses,
  columns: u8,
  rows: u8,
) {
  set_time_limit(120s)
  var app = App {}, session = ui.Session.new((columns, rows % 64))
  for press in [Press.open] + presses {
    session.send_keys(press.keys)
    _ = session.render((edit provider) => with ui.View = edit provider { show(edit app) })
  }

  wandered = app.tour else panic("the first Enter takes a census")
  place = wandered.here()
  trail = trail_to(wandered.empire, place.beds.from)[..Int(place.level) + 1]
  expect wandered.page == Page.of(Empire.new(wandered.empire.charter), copy trail, wandered.filter)
}
