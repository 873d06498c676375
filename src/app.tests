import io
import system { FakeDisk }
import ./samples { printout_of, taiwili }

with Fs, Disk, FileInfo, FileControl = FakeDisk.new()

const people: List<Text> = ["Taiwili Pokanga (1.1.48.36.1)", "Fiandir Ciavith (2.42.32.36.3)"]
const some_notes: List<Text> = ["Has the map.", "Buy snacks.", ""]

type Indent = Size where it <= 3
type Depth = Size where 1 <= it <= 6

// What a user may add to a cast. Each u8 picks a person or some words.
type Addition =
  | person(u8, Indent)
  | title(Indent)
  | own_heading(u8, Indent, Depth)
  | note(u8)
  | prose(u8)

type Additions = List<Addition> where it.size <= 12

// `person` is none if the note is under a heading of the user's own.
data NoteLine { number: Int, person: Text?, words: Text }

// A cast of Taiwili alone, with the additions. Also returns where its notes are.
fn edited_cast(additions: Additions) -> (Text, List<NoteLine>) {
  var text = printout_of([taiwili]), notes = List<NoteLine>()
  var last_person = copy people[0], is_own = false
  for addition in additions {
    text.add("\n")
    match addition {
      :person(whom, indent) => {
        (last_person, is_own) = (people[whom % 2], false)
        text.add("{" ".repeat(indent)}## {last_person}\n")
      }
      :title(indent) => {
        is_own = false
        text.add("{" ".repeat(indent)}# Empire of Woramfen\n")
      }
      :own_heading(which, indent, depth) => {
        is_own = true
        words = [" Plans", "", " {people[1]}{if depth == 2 { " - dead" } else { "" }}"][which % 3]
        text.add("{" ".repeat(indent)}{"#".repeat(depth)}{words}\n")
      }
      :note(which) => {
        words = some_notes[which % 3]
        text.add("Note: {words}\n")
        person: Text? = if is_own { none } else { last_person }
        notes.push(NoteLine { number: text.count("\n"), person, words })
      }
      :prose(which) => text.add(["    ## Plans\n", "####### Plans\n", "#plans\n"][which % 3])
    }
  }

  (text, notes)
}

test "each note opens with the person it's under, or the first that doesn't is named" (
  additions: Additions,
) {
  set_time_limit(120s)
  (text, notes) = edited_cast(additions)
  io.save("cast.md", text)
  app = App.open("cast.md")

  has_fiandir = additions.any(addition => addition is :person(whom, _) and whom % 2 == 1)
  expect app.bookmarks.items.map(item => item.sketch.title)
    == people[..if has_fiandir { 2 } else { 1 }]
  for item in app.bookmarks.items {
    expect (item.note?.text else "")
      == (notes.last_where(note => note.person == item.sketch.title)?.words else "")
  }

  lost = notes.first_where(
    note => note.person is none or notes.any(later => {
      later.number > note.number and later.person == note.person and later.words != note.words
    })
  )

  expect app.notice.text
    == if lost is some(note) { "Skipped the note on line {note.number}." } else { "" }
}
