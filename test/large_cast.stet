// Makes a cast of 100 with the built program, PROGRAM, and opens it from another folder. Only the
// built program is held to the limits in package.stet, which have to let it save there. Last,
// it prints the players' copy.
import exec
import io
import settings
import ./typing { Run }

// These make 200 characters, and each takes a row of the screen.
const note_rows: List<Text> = [
  "Remembers that the party has borrowed her grandmother's",
  "extraordinarily temperamental bell, then broke it, and afterwards",
  "misrepresented everything to the magistrate at Rawehako. Unforgiving to",
  "death.",
]

// It takes under two seconds alone, and has taken seven beside the other scripts. This leaves room
// for a slower machine.
const slowest_opening = 20s

// Calls `play` with the running program, then quits, and returns what was printed.
fn printed_after<E>(take command: exec.Command, play: fn(edit Run) fails E) -> Text {
  var run = Run.start(command, :pipe)
  play(edit run)
  run.terminal.add("q")
  run.finish()
}

fn main() {
  program = settings.text("PROGRAM") else panic("PROGRAM isn't set")
  made = printed_after("{program}", (edit run) => {
    run.press("", "A CENSUS OF NOWHERE")
    run.press("\rg2.1.1.1.1\re{note_rows.join(" ")}\rm", "1 bookmark")
    for count in 2..=100 { run.press("mg1.1.{count}.1.1\rbm", "{count} bookmarks") }
  })

  io.make_folders("game")
  io.rename("bookmarks.md", "game/cast.md")
  opened = printed_after("{program} --open game/cast.md", (edit run) => {
    run.press("", "100 bookmarks", slowest_opening)
    for row in note_rows { run.press("", row) }
    run.press("\r", "Kin and partners")
    for row in note_rows { run.press("", row) }
  })

  if opened != made or io.read_text("game/cast.md") != made { panic("it opened as {opened}") }

  noted = printed_after("{program} --open game/cast.md", (edit run) => {
    run.press("", "100 bookmarks", slowest_opening)
    run.press("\x1b[FeLast.\r", "Noted, and kept in game/cast.md.")
  })

  if noted != "{made}\nNote: Last.\n" or io.read_text("game/cast.md") != noted {
    panic("the last note wasn't kept")
  }

  handout = printed_after("{program} --open game/cast.md", (edit run) => {
    run.press("", "100 bookmarks", slowest_opening)
    run.press("v", "Players' view")
  })

  if not handout.starts_with("# Empire of Woramfen (players' copy)\n")
      or handout.count("\n## ") != 100
      or handout.contains("Secretly")
      or handout.contains("Note:") {
    panic("the players' copy is {handout}")
  }

  if io.read_text("game/cast.md") != noted { panic("the players' view changed the file") }

  if io.list_names(".") != ["game"] or io.list_names("game") != ["cast.md"] {
    panic("it made another file")
  }
}
