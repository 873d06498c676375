// Makes a cast of 100 with the built program, PROGRAM, and opens it from another folder. Only the
// built program is held to the limits in package.stet, which have to let it save there. Last,
// it prints the players' copy.
import exec
import io
import net
import settings
import tasks
import extra/tui
import ./typing { press }

// These make 200 characters, and each takes a row of the screen.
const note_rows: List<Text> = [
  "Remembers that the party has borrowed her grandmother's",
  "extraordinarily temperamental bell, then broke it, and afterwards",
  "misrepresented everything to the magistrate at Rawehako. Unforgiving to",
  "death.",
]

// It takes under two seconds alone, and has taken seven beside the other scripts. This leaves room
// for a slower machine.
const slowest_opening = 20s

// Calls `play` with the program's terminal, then quits, and returns what was printed.
fn printed_after<E>(take command: exec.Command, play: fn(net.Conn, edit tui.Pane) fails E) -> Text {
  options = exec.Start {
    input: :terminal,
    output: :pipe,
    rows: 24,
    columns: 80,
    input_permit: exec.any_input(),
  }

  :started(child) = exec.start(command, options) else panic("it didn't start")
  output = Exec.stream(child, :output) else panic("it has no output")
  terminal = Exec.stream(child, :input) else panic("it has no terminal")
  var screen = tui.Pane.new(80, 24, 0), printed = List<u8>()
  play(terminal, edit screen)
  terminal.add("q")
  while tasks.limit_waits(10s, () => output.next()) is some(piece) { printed.extend(piece) }
  if not exec.wait_for_end(child) is :exited(0) { panic("it didn't end cleanly") }
  printed.utf8_lossy()
}

fn main() {
  program = settings.text("PROGRAM") else panic("PROGRAM isn't set")
  made = printed_after("{program}", (terminal, edit screen) => {
    press(terminal, edit screen, "", "A CENSUS OF NOWHERE")
    press(terminal, edit screen, "\rg2.1.1.1.1\re{note_rows.join(" ")}\rm", "1 bookmark")
    for count in 2..=100 {
      press(terminal, edit screen, "mg1.1.{count}.1.1\rbm", "{count} bookmarks")
    }
  })

  io.make_folders("game")
  io.rename("bookmarks.md", "game/cast.md")
  opened = printed_after("{program} --open game/cast.md", (terminal, edit screen) => {
    press(terminal, edit screen, "", "100 bookmarks", slowest_opening)
    for row in note_rows { press(terminal, edit screen, "", row) }
    press(terminal, edit screen, "\r", "Kin and partners")
    for row in note_rows { press(terminal, edit screen, "", row) }
  })

  if opened != made or io.read_text("game/cast.md") != made { panic("it opened as {opened}") }

  noted = printed_after("{program} --open game/cast.md", (terminal, edit screen) => {
    press(terminal, edit screen, "", "100 bookmarks", slowest_opening)
    press(terminal, edit screen, "\x1b[FeLast.\r", "Noted, and kept in game/cast.md.")
  })

  if noted != "{made}\nNote: Last.\n" or io.read_text("game/cast.md") != noted {
    panic("the last note wasn't kept")
  }

  handout = printed_after("{program} --open game/cast.md", (terminal, edit screen) => {
    press(terminal, edit screen, "", "100 bookmarks", slowest_opening)
    press(terminal, edit screen, "v", "Players' view")
  })

  if not handout.starts_with("# Empire of Woramfen (players' copy)\n")
      or handout.count("\n## ") != 100
      or handout.contains("Secretly")
      or handout.contains("Note:") {
    panic("the players' copy is {handout}")
  }

  if io.read_text("game/cast.md") != noted { panic("the players' view changed the file") }

  if io.list_names(".") != ["game"] or io.list_names("game") != ["cast.md"] {
    panic("it made another file")
  }
}
