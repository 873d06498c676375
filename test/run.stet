// Types into the built program, PROGRAM, on a terminal of its own, and checks what it draws. The
// empire has as many peoples and trades as the form allows, so each key has the most to count.
import exec
import net
import settings
import tasks
import extra/tui

// The slowest key takes about a quarter of a second. This leaves room for a slow, busy machine.
const slowest_key = 2s

// Types the keys, and plays the output on `screen`, which is a terminal emulator, until that shows
// `text`.
fn press(terminal: net.Conn, edit screen: tui.Pane, keys: Str, text: Str) {
  start = Clock.monotonic()
  terminal.add(keys.bytes)
  while not screen.frame(0).text().contains(text) {
    output = tasks.limit_waits(10s, () => terminal.next()) catch _ { none }
    _ = screen.push(output else panic("it didn't show {text}, but {screen.frame(0).text()}"))
  }

  time = Clock.monotonic() - start
  Console.print("{time}: {text}")
  if time > slowest_key { panic("it took {time} to show {text}") }
}

fn names(kind: Str, count: Int) -> Text { List.filled_by(count, i => "{kind}{i + 1}").join(",") }

fn main() {
  program = settings.program("PROGRAM") else panic("PROGRAM isn't set")
  options = exec.Start {
    input: :terminal,
    output: :terminal,
    rows: 24,
    columns: 80,
    input_permit: exec.any_input(),
  }

  :started(child) = exec.start(program, options) else panic("it didn't start")
  terminal = Exec.stream(child, :input) else panic("it has no terminal")
  var screen = tui.Pane.new(80, 24, 0)
  for (keys, text) in [
    ("", "A CENSUS OF NOWHERE"),
    ("\t\x15{names("Folk", 10)}\t\x15{names("trade", 30)}", "trade30"),
    ("\r", "11 provinces"),
    ("H", "left-handed residents"),
    ("\r", "75 towns"),
    ("\r", "169 streets"),
    ("\r", "households"),
    ("r", "Kin and partners"),
    ("b", "Bookmarked"),
    ("g7\r", "towns"),
    ("T", "left-handed trade30s"),
    ("r", "Kin and partners"),
    ("q", "## "),
  ] {
    press(terminal, edit screen, keys, text)
  }

  // Read to the end, since it can't end while the terminal's buffer is full.
  while tasks.limit_waits(10s, () => terminal.next()) is not none {}
  if not exec.wait_for_end(child) is :exited(0) { panic("it didn't end cleanly") }
}
