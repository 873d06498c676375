// Types into the built program, PROGRAM, on a terminal of its own, and checks what it draws. The
// empire has as many peoples and trades as the form allows, so each key has the most to count.
import exec
import settings
import tasks
import extra/tui
import ./lists { numbered }
import ./typing { press }

fn main() {
  program = settings.program("PROGRAM") else panic("PROGRAM isn't set")
  options = exec.Start {
    input: :terminal,
    output: :terminal,
    rows: 24,
    columns: 80,
    input_permit: exec.any_input(),
  }

  :started(child) = exec.start(program, options) else panic("it didn't start")
  terminal = Exec.stream(child, :input) else panic("it has no terminal")
  var screen = tui.Pane.new(80, 24, 0)
  for (keys, text) in [
    ("", "A CENSUS OF NOWHERE"),
    ("\t\x15{numbered("Folk", 10)}\t\x15{numbered("trade", 30)}", "trade 30"),
    ("\r", "11 provinces"),
    ("H", "left-handed residents"),
    ("\r", "75 towns"),
    ("\r", "169 streets"),
    ("\r", "households"),
    ("r", "Kin and partners"),
    ("b", "Bookmarked"),
    ("g7\r", "towns"),
    ("T", "left-handed trade 30s"),
    ("r", "Kin and partners"),
    ("q", "## "),
  ] {
    press(terminal, edit screen, keys, text)
  }

  // Read to the end, since it can't end while the terminal's buffer is full.
  while tasks.limit_waits(10s, () => terminal.next()) is not none {}
  if not exec.wait_for_end(child) is :exited(0) { panic("it didn't end cleanly") }
}
