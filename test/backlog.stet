// Stops the built program, PROGRAM, while it's far behind the keys, as it is when one is held down.
// It has to print its bookmark anyway. A simulated clock can't show this, since counting takes no
// time there.
import exec
import settings
import tasks
import extra/tui
import ./typing { press }

fn main() {
  program = settings.program("PROGRAM") else panic("PROGRAM isn't set")
  options = exec.Start {
    input: :terminal,
    output: :pipe,
    rows: 24,
    columns: 80,
    input_permit: exec.any_input(),
  }

  :started(child) = exec.start(program, options) else panic("it didn't start")
  output = Exec.stream(child, :output) else panic("it has no output")
  terminal = Exec.stream(child, :input) else panic("it has no terminal")
  var screen = tui.Pane.new(80, 24, 0)
  press(terminal, edit screen, "", "A CENSUS OF NOWHERE")
  press(terminal, edit screen, "\rg1.1.1.1.1\rb", "Bookmarked")
  press(terminal, edit screen, "g7\rH", "left-handed residents")

  terminal.add("a".repeat(1000).bytes)
  _ = tasks.sleep(200ms)
  _ = Net.close(terminal)

  var printed = List<u8>()
  while tasks.limit_waits(10s, () => output.next()) is some(piece) { printed.extend(piece) }
  if not printed.contains("## Kolua Maikehu (1.1.1.1.1)") { panic("the bookmark was lost") }
}
