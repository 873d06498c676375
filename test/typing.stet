// Starts a program on a terminal of its own and types into it, for the scripts beside this file.
import exec
import net
import settings
import tasks
import extra/tui

// The slowest key takes about a quarter of a second. This leaves room for a slow, busy machine.
const slowest_key = 2s

// Where the program's standard output goes. A pipe stands for a file, as in `census > cast.md`.
pub type Output = terminal | pipe

// `screen` is a terminal emulator, which has what the program has drawn so far.
pub data Run { child: exec.Child, terminal: net.ConnId, screen: tui.Pane }

pub fn built_program() -> exec.Command {
  settings.program("PROGRAM") else panic("PROGRAM isn't set")
}

pub fn Run.start(command: exec.Command, output: Output) -> Run {
  options = exec.Start {
    input: :terminal,
    output: if output == :pipe { :pipe } else { :terminal },
    rows: 24,
    columns: 80,
    input_permit: exec.any_input(),
  }

  :started(child) = exec.start(command, options) else panic("it didn't start")
  terminal = Exec.stream(child, :input) else panic("it has no terminal")
  Run { child, terminal, screen: tui.Pane.new(80, 24, 0) }
}

// Types the keys, and waits for the screen to show `text`.
pub fn Run.press(edit self, keys: Str, text: Str, limit: Duration = slowest_key) {
  start = Clock.monotonic()
  @terminal.add(keys.bytes)
  while not @screen.frame(0).text().contains(text) {
    drawn = tasks.limit_waits(max(limit, 10s), () => @terminal.next()) catch _ { none }
    _ = @screen.push(drawn else panic("it didn't show {text}, but {@screen.frame(0).text()}"))
  }

  time = Clock.monotonic() - start
  Console.print("{time}: {text}")
  if time > limit { panic("it took {time} to show {text}") }
}

// Returns the rest of the program's standard output.
pub fn Run.read_to_end(self) -> Text {
  output = Exec.stream(@child, :output) else @terminal
  var printed = List<u8>()
  while tasks.limit_waits(10s, () => output.next()) is some(piece) { printed.extend(piece) }
  printed.utf8_lossy()
}

// Returns what's printed as the program ends, which it has to do with 0.
pub fn Run.finish(take self) -> Text {
  // This comes first, since the program can't end while its output is waiting to be read.
  printed = @read_to_end()
  if not exec.wait_for_end(@child) is :exited(0) { panic("it didn't end cleanly") }
  printed
}
