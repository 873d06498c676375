// Stops the built program, PROGRAM, while it's far behind the keys, as it is when one is held down.
// It has to print its bookmark anyway. A simulated clock can't show this, since counting takes no
// time there.
import exec
import tasks
import unix
import ./typing { built_program, Run }

// Each of these makes a page, on one of the screens, and can be repeated for ever.
table Work  | keys: Str {
  filter    | "a"
  random    | "r"
  open      | "\r\x7f"
  number    | "g7\r"
  bookmarks | "m\r"
  form      | "n\r"
  saves     | "g1.1.1.1.2\rb"
}

// None closes the terminal.
const stops: List<unix.SignalKind?> = [none, :hup, :term, :int, :quit]

// The most that a terminal holds for a program that isn't reading, on a Mac.
const backlog_bytes = 1000

fn is_printed_after(work: Work, stop: unix.SignalKind?) -> Bool {
  var run = Run.start(built_program(), :pipe)
  run.press("", "A CENSUS OF NOWHERE")
  run.press("\rg1.1.1.1.1\rb", "Bookmarked")
  run.press("g7\rH", "left-handed residents")

  run.terminal.add(work.keys.repeat(backlog_bytes / work.keys.size).bytes)
  _ = tasks.sleep(200ms)
  match stop {
    some(signal) => _ = Exec.signal(run.child, signal, false)
    none => _ = Net.close(run.terminal)
  }

  run.read_to_end().contains("## Kolua Maikehu (1.1.1.1.1)")
}

fn main() {
  var lost = List<Text>()
  for work in Work.all {
    for stop in stops {
      if not is_printed_after(work, stop) {
        lost.push("{work} and {if stop is some(signal) { "{signal}" } else { "closing" }}")
      }
    }
  }

  if not lost.is_empty() { panic("the bookmark was lost after {lost.join(", ")}") }
}
