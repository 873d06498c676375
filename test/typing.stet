// Types into a program on a terminal, for the scripts beside this file.
import net
import tasks
import extra/tui

// The slowest key takes about a quarter of a second. This leaves room for a slow, busy machine.
const slowest_key = 2s

// Types the keys, and plays the output on `screen`, which is a terminal emulator, until that shows
// `text`.
pub fn press(
  terminal: net.Conn,
  edit screen: tui.Pane,
  keys: Str,
  text: Str,
  limit: Duration = slowest_key,
) {
  start = Clock.monotonic()
  terminal.add(keys.bytes)
  while not screen.frame(0).text().contains(text) {
    output = tasks.limit_waits(max(limit, 10s), () => terminal.next()) catch _ { none }
    _ = screen.push(output else panic("it didn't show {text}, but {screen.frame(0).text()}"))
  }

  time = Clock.monotonic() - start
  Console.print("{time}: {text}")
  if time > limit { panic("it took {time} to show {text}") }
}
