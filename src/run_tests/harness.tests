// Runs whole copies of the program, on a simulated machine with one disk. The tests in this folder
// share these helpers.
import file_details
import io
import extra/tui
import server/scenarios { HostProcess, main_host, read_file, start_command }

pub const cant_keep = "Can't keep the bookmarks in a file. They'll be printed when you quit."

pub const to_the_moon = "n\x15moon\t\x15Elves, Giants\t\x15farmer, witch, spy\r"

pub const alt_b = "\x1bb"

pub fn open_the_sample() -> HostProcess {
  run = start_command("", has_piped_output: true, has_terminal: true)
  press(run, "\r", "11 provinces")
  run
}

pub fn open_file(name: Str, title: Str = "2 bookmarks") -> HostProcess {
  run = start_command("--open {name}", has_piped_output: true, has_terminal: true)
  press(run, "", title)
  run
}

pub fn screen(run: HostProcess) -> Text {
  var pane = tui.Pane.new(80, 24, 0)
  _ = pane.push(run.terminal_output().bytes)
  pane.frame(0).text()
}

// Types the keys, and waits for the screen to show the text.
pub fn press(run: HostProcess, keys: Str, text: Str) {
  run.type_text(keys)
  _ = scenarios.becomes_true(1s, () => screen(run).contains(text))
  expect screen(run).contains(text)
}

// Types the keys, and waits until any Esc among them can no longer begin another key.
pub fn type_and_pause(run: HostProcess, keys: Str) {
  run.type_text(keys)
  scenarios.wait(100ms)
}

// Goes to a census number, presses b, and waits for the notice.
pub fn press_b_on(run: HostProcess, number: Str, notice: Str) {
  press(run, "g{number}\r", "b bookmark")
  press(run, "b", notice)
}

// Returns what the run printed.
pub fn quit(run: HostProcess) -> Text {
  run.type_text("q")
  expect run.wait_for_exit(1s) == 0
  run.stdout()
}

// Ends the run in a way that leaves it no time to do anything more.
pub fn kill(run: HostProcess) {
  run.signal(:kill)
  expect run.wait_for_exit(1s) is not none
}

// The simulated machine comes with a folder named data.
pub fn names_in_folder() -> List<Text> {
  main_host().run_function(() => io.list_names(".")).filter(name => name != "data")
}

// Every file in the folder, even a hidden one, with its text.
pub fn files_in_folder() -> Map<Text, Text> {
  Map.of(names_in_folder(), name => (name, read_file(name) else panic("it's a file")))
}

pub fn allow_writing(is_allowed: Bool) {
  main_host().run_function(() => file_details.chmod(".", if is_allowed { 0o755 } else { 0o555 }))
}
