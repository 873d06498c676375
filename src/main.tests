// These tests run the real main on a fake terminal. Time is simulated, so waiting takes no time.
import sockets { FakeSignals }
import system { FakeEnv, FakeLog, FakeStdin, FakeStdout }
import unix { FakeTerminal }

with Env = FakeEnv.new(),
  Log = FakeLog.new(),
  Signals = FakeSignals.new(),
  Stdin = FakeStdin { input: [], stays_open: true },
  Stdout, Console = FakeStdout.new(),
  Terminal = FakeTerminal.new()

test "q quits, and the terminal is put back" {
  // If the q were lost, the program would rightly keep running.
  run_as_written()
  Stdin.after(1s, "\r")
  Stdin.after(2s, "q")
  expect main() == 0 and Terminal.mode is :normal
  expect Stdout.out.contains("nowhere")
}

test "the options fill in the form" {
  run_as_written()
  Env.arguments = ["--seed", "moon", "--peoples", "Elves,Giants", "--trades", "cooper"]
  Stdin.after(1s, "\x1b")
  expect main() == 0
  expect ["moon", "Elves,Giants", "cooper"].all(typed => Stdout.out.contains(typed))
}

test "Ctrl-C isn't a success" {
  run_as_written()
  Stdin.after(1s, "\x03")
  expect main() == 130
}

test "the terminal is put back after SIGTERM" {
  run_as_written()  // If the signal were lost, the program would rightly keep running.
  Signals.after(1s, :term)
  _ = main()
  expect Terminal.mode is :normal and Signals.exit_signal == :term
}

test "it says so if there's no terminal" {
  Terminal.attached = false
  expect main() == 1 and Log.lines.any(line => line.contains("can't use the terminal"))
}

type Leaving = quit | interrupt | terminate | hang_up

test "bookmarks are printed however the user leaves" {
  run_as_written()
  Terminal.has_piped_output = each(false, true)
  Stdin.after(1s, "\r\r\r\r\r\rb")
  match each(Leaving.all) {
    :quit => Stdin.after(2s, "q")
    :interrupt => Stdin.after(2s, "\x03")
    :terminate => Signals.after(2s, :term)
    :hang_up => Signals.after(2s, :hup)
  }

  _ = main()
  expect Stdout.out.contains("\n## Kolua Maikehu (1.1.1.1.1)\n\nA left-handed weaver")
}
