// These tests run the real main on a fake terminal. Time is simulated, so waiting takes no time.
import sockets { FakeSignals }
import system { FakeDisk, FakeEnv, FakeLog, FakeStdin, FakeStdout }
import unix { FakeStderr, FakeTerminal }
import ./printout
import ./samples { full_empire }

with Env = FakeEnv.new(),
  Fs, Disk, FileInfo, FileControl = FakeDisk.new(),
  Log = FakeLog.new(),
  Signals = FakeSignals.new(),
  Stderr = FakeStderr.new(),
  Stdin = FakeStdin { input: [], stays_open: true },
  Stdout, Console = FakeStdout.new(),
  Terminal = FakeTerminal.new()

test "q quits, and the terminal is put back" {
  // If the q were lost, the program would rightly keep running.
  run_as_written()
  Stdin.after(1s, "\r")
  Stdin.after(2s, "q")
  expect main() == 0 and Terminal.mode is :normal
  expect Stdout.out.contains("nowhere")
}

test "the options fill in the form" {
  run_as_written()
  Env.arguments = ["--seed", "moon", "--peoples", "Elves,Giants", "--trades", "cooper"]
  Stdin.after(1s, "\x1b")
  expect main() == 0
  expect ["moon", "Elves,Giants", "cooper"].all(typed => Stdout.out.contains(typed))
}

test "Ctrl-C isn't a success" {
  run_as_written()
  Stdin.after(1s, "\x03")
  expect main() == 130
}

test "the terminal is put back after SIGTERM" {
  run_as_written()  // If the signal were lost, the program would rightly keep running.
  Signals.after(1s, :term)
  _ = main()
  expect Terminal.mode is :normal and Signals.exit_signal == :term
}

test "it says so if there's no terminal" {
  Terminal.attached = false
  expect main() == 1 and Log.lines.any(line => line.contains("can't use the terminal"))
}

table Leaving      | keys: Str | signal: unix.SignalKind? {
  quit             | "q"       | none
  quit_from_list   | "mq"      | none
  ctrl_c           | "\x03"    | none
  ctrl_c_in_dialog | "g1\x03"  | none
  ctrl_c_in_form   | "nx\x03"  | none
  end_of_input     | ""        | none
  terminate        | ""        | :term
  hang_up          | ""        | :hup
  interrupt_signal | ""        | :int
  quit_signal      | ""        | :quit
}

// The keys are typed in one burst with those that leave, so no screen is drawn between them.
fn leave_after(keys: Str, leaving: Leaving) {
  run_as_written()
  Terminal.has_piped_output = each(false, true)
  Stdin.stays_open = leaving != :end_of_input
  Stdin.after(1s, "{keys}{leaving.keys}")
  if leaving.signal is some(signal) { Signals.after(2s, signal) }
  _ = main()
}

test "bookmarks are printed however the user leaves" {
  leave_after("\r\r\r\r\r\rb", each(Leaving.all))
  expect Stdout.out.contains("\n## Kolua Maikehu (1.1.1.1.1)\n\nA left-handed weaver")
}

test "the players' copy is printed however the user leaves the players' view" {
  leave_after("\rg1.1.1.1.1\reXyzzy\rv", each(Leaving.all))
  (_, some(printed)) = Stdout.out.cut_bytes("# Empire of Woramfen (players' copy)\n")
    else panic("it printed the players' copy")
  expect printed.contains("\n## Kolua Maikehu (1.1.1.1.1)\n")
  expect not printed.contains("geese") and not printed.contains("Xyzzy")
}

test "every bookmark that's kept is printed whole, from each empire, and no other" {
  // Mark three people, unmark the second, and mark one in another empire.
  keys = "\rg1.1.1.1.1\rbg1.1.1.1.2\rbg1.1.1.2.2\rbg1.1.1.1.2\rbn\x15moon\rg1.1.1.1.1\rb"
  leave_after(keys, each(Leaving.quit, :hang_up))

  var kept = Bookmarks.new()
  for (seed, bed) in [("nowhere", 0), ("nowhere", 7), ("moon", 0)] {
    _ = kept.add(full_empire(seed), bed)
  }

  expect Stdout.out.ends_with(printout.of(kept, :game_master))
    and printout.of(kept, :game_master).count("\n## ") == 3
}

// This takes what's drawn, which really goes to the terminal, and refuses the printout.
shared type BrokenStdout { reason: system.FsError }

BrokenStdout is Stdout {
  fn write(self, _data: [u8]) {}
  fn flush(self) -> Stdout.flush { :done }

  fn write_unbuffered(self, data: [u8], _more_ms: Int) -> Stdout.write_unbuffered {
    if data.starts_with("# ") { :failed(@reason) } else { :done }
  }
}

test "bookmarks that don't fit on the disk are shown on standard error" {
  run_as_written()
  Stdin.after(1s, "\rg1.1.1.1.1\rbq")
  with Stdout = BrokenStdout { reason: :full } { expect main() == 1 }
  expect Log.lines.any(line => line.contains("the disk is full"))
  expect Stderr.bytes.contains("\n## Kolua Maikehu (1.1.1.1.1)\n")
}

test "in the players' view, standard error gets the players' copy too" {
  run_as_written()
  Stdin.after(1s, "\rg1.1.1.1.1\reXyzzy\rvq")
  with Stdout = BrokenStdout { reason: :full } { expect main() == 1 }
  expect Stderr.bytes.contains("(players' copy)\n") and Stderr.bytes.contains("## Kolua")
  expect not Stderr.bytes.contains("geese") and not Stderr.bytes.contains("Xyzzy")
}
