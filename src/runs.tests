// These tests run whole copies of the program, on a simulated machine with one disk.
import file_details
import io
import sim
import extra/tui
import server/scenarios {
  HostProcess, main_host, read_file, remove_file, start_command, write_file,
}
import ./main
import ./samples { fiandir, hawea, kolua, printout_of, taiwili, the_cast, the_noted_cast }

const cant_keep = "Can't keep the bookmarks in a file. They'll be printed when you quit."

fn screen(run: HostProcess) -> Text {
  var pane = tui.Pane.new(80, 24, 0)
  _ = pane.push(run.terminal_output().bytes)
  pane.frame(0).text()
}

// Types the keys, and waits for the screen to show the text.
fn press(run: HostProcess, keys: Str, text: Str) {
  run.type_text(keys)
  _ = scenarios.becomes_true(1s, () => screen(run).contains(text))
  expect screen(run).contains(text)
}

// Types the keys, and waits until any Esc among them can no longer begin another key.
fn type_and_pause(run: HostProcess, keys: Str) {
  run.type_text(keys)
  scenarios.wait(100ms)
}

fn open_the_sample() -> HostProcess {
  run = start_command("", has_piped_output: true, has_terminal: true)
  press(run, "\r", "11 provinces")
  run
}

// Goes to a census number, presses b, and waits for the notice.
fn press_b_on(run: HostProcess, number: Str, notice: Str) {
  press(run, "g{number}\r", "b bookmark")
  press(run, "b", notice)
}

// The simulated machine comes with a folder named data.
fn names_in_folder() -> List<Text> {
  main_host().run_function(() => io.list_names(".")).filter(name => name != "data")
}

// Every file in the folder, even a hidden one, with its text.
fn files_in_folder() -> Map<Text, Text> {
  Map.of(names_in_folder(), name => (name, read_file(name) else panic("it's a file")))
}

fn allow_writing(is_allowed: Bool) {
  main_host().run_function(() => file_details.chmod(".", if is_allowed { 0o755 } else { 0o555 }))
}

// Returns what the run printed.
fn quit(run: HostProcess) -> Text {
  run.type_text("q")
  expect run.wait_for_exit(1s) == 0
  run.stdout()
}

test "the file takes the first free name, and follows a removal" with scenarios {
  scenarios.run(main.main, autostart: false, files: [("bookmarks.md", "my notes")], () => {
    main_host().run_function(() => io.make_folders("bookmarks-2.md"))
    run = open_the_sample()
    press_b_on(run, taiwili, "Bookmarked, and kept in bookmarks-3.md.")
    press_b_on(run, fiandir, "Bookmarked, and kept in bookmarks-3.md.")
    press(run, "md", "1 bookmark")
    printed = quit(run)
    expect printed == printout_of([fiandir]) and read_file("bookmarks-3.md") == printed
    expect read_file("bookmarks.md") == "my notes"
  })
}

test "a run with no bookmark makes no file, and one that removes its last empties it"
    with scenarios {
  scenarios.run(main.main, autostart: false, () => {
    looking = open_the_sample()
    press(looking, "\rb", "Only a person can be bookmarked")
    press(looking, "md", "0 bookmarks")
    expect quit(looking) == "" and names_in_folder().is_empty()

    undoing = open_the_sample()
    press_b_on(undoing, taiwili, "Bookmarked")
    press(undoing, "b", "Bookmark removed.")
    expect quit(undoing) == "" and files_in_folder() == Map.of_pairs([("bookmarks.md", "")])
  })
}

test "of two runs, the first to bookmark someone gets the first name" with scenarios {
  scenarios.run(main.main, autostart: false, () => {
    (first, second) = (open_the_sample(), open_the_sample())
    press_b_on(second, taiwili, "Bookmarked, and kept in bookmarks.md.")
    press_b_on(first, fiandir, "Bookmarked, and kept in bookmarks-2.md.")
    expect read_file("bookmarks.md") == printout_of([taiwili])
    expect read_file("bookmarks-2.md") == printout_of([fiandir])
  })
}

test "in a folder that can't be written to, the bookmark stands and is printed" with scenarios {
  scenarios.run(main.main, autostart: false, () => {
    allow_writing(false)
    run = open_the_sample()
    press_b_on(run, taiwili, cant_keep)
    expect screen(run).contains("★ Taiwili Pokanga") and quit(run) == printout_of([taiwili])
  })
}

const three_people: List<Text> = [kolua, taiwili, fiandir]

const file_names: List<Text> = [
  "bookmarks.md", "bookmarks-2.md", "bookmarks-3.md", "bookmarks-4.md", "bookmarks-5.md",
]

// What two runs and their user may do in one folder. Each number picks a run, a person or a name.
type Step =
  | press_b(u8, u8)
  | press_d(u8)
  | put_notes(u8)
  | delete_file(u8)
  | forbid_writing
  | allow_writing

type Steps = List<Step> where it.size <= 10

// What the folder should hold, worked out from the ticket's words. `file_of` has the name of the
// file that each run made, for as long as that file is there.
data Model {
  files: Map<Text, Text> = Map(),
  marked: List<List<Text>> = [[], []],
  file_of: Map<Int, Text> = Map(),
  is_writable: Bool = true,
}

// Returns the name of the file that now has the run's bookmarks, unless it can't be written.
fn Model.toggle(edit self, run: Int, number: Str) -> Text? {
  edit marked = @marked[run]
  if marked.find(number) is some(at) { _ = marked.remove(at) } else { marked.push(number) }
  if not @is_writable { return none }

  first_free = file_names.first_where(name => not @files.has(name))
  name = copy @file_of.get_or_insert_by(run, () => first_free else panic("five names are enough"))
  @files[name] = printout_of(@marked[run])
  name
}

fn Model.delete(edit self, name: Str) {
  _ = @files.swap_remove(name)
  @file_of.retain((_, own) => own != name)
}

fn take_step(step: Step, runs: [HostProcess], edit model: Model) {
  match step {
    :press_b(which, whom) => {
      (run, number) = (Int(which % 2), three_people[whom % 3])
      was_marked = model.marked[run].has(number)
      notice = match model.toggle(run, number) {
        some(name) => if was_marked {
          "Bookmark removed. Saved in {name}."
        } else {
          "Bookmarked, and kept in {name}."
        }
        none => cant_keep
      }

      press_b_on(runs[run], number, notice)
    }
    :press_d(which) => {
      run = Int(which % 2)
      press(runs[run], "m\x1b[H", "d remove")
      last_row: Text = if model.marked[run].first() is some(first) {
        model.toggle(run, copy first).map(name => "Bookmark removed. Saved in {name}.")
          else cant_keep
      } else {
        "d remove"
      }

      press(runs[run], "d", model.marked[run].size.with_noun("bookmark"))
      expect screen(runs[run]).lines()[23].contains(last_row)
      press(runs[run], "m", "b bookmark")
    }
    :put_notes(which) => if model.is_writable {
      name = file_names[which % 3]
      if model.files.has(name) { remove_file(name) }
      write_file(name, "my notes")
      model.delete(name)
      model.files[name] = "my notes"
    }
    :delete_file(which) => if model.is_writable and model.files.has(file_names[which % 3]) {
      remove_file(file_names[which % 3])
      model.delete(file_names[which % 3])
    }
    :forbid_writing | :allow_writing => {
      model.is_writable = step is :allow_writing
      allow_writing(model.is_writable)
    }
  }
}

type Stop = quit | ctrl_c | hang_up | kill

test "each run's own file has what the screen shows, and no other file is touched" (
  steps: Steps,
  stop: Stop,
) with scenarios {
  set_time_limit(120s)
  scenarios.run(main.main, autostart: false, () => {
    runs = [open_the_sample(), open_the_sample()]
    var model = Model {}
    for step in steps {
      take_step(step, runs, edit model)
      expect files_in_folder() == model.files
    }

    for i, run in runs {
      match stop {
        :quit => run.type_text("q")
        :ctrl_c => run.type_text("\x03")
        :hang_up => run.signal(:hup)
        :kill => run.signal(:kill)
      }

      expect run.wait_for_exit(1s) is not none
      expect run.stdout() == if stop == :kill { "" } else { printout_of(model.marked[i]) }
    }

    expect files_in_folder() == model.files
  })
}

test "a file that the user has edited, or linked to, is left alone" with scenarios {
  scenarios.run(main.main, autostart: false, () => {
    run = open_the_sample()
    press_b_on(run, taiwili, "kept in bookmarks.md.")
    is_linked = each(false, true)
    main_host().run_function(() => if is_linked {
      io.rename("bookmarks.md", "cast.md")
      file_details.make_symlink("cast.md", "bookmarks.md")
    } else {
      io.append_lines("bookmarks.md", "my notes\n")
    })

    before = main_host().run_function(() => io.read("bookmarks.md"))
    press_b_on(run, fiandir, "kept in bookmarks-2.md.")
    expect main_host().run_function(() => io.read("bookmarks.md")) == before
    expect read_file("bookmarks-2.md") == printout_of([taiwili, fiandir])
  })
}

test "a file that's made read-only stays as it is, until it can be written again" with scenarios {
  scenarios.run(main.main, autostart: false, () => {
    run = open_the_sample()
    press_b_on(run, taiwili, "kept in bookmarks.md.")
    main_host().run_function(() => file_details.chmod("bookmarks.md", 0o400))
    press_b_on(run, fiandir, cant_keep)
    expect files_in_folder() == Map.of_pairs([("bookmarks.md", printout_of([taiwili]))])

    main_host().run_function(() => file_details.chmod("bookmarks.md", 0o600))
    press_b_on(run, kolua, "kept in bookmarks.md.")
    expect read_file("bookmarks.md") == printout_of([taiwili, fiandir, kolua])
    expect main_host().run_function(() => file_details.metadata("bookmarks.md", false))?.mode
      == 0o600
  })
}

test "two runs that make their files at the same moment get one each" with scenarios {
  set_time_limit(120s)
  scenarios.run(main.main, autostart: false, () => {
    runs = [open_the_sample(), open_the_sample()]
    numbers = [taiwili, fiandir]
    for i, run in runs { press(run, "g{numbers[i]}\r", "Kin and partners") }
    simulate(only: [], () => {
      for run in runs { run.type_text("b") }
      scenarios.wait(1m)
    })

    expect names_in_folder().size == 2
    for i, run in runs {
      name = file_names.first_where(name => screen(run).contains("kept in {name}.")) else ""
      expect read_file(name) == printout_of([numbers[i]])
    }
  })
}

test "a signal during a save leaves the file with what's printed" with scenarios {
  set_time_limit(120s)
  scenarios.run(main.main, autostart: false, () => {
    run = open_the_sample()
    press_b_on(run, taiwili, "Bookmarked")
    press(run, "g{fiandir}\r", "b bookmark")
    operation = each(1..=30)
    (_, signaled) = sim.pause_at_file_operation(
      operation,
      1m,
      () => {
        run.type_text("b")
        scenarios.wait(1s)
      },
      _ => run.signal(:hup),
    )

    if operation == 30 { expect signaled is none }  // So no operation was left out.
    if signaled is none { run.signal(:hup) }
    expect run.wait_for_exit(1s) is not none
    expect run.stdout() == printout_of([taiwili, fiandir])
    expect files_in_folder() == Map.of_pairs([("bookmarks.md", run.stdout())])
  })
}

test "whatever fails during a save, the file is whole and has all that was said to be kept"
    with scenarios {
  set_time_limit(120s)
  (one, both) = (printout_of([taiwili]), printout_of([taiwili, fiandir]))
  scenarios.run(main.main, autostart: false, () => {
    run = open_the_sample()
    is_first = each(true, false)
    if not is_first { press_b_on(run, taiwili, "Bookmarked") }
    press(run, "g{if is_first { taiwili } else { fiandir }}\r", "b bookmark")
    simulate(() => {
      run.type_text("b")
      scenarios.wait(1m)
    })

    scenarios.power_loss()
    (before, after): (Text?, Text?) = if is_first { (none, one) } else { (one, both) }
    kept = read_file("bookmarks.md")
    expect kept == after or (kept == before and not screen(run).contains("Bookmarked"))
  })
}

test "a save that finds the disk full leaves no draft, even after a power cut" with scenarios {
  scenarios.run(main.main, autostart: false, () => {
    run = open_the_sample()
    press_b_on(run, taiwili, "Bookmarked")
    main_host().edit_disk(disk => { disk.free_bytes = 100 })
    press_b_on(run, fiandir, cant_keep)
    main_host().edit_disk(disk => disk.restart(each(0..5)))
    expect files_in_folder() == Map.of_pairs([("bookmarks.md", printout_of([taiwili]))])
  })
}

test "a file that takes the name while a save is syncing isn't replaced" with scenarios {
  scenarios.run(main.main, autostart: false, () => {
    run = open_the_sample()
    press_b_on(run, taiwili, "kept in bookmarks.md.")
    press(run, "g{fiandir}\r", "b bookmark")
    scenarios.set_disk_fault(:slow(1s))
    run.type_text("b")
    expect scenarios.becomes_true(1m, () => names_in_folder().size == 2)
    remove_file("bookmarks.md")
    write_file("bookmarks.md", "my notes")
    expect scenarios.becomes_true(1m, () => screen(run).contains("kept in bookmarks-2.md."))
    expect read_file("bookmarks.md") == "my notes"
  })
}

// Ends the run in a way that leaves it no time to do anything more.
fn kill(run: HostProcess) {
  run.signal(:kill)
  expect run.wait_for_exit(1s) is not none
}

test "a note bookmarks its person, and is in the file after kill -9" with scenarios {
  scenarios.run(main.main, autostart: false, () => {
    run = open_the_sample()
    press(run, "g{taiwili}\re  Owes the party   40 crowns. \r", "Noted, and kept in bookmarks.md.")
    expect screen(run).contains("★ Taiwili Pokanga")
    kill(run)
    expect read_file("bookmarks.md")
      == printout_of([taiwili]) + "\nNote: Owes the party 40 crowns.\n"
  })
}

test "a note that's canceled, empty or too long changes nothing, and nor does one b"
    with scenarios {
  scenarios.run(main.main, autostart: false, () => {
    run = open_the_sample()
    press(run, "g{taiwili}\requit", "Enter keep")
    type_and_pause(run, "\x1b")
    press(run, "e\re{"é".repeat(201)}\r", "A note has at most 200 characters.")
    expect screen(run).count("é") == 201 and not screen(run).contains("★")
    expect names_in_folder().is_empty()

    press(run, "\x7f\r", "Noted, and kept in bookmarks.md.")
    for keys in ["b", "\x1b[Bb"] { press(run, keys, "This bookmark has a note.") }
    expect read_file("bookmarks.md") == printout_of([taiwili]) + "\nNote: {"é".repeat(200)}\n"

    press(run, "b", "Bookmark removed.")
    expect read_file("bookmarks.md") == ""
    press(run, "g1.1.48\re", "Only a person can have a note.")
  })
}

test "a note that can't be saved stands, and the screen doesn't say that it's kept" with scenarios {
  scenarios.run(main.main, autostart: false, () => {
    allow_writing(false)
    run = open_the_sample()
    press(run, "g{taiwili}\reFled.\r", cant_keep)
    expect quit(run) == printout_of([taiwili]) + "\nNote: Fled.\n"
  })
}

fn open_file(name: Str, title: Str = "2 bookmarks") -> HostProcess {
  run = start_command("--open {name}", has_piped_output: true, has_terminal: true)
  press(run, "", title)
  run
}

test "an opened cast starts in its list, with its empire and form behind, and changes no file"
    with scenarios {
  scenarios.run(main.main, autostart: false, files: [("cast.md", the_cast())], () => {
    before = main_host().run_function(() => io.stat("cast.md"))
    run = open_file("cast.md")
    expect screen(run).contains("★ Taiwili Pokanga")
    press(run, "\x1b", "5,350,891 residents in 1,945,781 households")
    expect quit(run) == the_cast()
    expect files_in_folder() == Map.of_pairs([("cast.md", the_cast())])
    expect main_host().run_function(() => io.stat("cast.md")) == before
  })
}

const to_the_moon = "n\x15moon\t\x15Elves, Giants\t\x15farmer, witch, spy\r"

test "the form behind the list is the first person's" with scenarios {
  scenarios.run(main.main, autostart: false, () => {
    first = open_the_sample()
    press(first, "{to_the_moon}g1.1.1.1.1\rbn\x15sun\rg1.1.1.1.1\rbm", "2 bookmarks")
    run = open_file("bookmarks.md")
    type_and_pause(run, "\x1b")
    press(run, "n", "farmer, witch, spy")
    expect screen(run).contains("moon") and screen(run).contains("Elves, Giants")
    press(run, "\r", "Empire of Dalwold")
  })
}

test "a cast from two empires opens, though its notes look like a heading and a seed"
    with scenarios {
  scenarios.run(main.main, autostart: false, () => {
    first = open_the_sample()
    press_b_on(first, taiwili, "Bookmarked")
    press(first, "{to_the_moon}g1.1.1.1.1\rbe## Hawea Pokanga (2.50.15.11.1)\r", "Noted")
    press(first, "m\rg{fiandir}\re- Seed: moon\r", "Note: - Seed: moon")
    printed = quit(first)

    run = open_file("bookmarks.md", "3 bookmarks")
    expect screen(run).lines()[1..4].map(line => line.words().list()[1..3].join(" "))
      == ["Taiwili Pokanga", "Davet Henodwell", "Fiandir Ciavith"]
    press(run, "\x1b[B\r", "Kin and partners")
    expect screen(run).contains("★ Davet Henodwell")
    press(run, "\x1b[D".repeat(5), "Empire of Dalwold")
    expect quit(run) == printed and read_file("bookmarks.md") == printed
  })
}

test "a file that isn't exactly a printout is left alone" with scenarios {
  edited = each(
    "{the_cast()}\n## Plans (2)\nThe bell cracks at midwinter.\n",
    the_cast().replace("\n", "\r\n"),
    the_cast().repeat(2),
    "\u{feff}{the_cast()}",
  )
  scenarios.run(main.main, autostart: false, files: [("cast.md", edited)], () => {
    run = open_file("cast.md")
    press(run, "m", "b bookmark")
    press_b_on(run, hawea, "Bookmarked, and kept in bookmarks.md.")
    expect read_file("bookmarks.md") == printout_of([taiwili, fiandir, hawea])
    expect read_file("cast.md") == edited
  })
}

fn expect_refusal(arguments: Str, code: Int, words: [Str]) {
  names = names_in_folder()
  run = start_command(arguments, has_piped_output: true, has_terminal: true)
  expect run.wait_for_exit(1s) == code and run.stdout() == "" and names_in_folder() == names
  said = run.stderr() + run.terminal_output()
  expect words.all(word => said.contains(word)) and not said.contains("\x1b")
}

test "a refusal names the file and the line, shows no screen and writes nothing" with scenarios {
  scenarios.run(main.main, autostart: false, () => {
    for (from, to) in [("nowhere", "elsewhere"), ("36.1)", "36.4)"), ("## Taiwili", "## Tai")] {
      write_file("cast.md", the_cast().replace(from, to))
      expect_refusal("--open cast.md", 1, ["cast.md", "line 7:"])
      expect read_file("cast.md") == the_cast().replace(from, to)
    }

    write_file("empty.md", "")
    write_file("latin.md", concat([the_cast(), "Note: caf", [0xe9]]))
    for name in ["empty.md", "missing.md", "data", "latin.md"] {
      expect_refusal("--open {name}", 1, [name])
    }

    write_file("cast.md", the_cast())
    for option in ["--seed", "--peoples", "--trades"] {
      expect_refusal("--open cast.md {option} moon", 2, ["--open"])
    }
  })
}

test "a run carries on in the printout that it opened" with scenarios {
  scenarios.run(main.main, autostart: false, () => {
    main_host().run_function(() => io.make_folders("game"))
    write_file("game/cast.md", the_cast())
    noting = open_file("game/cast.md")
    press(noting, "\x1b[BeHas a map.\r", "Noted, and kept in game/cast.md.")
    press(noting, "e\x15Has the map.", "Enter keep")
    press(noting, "\r", "Noted, and kept in game/cast.md.")
    kill(noting)
    expect read_file("game/cast.md") == the_noted_cast()

    emptying = open_file("game/cast.md")
    press(emptying, "\x1b[Be", "Enter keep")
    expect screen(emptying).contains("│ Has the map.")
    press(emptying, "\x15\r", "Note removed.")
    expect read_file("game/cast.md") == the_cast() and names_in_folder() == ["game"]
    expect main_host().run_function(() => io.list_names("game")) == ["cast.md"]
  })
}

test "an opened link stays a link, to a file with its old permissions" with scenarios {
  scenarios.run(main.main, autostart: false, files: [("cast.md", the_cast())], () => {
    main_host().run_function(() => {
      file_details.chmod("cast.md", 0o640)
      file_details.make_symlink("cast.md", "link.md")
    })

    run = open_file("link.md")
    press(run, "d", "1 bookmark")
    press(run, "eGone.\r", "Noted, and kept in link.md.")
    expect read_file("cast.md") == "{printout_of([fiandir])}\nNote: Gone.\n"
    expect main_host().run_function(() => file_details.metadata("cast.md", false))?.mode == 0o640
  })
}

test "a printout that can't be written, or whose folder can't, is left alone" with scenarios {
  scenarios.run(main.main, autostart: false, () => {
    main_host().run_function(() => io.make_folders("game"))
    write_file("game/cast.md", the_cast())
    is_folder = each(false, true)
    main_host().run_function(() => {
      if is_folder {
        file_details.chmod("game", 0o555)
      } else {
        file_details.chmod("game/cast.md", 0o444)
      }
    })

    run = open_file("game/cast.md")
    press(run, "\x1b[BeHas the map.\r", "Noted, and kept in bookmarks.md.")
    expect read_file("bookmarks.md") == the_noted_cast()
    expect read_file("game/cast.md") == the_cast()
  })
}

test "an edit during the run is left alone, even if it keeps the file's size and time"
    with scenarios {
  (name, is_opened) = each(("cast.md", true), ("bookmarks.md", false))
  scenarios.run(main.main, autostart: false, files: [("cast.md", printout_of([taiwili]))], () => {
    run = if is_opened { open_file("cast.md", "1 bookmark") } else { open_the_sample() }
    if is_opened { press(run, "m", "b bookmark") } else { press_b_on(run, taiwili, "Bookmarked") }
    main_host().run_function(() => {
      path: Path = "./{name}"
      before = io.stat(path) else panic("it's there")
      io.open_to_write(path).write_at(2, "empire")
      file_details.set_times(path, before.modified, before.modified)
      expect io.stat(path) == before
    })

    new_name = if is_opened { "bookmarks.md" } else { "bookmarks-2.md" }
    press_b_on(run, fiandir, "kept in {new_name}.")
    expect read_file(name) == printout_of([taiwili]).replace("Empire", "empire")
    expect read_file(new_name) == the_cast()
  })
}

test "of two runs that open one file, the first to make a change has it" with scenarios {
  scenarios.run(main.main, autostart: false, files: [("cast.md", the_cast())], () => {
    (second, first) = (open_file("cast.md"), open_file("cast.md"))
    press(first, "eFled north.\r", "Noted, and kept in cast.md.")
    var kept = the_cast().replace("\n## Fiandir", "\nNote: Fled north.\n\n## Fiandir")
    if each(false, true) {
      // It keeps the file even if it undoes its change.
      press(first, "e\x15\r", "Note removed.")
      kept = the_cast()
    }

    press(second, "d", "1 bookmark")
    expect files_in_folder()
      == Map.of_pairs([("cast.md", kept), ("bookmarks.md", printout_of([fiandir]))])
  })
}

// Waits for the run to say where it kept a note, and returns that file's name.
fn file_noted_in(run: HostProcess) -> Text {
  expect scenarios.becomes_true(1m, () => screen(run).contains("Noted, and kept in "))
  screen(run).lines()[23].trim().trim_prefix("Noted, and kept in ").trim_suffix(".")
}

test "a run that opens a file at any point in another's save loses neither's note" with scenarios {
  set_time_limit(120s)
  one = printout_of([taiwili])
  scenarios.run(main.main, autostart: false, () => {
    is_opened = each(true, false)
    if is_opened { write_file("bookmarks.md", one) }
    first = if is_opened { open_file("bookmarks.md", "1 bookmark") } else { open_the_sample() }
    if not is_opened { press_b_on(first, taiwili, "Bookmarked") }
    press(first, "eFirst", "Enter keep")

    operation = each(1..=40)
    (first_name, second_name) = sim.pause_at_file_operation(
      operation,
      1m,
      () => {
        first.type_text("\r")
        file_noted_in(first)
      },
      _ => {
        second = open_file("bookmarks.md", "1 bookmark")
        second.type_text("e Second\r")
        file_noted_in(second)
      },
    )

    if operation == 40 { expect second_name is none }  // So no operation was left out.
    if second_name == first_name {
      // The first save was in place by then, so the second run added to its note.
      expect read_file(first_name) == "{one}\nNote: First Second\n"
    } else {
      expect read_file(first_name) == "{one}\nNote: First\n"
      if second_name is some(name) {
        expect read_file(name) is some(text)
          and text.starts_with(one)
          and text.ends_with(" Second\n")
      }
    }
  })
}

test "two runs that change one opened file at the same moment keep a file each" with scenarios {
  set_time_limit(120s)
  scenarios.run(main.main, autostart: false, files: [("cast.md", the_cast())], () => {
    runs = [open_file("cast.md"), open_file("cast.md")]
    for i, run in runs { press(run, "\x1b[BeRun {i}", "Enter keep") }
    simulate(only: [], () => {
      for run in runs { run.type_text("\r") }
      scenarios.wait(1m)
    })

    expect names_in_folder() == ["bookmarks.md", "cast.md"]
    for i, run in runs {
      expect read_file(file_noted_in(run)) == "{the_cast()}\nNote: Run {i}\n"
    }
  })
}

test "whatever fails during a save, an opened file is whole, and a kept note is where it's said to be"
    with scenarios {
  set_time_limit(120s)
  before = printout_of([taiwili])
  after = "{before}\nNote: Fled.\n"
  scenarios.run(main.main, autostart: false, files: [("cast.md", before)], () => {
    run = open_file("cast.md", "1 bookmark")
    press(run, "eFled.", "Enter keep")
    simulate(() => {
      run.type_text("\r")
      scenarios.wait(1m)
    })

    scenarios.power_loss()
    expect read_file("cast.md") == before or read_file("cast.md") == after
    if screen(run).contains("Noted") { expect read_file(file_noted_in(run)) == after }
  })
}

// What a user may do to a cast over many runs. Each number picks a person or a note.
type Turn = note(u8, u8) | press_b_twice(u8) | kill_and_open

type Turns = List<Turn> where it.size <= 8

const some_notes: List<Text> = ["", "Has the map.", "Note: twice", "## Nobody (9.9.9.9.9)"]

// What a cast should print as, worked out from the ticket's words. An empty note is no note.
fn printout_with_notes(people: Map<Text, Text>) -> Text {
  var text = ""
  for number, note in people {
    alone = printout_of([number])
    start = if text.is_empty() {
      0
    } else {
      alone.find_bytes("\n## ") else panic("it has a heading")
    }

    text.add(alone[start..])
    if not note.is_empty() { text.add("\nNote: {note}\n") }
  }

  text
}

test "over many runs, an opened file gains and loses only what's changed on the screen" (
  turns: Turns,
) with scenarios {
  set_time_limit(120s)
  scenarios.run(main.main, autostart: false, files: [("cast.md", the_cast())], () => {
    var people = Map<Text, Text>(), run = open_file("cast.md")
    for number in [taiwili, fiandir] { people[number] = "" }
    press(run, "m", "b bookmark")
    for turn in turns {
      match turn {
        :note(whom, which) => {
          (number, note) = (three_people[whom % 3], some_notes[which % 4])
          run.type_text("g{number}\re\x15{note}\r")
          if people.has(number) or not note.is_empty() { people[number] = note }
        }
        // That removes someone who has a note, and sends anyone else in the cast to its end.
        :press_b_twice(whom) => {
          number = three_people[whom % 3]
          run.type_text("g{number}\rbb")
          comes_back = people.get(number) == ""
          people.retain((other, _) => other != number)
          if comes_back { people[number] = "" }
        }
        :kill_and_open => if people.size > 0 {
          kill(run)
          run = open_file("cast.md", people.size.with_noun("bookmark"))
          press(run, "m", "b bookmark")
        }
      }

      scenarios.wait(1s)
      expect files_in_folder() == Map.of_pairs([("cast.md", printout_with_notes(people))])
    }

    expect quit(run) == printout_with_notes(people)
  })
}

test "a note among the user's own plans replaces nobody's" with scenarios {
  edited = "{the_noted_cast()}\n{each("##", "#")} Plans\n\nNote: Buy snacks.\n"
  scenarios.run(main.main, autostart: false, files: [("cast.md", edited)], () => {
    run = open_file("cast.md")
    press(run, "\x1b[B", "Note: Has the map.")
    expect quit(run) == the_noted_cast()

    write_file("cast.md", "Note: Buy snacks.\n{edited}")
    expect_refusal("--open cast.md", 1, ["cast.md", "line 1:"])
  })
}

test "an opened cast's secrets and notes are hidden on both screens, until v" with scenarios {
  scenarios.run(main.main, autostart: false, files: [("cast.md", the_noted_cast())], () => {
    run = open_file("cast.md")
    press(run, "v\x1b[B", "★ Fiandir")
    if each(false, true) { press(run, "\r", "Kin and partners") }
    press(run, "e", "Notes are hidden. Press v to show them.")
    expect not ["pardon", "Has the map.", "Enter keep"].any(text => screen(run).contains(text))

    press(run, "v", "Note: Has the map.")
    press(run, "e", "Enter keep")
    expect screen(run).contains("│ Has the map.")
  })
}

// The noted cast, with the four changes that make it a handout.
fn the_players_copy() -> Text {
  the_noted_cast()
    .replace("# Empire of Woramfen\n", "# Empire of Woramfen (players' copy)\n")
    .replace("chess. Secretly, she is the\nmasked winner of last year's wrestling.\n", "chess.\n")
    .replace("house. Secretly, he has\na pardon, signed and blank.\n", "house.\n")
    .replace("Thetithien\n\nNote: Has the map.\n", "Thetithien\n")
}

test "leaving in the view prints the players' copy, and leaves the file whole" with scenarios {
  (keys, code, printed) = each(
    ("vq", 0, the_players_copy()),
    ("v\x03", 130, the_players_copy()),
    ("vvq", 0, the_noted_cast()),
  )
  scenarios.run(main.main, autostart: false, files: [("cast.md", the_noted_cast())], () => {
    run = open_file("cast.md")
    run.type_text(keys)
    expect run.wait_for_exit(1s) == code and run.stdout() == printed
    expect files_in_folder() == Map.of_pairs([("cast.md", the_noted_cast())])
  })
}

test "with no bookmark, there's no players' copy" with scenarios {
  scenarios.run(main.main, autostart: false, () => {
    run = open_the_sample()
    press(run, "v{to_the_moon}g1.1.1.1.1\r", "Davet Henodwell")
    expect screen(run).contains("Players' view")
      and quit(run) == ""
      and names_in_folder().is_empty()
  })
}

test "a change in the players' view saves every secret and note" with scenarios {
  scenarios.run(main.main, autostart: false, files: [("cast.md", the_noted_cast())], () => {
    run = open_file("cast.md")
    press(run, "vd", "1 bookmark")
    kept = "{printout_of([fiandir])}\nNote: Has the map.\n"
    expect read_file("cast.md") == kept

    press(run, "m", "b bookmark")
    press_b_on(run, taiwili, "Bookmarked, and kept in cast.md.")
    expect not quit(run).contains("Secretly")
    expect read_file("cast.md")
      == printout_with_notes(Map.of_pairs([(fiandir, "Has the map."), (taiwili, "")]))
  })
}

test "a players' copy opens to the same text, and never gets a secret or a note" with scenarios {
  scenarios.run(main.main, autostart: false, files: [("handout.md", the_players_copy())], () => {
    looking = open_file("handout.md")
    expect screen(looking).contains("Players' view") and quit(looking) == the_players_copy()

    noting = open_file("handout.md")
    press(noting, "v\x1b[BeHas the map.\r", "Noted, and kept in bookmarks.md.")
    expect files_in_folder()
      == Map.of_pairs([("bookmarks.md", the_noted_cast()), ("handout.md", the_players_copy())])
  })
}

const alt_b = "\x1bb"

test "Alt-B or Alt-D in a box loses no words and nobody, and Esc alone cancels it" with scenarios {
  scenarios.run(main.main, autostart: false, files: [("cast.md", the_noted_cast())], () => {
    run = open_file("cast.md")
    type_and_pause(run, "e\x1bd")
    expect screen(run).contains("Enter keep") and read_file("cast.md") == the_noted_cast()
    type_and_pause(run, "\x1b")
    expect not screen(run).contains("Enter keep")

    type_and_pause(run, "\rg{alt_b}")
    expect screen(run).contains("Go to a census number")
    type_and_pause(run, "\x1b")
    page = screen(run)
    type_and_pause(run, alt_b)
    expect screen(run) == page and page.contains("★ Taiwili") and not page.contains("Go to a")

    type_and_pause(run, "eOwes the guild ten crowns{alt_b}")
    expect screen(run).contains("│ Owes the guild ten crowns")
    expect read_file("cast.md") == the_noted_cast()
    press(run, "\r", "Noted, and kept in cast.md.")
    expect read_file("cast.md")
      == the_noted_cast().replace("\n## Fiandir", "\nNote: Owes the guild ten crowns\n\n## Fiandir")
  })
}

test "Alt-B, Alt-F and Alt-Backspace don't quit the opening form" with scenarios {
  scenarios.run(main.main, autostart: false, () => {
    run = start_command("", has_piped_output: true, has_terminal: true)
    for keys in [alt_b, "\x1bf"] { type_and_pause(run, keys) }
    press(run, "\r", "5,350,891 residents")
    expect screen(run).contains("Empire of Woramfen")

    another = start_command("", has_piped_output: true, has_terminal: true)
    type_and_pause(another, "\x1b\x7f")
    expect another.wait_for_exit(1s) is none and screen(another).contains("A CENSUS OF NOWHERE")
  })
}

// What terminals send for Alt with each key: Esc and the key's own bytes, or a sequence that says
// Alt. The first list includes Alt-Esc, Alt-Enter and Alt with each Ctrl key.
fn alt_keys() -> List<Text> {
  var keys = List.filled_by(128, byte => "\x1b{Char(u8(byte))}") + ["\x1bé", "\x1b\x1bb"]
  for last in "ABCDHF".chars {
    keys += ["\x1b\x1b[{last}", "\x1b\x1bO{last}", "\x1b[1;3{last}"]
  }

  for number in 2..=6 { keys += ["\x1b\x1b[{number}~", "\x1b[{number};3~"] }
  keys
}

test "with no box open, Alt and a key does nothing at all" with scenarios {
  set_time_limit(120s)
  scenarios.run(main.main, autostart: false, files: [("cast.md", the_noted_cast())], () => {
    run = open_file("cast.md")
    type_and_pause(run, each("", "\r", "\r\x1b[D", "mH"))
    before = screen(run)
    for key in alt_keys() {
      type_and_pause(run, key)
      expect (key, screen(run)) == (key, before)
    }

    expect quit(run) == the_noted_cast()
    expect files_in_folder() == Map.of_pairs([("cast.md", the_noted_cast())])
  })
}

// `keys` lead there from the cast's list, and `sign` is on the screen for as long as it's open.
table Typing   | keys: Str | sign: Str {
  note_in_list | "e"       | "Enter keep"
  note_on_page | "\re"     | "Enter keep"
  number       | "\rg"     | "Go to a census number"
  later_form   | "\rn"     | "A CENSUS OF NOWHERE"
  first_form   | ""        | "A CENSUS OF NOWHERE"
}

test "Alt and a key never closes a box or the form, or changes the cast" with scenarios {
  set_time_limit(120s)
  typing = each(Typing.all)
  scenarios.run(main.main, autostart: false, files: [("cast.md", the_noted_cast())], () => {
    options = if typing == :first_form { "" } else { "--open cast.md" }
    run = start_command(options, has_piped_output: true, has_terminal: true)
    press(run, typing.keys, typing.sign)
    for key in alt_keys() {
      // Enter would accept this text in any of them.
      type_and_pause(run, "\x151.1{key}")
      expect (key, screen(run).contains(typing.sign)) == (key, true)
    }

    expect files_in_folder() == Map.of_pairs([("cast.md", the_noted_cast())])
  })
}

test "a cast with a wrapped list or note is refused" with scenarios {
  (from, to, line) = each(
    ("scribe, ", "scribe,\n  ", 6),
    ("scribe, ", "scribe,\n", 6),
    ("Has the map.", "Has the\nmap.", 43),
  )
  wrapped = the_noted_cast().replace(from, to)
  scenarios.run(main.main, autostart: false, files: [("cast.md", wrapped)], () => {
    reason = "Join this line to the one above, or put an empty line between."
    expect_refusal("--open cast.md", 1, ["cast.md", "line {line}: {reason}"])
    expect read_file("cast.md") == wrapped
  })
}

// Opens the text, and expects the first screen's last row to begin with `last_row`.
fn printed_from(text: Str, title: Str, last_row: Str) -> Text {
  write_file("cast.md", text)
  run = open_file("cast.md", title)
  expect screen(run).lines()[23].trim().starts_with(last_row)
  quit(run)
}

const no_notice = "Enter visit"

test "a note under any heading of the user's own is skipped, and the screen says so"
    with scenarios {
  heading = each("### Plans", " ## Plans", "   # Plans", "## Plans")
  scenarios.run(main.main, autostart: false, () => {
    edited = "{the_noted_cast()}\n{heading}\n\nNote: Buy snacks.\n"
    expect printed_from(edited, "2 bookmarks", "Skipped the note on line 46.") == the_noted_cast()
  })
}

test "the screen says that a later note has replaced another" with scenarios {
  scenarios.run(main.main, autostart: false, () => {
    edited = "{the_noted_cast()}\nNote: Buy snacks.\n"
    expect printed_from(edited, "2 bookmarks", "Skipped the note on line 42.")
      == "{the_cast()}\nNote: Buy snacks.\n"
  })
}

test "an edit that loses nothing opens with no notice" with scenarios {
  edited = each(
    the_noted_cast().replace("## Fiandir", " ## Fiandir"),
    the_noted_cast().replace("founder\n", "founder\n- Era: the third age\n"),
    the_noted_cast().repeat(2),
  )
  scenarios.run(main.main, autostart: false, () => {
    expect printed_from(edited, "2 bookmarks", no_notice) == the_noted_cast()
  })
}

test "nobody gets the note of someone whose heading is spoiled" with scenarios {
  (from, to) = each(("## Fiandir", "### Fiandir"), ("({fiandir})"[..], "({fiandir}) - dead"[..]))
  scenarios.run(main.main, autostart: false, () => {
    edited = the_noted_cast().replace(from, to)
    expect printed_from(edited, "1 bookmark", "Skipped the note on line 42.")
      == printout_of([taiwili])
  })
}

const unsaved = "Notes aren't saved. Press v and q to print them, or q to lose them."

// Gives Taiwili a note that can't be saved.
fn keep_an_unsaved_note() -> HostProcess {
  allow_writing(false)
  run = open_the_sample()
  press(run, "g{taiwili}\reHas the map.\r", cant_keep)
  run
}

// The players' copy of Taiwili alone.
fn her_handout() -> Text { the_players_copy().cut_text("\n## Fiandir").0 }

test "q in the players' view warns of unsaved notes, and only the very next q loses them"
    with scenarios {
  scenarios.run(main.main, autostart: false, () => {
    run = keep_an_unsaved_note()
    press(run, "{each("", "m")}vq", unsaved)
    for other in ["\x1b[B", "z", alt_b, "vv"] {
      type_and_pause(run, other)
      expect not screen(run).contains(unsaved)
      press(run, "q", unsaved)
    }

    if each(false, true) {
      expect quit(run) == her_handout()
    } else {
      run.type_text("v")
      expect quit(run) == "{printout_of([taiwili])}\nNote: Has the map.\n"
    }
  })
}

test "Ctrl-C and signals leave the players' view at once, even with unsaved notes" with scenarios {
  scenarios.run(main.main, autostart: false, () => {
    run = keep_an_unsaved_note()
    press(run, "v", "Players' view")
    if each(false, true) { run.type_text("\x03") } else { run.signal(:term) }
    expect run.wait_for_exit(1s) is not none and run.stdout() == her_handout()
  })
}

test "q leaves the players' view at once if there's no note, or the last save worked"
    with scenarios {
  scenarios.run(main.main, autostart: false, () => {
    run = keep_an_unsaved_note()
    if each(false, true) {
      allow_writing(true)
      press(run, "e\r", "Noted, and kept in bookmarks.md.")
    } else {
      type_and_pause(run, "e\x15\r")
      expect screen(run).contains(cant_keep)
    }

    press(run, "v", "Players' view")
    expect quit(run) == her_handout()
  })
}

test "a removal names the file that it's saved in" with scenarios {
  (keys, notice, kept) = each(
    ("d", "Bookmark removed.", "{printout_of([fiandir])}\nNote: Has the map.\n"),
    ("\rb", "Bookmark removed.", "{printout_of([fiandir])}\nNote: Has the map.\n"),
    ("\x1b[Be\x15\r", "Note removed.", the_cast()),
  )
  (added, name) = each(("\nMy plans\n", "bookmarks-2.md"), ("", "cast.md"))
  scenarios.run(main.main, autostart: false, files: [("bookmarks.md", "older")], () => {
    write_file("cast.md", the_noted_cast() + added)
    var expected = files_in_folder()
    press(open_file("cast.md"), keys, "{notice} Saved in {name}.")
    expected[name] = kept
    expect files_in_folder() == expected
  })
}
