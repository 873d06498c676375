// Saving in a file that the run makes, such as bookmarks.md.
import file_details
import io
import sim
import server/scenarios { HostProcess, main_host, read_file, remove_file, write_file }
import /src/main
import /src/samples { fiandir, kolua, printout_of, taiwili, three_people }
import ./harness {
  allow_writing, cant_keep, files_in_folder, kill, names_in_folder, open_the_sample, press,
  press_b_on, quit, screen,
}

test "the file takes the first free name, and follows a removal" with scenarios {
  scenarios.run(main.main, autostart: false, files: [("bookmarks.md", "my notes")], () => {
    main_host().run_function(() => io.make_folders("bookmarks-2.md"))
    run = open_the_sample()
    press_b_on(run, taiwili, "Bookmarked, and kept in bookmarks-3.md.")
    press_b_on(run, fiandir, "Bookmarked, and kept in bookmarks-3.md.")
    press(run, "md", "1 bookmark")
    printed = quit(run)
    expect printed == printout_of([fiandir]) and read_file("bookmarks-3.md") == printed
    expect read_file("bookmarks.md") == "my notes"
  })
}

test "a run with no bookmark makes no file, and one that removes its last empties it"
    with scenarios {
  scenarios.run(main.main, autostart: false, () => {
    looking = open_the_sample()
    press(looking, "\rb", "Only a person can be bookmarked")
    press(looking, "md", "0 bookmarks")
    expect quit(looking) == "" and names_in_folder().is_empty()

    undoing = open_the_sample()
    press_b_on(undoing, taiwili, "Bookmarked")
    press(undoing, "b", "Bookmark removed.")
    expect quit(undoing) == "" and files_in_folder() == Map.of_pairs([("bookmarks.md", "")])
  })
}

test "of two runs, the first to bookmark someone gets the first name" with scenarios {
  scenarios.run(main.main, autostart: false, () => {
    (first, second) = (open_the_sample(), open_the_sample())
    press_b_on(second, taiwili, "Bookmarked, and kept in bookmarks.md.")
    press_b_on(first, fiandir, "Bookmarked, and kept in bookmarks-2.md.")
    expect read_file("bookmarks.md") == printout_of([taiwili])
    expect read_file("bookmarks-2.md") == printout_of([fiandir])
  })
}

test "in a folder that can't be written to, the bookmark stands and is printed" with scenarios {
  scenarios.run(main.main, autostart: false, () => {
    allow_writing(false)
    run = open_the_sample()
    press_b_on(run, taiwili, cant_keep)
    expect screen(run).contains("★ Taiwili Pokanga") and quit(run) == printout_of([taiwili])
  })
}

test "a file that the user has edited, or linked to, is left alone" with scenarios {
  scenarios.run(main.main, autostart: false, () => {
    run = open_the_sample()
    press_b_on(run, taiwili, "kept in bookmarks.md.")
    is_linked = each(false, true)
    main_host().run_function(() => if is_linked {
      io.rename("bookmarks.md", "cast.md")
      file_details.make_symlink("cast.md", "bookmarks.md")
    } else {
      io.append_lines("bookmarks.md", "my notes\n")
    })

    before = main_host().run_function(() => io.read("bookmarks.md"))
    press_b_on(run, fiandir, "kept in bookmarks-2.md.")
    expect main_host().run_function(() => io.read("bookmarks.md")) == before
    expect read_file("bookmarks-2.md") == printout_of([taiwili, fiandir])
  })
}

test "a file that's made read-only stays as it is, until it can be written again" with scenarios {
  scenarios.run(main.main, autostart: false, () => {
    run = open_the_sample()
    press_b_on(run, taiwili, "kept in bookmarks.md.")
    main_host().run_function(() => file_details.chmod("bookmarks.md", 0o400))
    press_b_on(run, fiandir, cant_keep)
    expect files_in_folder() == Map.of_pairs([("bookmarks.md", printout_of([taiwili]))])

    main_host().run_function(() => file_details.chmod("bookmarks.md", 0o600))
    press_b_on(run, kolua, "kept in bookmarks.md.")
    expect read_file("bookmarks.md") == printout_of([taiwili, fiandir, kolua])
    expect main_host().run_function(() => file_details.metadata("bookmarks.md", false))?.mode
      == 0o600
  })
}

const file_names: List<Text> = [
  "bookmarks.md", "bookmarks-2.md", "bookmarks-3.md", "bookmarks-4.md", "bookmarks-5.md",
]

// What two runs and their user may do in one folder. Each number picks a run, a person or a name.
type Step =
  | press_b(u8, u8)
  | press_d(u8)
  | put_notes(u8)
  | delete_file(u8)
  | forbid_writing
  | allow_writing

type Steps = List<Step> where it.size <= 10

// A model of what the folder should hold, by the rules in README.md and NOTES.md. `file_of` has the
// name of the file that each run made, for as long as that file is there.
data Model {
  files: Map<Text, Text> = Map(),
  marked: List<List<Text>> = [[], []],
  file_of: Map<Int, Text> = Map(),
  is_writable: Bool = true,
}

// Returns the name of the file that now has the run's bookmarks, unless it can't be written.
fn Model.toggle(edit self, run: Int, number: Str) -> Text? {
  edit marked = @marked[run]
  if marked.find(number) is some(at) { _ = marked.remove(at) } else { marked.push(number) }
  if not @is_writable { return none }

  first_free = file_names.first_where(name => not @files.has(name))
  name = copy @file_of.get_or_insert_by(run, () => first_free else panic("five names are enough"))
  @files[name] = printout_of(@marked[run])
  name
}

fn Model.delete(edit self, name: Str) {
  _ = @files.swap_remove(name)
  @file_of.retain((_, own) => own != name)
}

fn take_step(step: Step, runs: [HostProcess], edit model: Model) {
  match step {
    :press_b(which, whom) => {
      (run, number) = (Int(which % 2), three_people[whom % 3])
      was_marked = model.marked[run].has(number)
      notice = match model.toggle(run, number) {
        some(name) => if was_marked {
          "Bookmark removed. Saved in {name}."
        } else {
          "Bookmarked, and kept in {name}."
        }
        none => cant_keep
      }

      press_b_on(runs[run], number, notice)
    }
    :press_d(which) => {
      run = Int(which % 2)
      press(runs[run], "m\x1b[H", "d remove")
      last_row: Text = if model.marked[run].first() is some(first) {
        model.toggle(run, copy first).map(name => "Bookmark removed. Saved in {name}.")
          else cant_keep
      } else {
        "d remove"
      }

      press(runs[run], "d", model.marked[run].size.with_noun("bookmark"))
      expect screen(runs[run]).lines()[23].contains(last_row)
      press(runs[run], "m", "b bookmark")
    }
    :put_notes(which) => if model.is_writable {
      name = file_names[which % 3]
      if model.files.has(name) { remove_file(name) }
      write_file(name, "my notes")
      model.delete(name)
      model.files[name] = "my notes"
    }
    :delete_file(which) => if model.is_writable and model.files.has(file_names[which % 3]) {
      remove_file(file_names[which % 3])
      model.delete(file_names[which % 3])
    }
    :forbid_writing | :allow_writing => {
      model.is_writable = step is :allow_writing
      allow_writing(model.is_writable)
    }
  }
}

type Stop = quit | ctrl_c | hang_up | kill

test "each run's own file has what the screen shows, and no other file is touched" (
  steps: Steps,
  stop: Stop,
) with scenarios {
  set_time_limit(120s)
  scenarios.run(main.main, autostart: false, () => {
    runs = [open_the_sample(), open_the_sample()]
    var model = Model {}
    for step in steps {
      take_step(step, runs, edit model)
      expect files_in_folder() == model.files
    }

    for i, run in runs {
      match stop {
        :quit => run.type_text("q")
        :ctrl_c => run.type_text("\x03")
        :hang_up => run.signal(:hup)
        :kill => run.signal(:kill)
      }

      expect run.wait_for_exit(1s) is not none
      expect run.stdout() == if stop == :kill { "" } else { printout_of(model.marked[i]) }
    }

    expect files_in_folder() == model.files
  })
}

test "two runs that make their files at the same moment get one each" with scenarios {
  set_time_limit(120s)
  scenarios.run(main.main, autostart: false, () => {
    runs = [open_the_sample(), open_the_sample()]
    numbers = [taiwili, fiandir]
    for i, run in runs { press(run, "g{numbers[i]}\r", "Kin and partners") }
    simulate(only: [], () => {
      for run in runs { run.type_text("b") }
      scenarios.wait(1m)
    })

    expect names_in_folder().size == 2
    for i, run in runs {
      name = file_names.first_where(name => screen(run).contains("kept in {name}.")) else ""
      expect read_file(name) == printout_of([numbers[i]])
    }
  })
}

test "a signal during a save leaves the file with what's printed" with scenarios {
  set_time_limit(120s)
  scenarios.run(main.main, autostart: false, () => {
    run = open_the_sample()
    press_b_on(run, taiwili, "Bookmarked")
    press(run, "g{fiandir}\r", "b bookmark")
    operation = each(1..=30)
    (_, signaled) = sim.pause_at_file_operation(
      operation,
      1m,
      () => {
        run.type_text("b")
        scenarios.wait(1s)
      },
      _ => run.signal(:hup),
    )

    if operation == 30 { expect signaled is none }  // So no operation was left out.
    if signaled is none { run.signal(:hup) }
    expect run.wait_for_exit(1s) is not none
    expect run.stdout() == printout_of([taiwili, fiandir])
    expect files_in_folder() == Map.of_pairs([("bookmarks.md", run.stdout())])
  })
}

test "whatever fails during a save, the file is whole and has all that was said to be kept"
    with scenarios {
  set_time_limit(120s)
  (one, both) = (printout_of([taiwili]), printout_of([taiwili, fiandir]))
  scenarios.run(main.main, autostart: false, () => {
    run = open_the_sample()
    is_first = each(true, false)
    if not is_first { press_b_on(run, taiwili, "Bookmarked") }
    press(run, "g{if is_first { taiwili } else { fiandir }}\r", "b bookmark")
    simulate(() => {
      run.type_text("b")
      scenarios.wait(1m)
    })

    scenarios.power_loss()
    (before, after): (Text?, Text?) = if is_first { (none, one) } else { (one, both) }
    kept = read_file("bookmarks.md")
    expect kept == after or (kept == before and not screen(run).contains("Bookmarked"))
  })
}

test "a save that finds the disk full leaves no draft, even after a power cut" with scenarios {
  scenarios.run(main.main, autostart: false, () => {
    run = open_the_sample()
    press_b_on(run, taiwili, "Bookmarked")
    main_host().edit_disk(disk => { disk.free_bytes = 100 })
    press_b_on(run, fiandir, cant_keep)
    main_host().edit_disk(disk => disk.restart(each(0..5)))
    expect files_in_folder() == Map.of_pairs([("bookmarks.md", printout_of([taiwili]))])
  })
}

test "a file that takes the name while a save is syncing isn't replaced" with scenarios {
  scenarios.run(main.main, autostart: false, () => {
    run = open_the_sample()
    press_b_on(run, taiwili, "kept in bookmarks.md.")
    press(run, "g{fiandir}\r", "b bookmark")
    scenarios.set_disk_fault(:slow(1s))
    run.type_text("b")
    expect scenarios.becomes_true(1m, () => names_in_folder().size == 2)
    remove_file("bookmarks.md")
    write_file("bookmarks.md", "my notes")
    expect scenarios.becomes_true(1m, () => screen(run).contains("kept in bookmarks-2.md."))
    expect read_file("bookmarks.md") == "my notes"
  })
}
