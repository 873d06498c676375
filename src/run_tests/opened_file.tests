// Saving after `--open`: in that file if the run may have it, and otherwise in a new one.
import file_details
import io
import sim
import server/scenarios { HostProcess, main_host, read_file, write_file }
import /src/main
import /src/samples {
  fiandir, hawea, printout_of, printout_with_notes, taiwili, the_cast, the_noted_cast, three_people,
}
import ./harness {
  files_in_folder, kill, names_in_folder, open_file, open_the_sample, press, press_b_on, quit,
  screen,
}

test "a run carries on in the printout that it opened" with scenarios {
  scenarios.run(main.main, autostart: false, () => {
    main_host().run_function(() => io.make_folders("game"))
    write_file("game/cast.md", the_cast())
    noting = open_file("game/cast.md")
    press(noting, "\x1b[BeHas a map.\r", "Noted, and kept in game/cast.md.")
    press(noting, "e\x15Has the map.", "Enter keep")
    press(noting, "\r", "Noted, and kept in game/cast.md.")
    kill(noting)
    expect read_file("game/cast.md") == the_noted_cast()

    emptying = open_file("game/cast.md")
    press(emptying, "\x1b[Be", "Enter keep")
    expect screen(emptying).contains("│ Has the map.")
    press(emptying, "\x15\r", "Note removed.")
    expect read_file("game/cast.md") == the_cast() and names_in_folder() == ["game"]
    expect main_host().run_function(() => io.list_names("game")) == ["cast.md"]
  })
}

test "an opened link stays a link, to a file with its old permissions" with scenarios {
  scenarios.run(main.main, autostart: false, files: [("cast.md", the_cast())], () => {
    main_host().run_function(() => {
      file_details.chmod("cast.md", 0o640)
      file_details.make_symlink("cast.md", "link.md")
    })

    run = open_file("link.md")
    press(run, "d", "1 bookmark")
    press(run, "eGone.\r", "Noted, and kept in link.md.")
    expect read_file("cast.md") == "{printout_of([fiandir])}\nNote: Gone.\n"
    expect main_host().run_function(() => file_details.metadata("cast.md", false))?.mode == 0o640
  })
}

test "a removal names the file that it's saved in" with scenarios {
  (keys, notice, kept) = each(
    ("d", "Bookmark removed.", "{printout_of([fiandir])}\nNote: Has the map.\n"),
    ("\rb", "Bookmark removed.", "{printout_of([fiandir])}\nNote: Has the map.\n"),
    ("\x1b[Be\x15\r", "Note removed.", the_cast()),
  )
  (added, name) = each(("\nMy plans\n", "bookmarks-2.md"), ("", "cast.md"))
  scenarios.run(main.main, autostart: false, files: [("bookmarks.md", "older")], () => {
    write_file("cast.md", the_noted_cast() + added)
    var expected = files_in_folder()
    press(open_file("cast.md"), keys, "{notice} Saved in {name}.")
    expected[name] = kept
    expect files_in_folder() == expected
  })
}

test "a file that isn't exactly a printout is left alone" with scenarios {
  edited = each(
    "{the_cast()}\n## Plans (2)\nThe bell cracks at midwinter.\n",
    the_cast().replace("\n", "\r\n"),
    the_cast().repeat(2),
    "\u{feff}{the_cast()}",
  )
  scenarios.run(main.main, autostart: false, files: [("cast.md", edited)], () => {
    run = open_file("cast.md")
    press(run, "m", "b bookmark")
    press_b_on(run, hawea, "Bookmarked, and kept in bookmarks.md.")
    expect read_file("bookmarks.md") == printout_of([taiwili, fiandir, hawea])
    expect read_file("cast.md") == edited
  })
}

test "a printout that can't be written, or whose folder can't, is left alone" with scenarios {
  scenarios.run(main.main, autostart: false, () => {
    main_host().run_function(() => io.make_folders("game"))
    write_file("game/cast.md", the_cast())
    is_folder = each(false, true)
    main_host().run_function(() => {
      if is_folder {
        file_details.chmod("game", 0o555)
      } else {
        file_details.chmod("game/cast.md", 0o444)
      }
    })

    run = open_file("game/cast.md")
    press(run, "\x1b[BeHas the map.\r", "Noted, and kept in bookmarks.md.")
    expect read_file("bookmarks.md") == the_noted_cast()
    expect read_file("game/cast.md") == the_cast()
  })
}

test "an edit during the run is left alone, even if it keeps the file's size and time"
    with scenarios {
  (name, is_opened) = each(("cast.md", true), ("bookmarks.md", false))
  scenarios.run(main.main, autostart: false, files: [("cast.md", printout_of([taiwili]))], () => {
    run = if is_opened { open_file("cast.md", "1 bookmark") } else { open_the_sample() }
    if is_opened { press(run, "m", "b bookmark") } else { press_b_on(run, taiwili, "Bookmarked") }
    main_host().run_function(() => {
      path: Path = "./{name}"
      before = io.stat(path) else panic("it's there")
      io.open_to_write(path).write_at(2, "empire")
      file_details.set_times(path, before.modified, before.modified)
      expect io.stat(path) == before
    })

    new_name = if is_opened { "bookmarks.md" } else { "bookmarks-2.md" }
    press_b_on(run, fiandir, "kept in {new_name}.")
    expect read_file(name) == printout_of([taiwili]).replace("Empire", "empire")
    expect read_file(new_name) == the_cast()
  })
}

test "of two runs that open one file, the first to make a change has it" with scenarios {
  scenarios.run(main.main, autostart: false, files: [("cast.md", the_cast())], () => {
    (second, first) = (open_file("cast.md"), open_file("cast.md"))
    press(first, "eFled north.\r", "Noted, and kept in cast.md.")
    var kept = the_cast().replace("\n## Fiandir", "\nNote: Fled north.\n\n## Fiandir")
    if each(false, true) {
      // It keeps the file even if it undoes its change.
      press(first, "e\x15\r", "Note removed.")
      kept = the_cast()
    }

    press(second, "d", "1 bookmark")
    expect files_in_folder()
      == Map.of_pairs([("cast.md", kept), ("bookmarks.md", printout_of([fiandir]))])
  })
}

// Waits for the run to say where it kept a note, and returns that file's name.
fn file_noted_in(run: HostProcess) -> Text {
  expect scenarios.becomes_true(1m, () => screen(run).contains("Noted, and kept in "))
  screen(run).lines()[23].trim().trim_prefix("Noted, and kept in ").trim_suffix(".")
}

test "a run that opens a file at any point in another's save loses neither's note" with scenarios {
  set_time_limit(120s)
  one = printout_of([taiwili])
  scenarios.run(main.main, autostart: false, () => {
    is_opened = each(true, false)
    if is_opened { write_file("bookmarks.md", one) }
    first = if is_opened { open_file("bookmarks.md", "1 bookmark") } else { open_the_sample() }
    if not is_opened { press_b_on(first, taiwili, "Bookmarked") }
    press(first, "eFirst", "Enter keep")

    operation = each(1..=40)
    (first_name, second_name) = sim.pause_at_file_operation(
      operation,
      1m,
      () => {
        first.type_text("\r")
        file_noted_in(first)
      },
      _ => {
        second = open_file("bookmarks.md", "1 bookmark")
        second.type_text("e Second\r")
        file_noted_in(second)
      },
    )

    if operation == 40 { expect second_name is none }  // So no operation was left out.
    if second_name == first_name {
      // The first save was in place by then, so the second run added to its note.
      expect read_file(first_name) == "{one}\nNote: First Second\n"
    } else {
      expect read_file(first_name) == "{one}\nNote: First\n"
      if second_name is some(name) {
        expect read_file(name) is some(text)
          and text.starts_with(one)
          and text.ends_with(" Second\n")
      }
    }
  })
}

test "two runs that change one opened file at the same moment keep a file each" with scenarios {
  set_time_limit(120s)
  scenarios.run(main.main, autostart: false, files: [("cast.md", the_cast())], () => {
    runs = [open_file("cast.md"), open_file("cast.md")]
    for i, run in runs { press(run, "\x1b[BeRun {i}", "Enter keep") }
    simulate(only: [], () => {
      for run in runs { run.type_text("\r") }
      scenarios.wait(1m)
    })

    expect names_in_folder() == ["bookmarks.md", "cast.md"]
    for i, run in runs {
      expect read_file(file_noted_in(run)) == "{the_cast()}\nNote: Run {i}\n"
    }
  })
}

test "whatever fails during a save, an opened file is whole, and a kept note is where it's said to be"
    with scenarios {
  set_time_limit(120s)
  before = printout_of([taiwili])
  after = "{before}\nNote: Fled.\n"
  scenarios.run(main.main, autostart: false, files: [("cast.md", before)], () => {
    run = open_file("cast.md", "1 bookmark")
    press(run, "eFled.", "Enter keep")
    simulate(() => {
      run.type_text("\r")
      scenarios.wait(1m)
    })

    scenarios.power_loss()
    expect read_file("cast.md") == before or read_file("cast.md") == after
    if screen(run).contains("Noted") { expect read_file(file_noted_in(run)) == after }
  })
}

// What a user may do to a cast over many runs. Each number picks a person or a note.
type Turn = note(u8, u8) | press_b_twice(u8) | kill_and_open

type Turns = List<Turn> where it.size <= 8

const some_notes: List<Text> = ["", "Has the map.", "Note: twice", "## Nobody (9.9.9.9.9)"]

test "over many runs, an opened file gains and loses only what's changed on the screen" (
  turns: Turns,
) with scenarios {
  set_time_limit(120s)
  scenarios.run(main.main, autostart: false, files: [("cast.md", the_cast())], () => {
    var people = Map<Text, Text>(), run = open_file("cast.md")
    for number in [taiwili, fiandir] { people[number] = "" }
    press(run, "m", "b bookmark")
    for turn in turns {
      match turn {
        :note(whom, which) => {
          (number, note) = (three_people[whom % 3], some_notes[which % 4])
          run.type_text("g{number}\re\x15{note}\r")
          if people.has(number) or not note.is_empty() { people[number] = note }
        }
        // That removes someone who has a note, and sends anyone else in the cast to its end.
        :press_b_twice(whom) => {
          number = three_people[whom % 3]
          run.type_text("g{number}\rbb")
          comes_back = people.get(number) == ""
          people.retain((other, _) => other != number)
          if comes_back { people[number] = "" }
        }
        :kill_and_open => if people.size > 0 {
          kill(run)
          run = open_file("cast.md", people.size.with_noun("bookmark"))
          press(run, "m", "b bookmark")
        }
      }

      scenarios.wait(1s)
      expect files_in_folder() == Map.of_pairs([("cast.md", printout_with_notes(people))])
    }

    expect quit(run) == printout_with_notes(people)
  })
}
