// The players' view, the players' copy, and leaving the view with notes that aren't saved.
import server/scenarios { HostProcess, read_file }
import /src/main
import /src/samples {
  fiandir, printout_of, printout_with_notes, taiwili, the_cast, the_noted_cast, the_players_copy,
}
import ./harness {
  allow_writing, alt_b, cant_keep, files_in_folder, names_in_folder, open_file, open_the_sample,
  press, press_b_on, quit, screen, to_the_moon, type_and_pause,
}

test "an opened cast's secrets and notes are hidden on both screens, until v" with scenarios {
  scenarios.run(main.main, autostart: false, files: [("cast.md", the_noted_cast())], () => {
    run = open_file("cast.md")
    press(run, "v\x1b[B", "★ Fiandir")
    if each(false, true) { press(run, "\r", "Kin and partners") }
    press(run, "e", "Notes are hidden. Press v to show them.")
    expect not ["pardon", "Has the map.", "Enter keep"].any(text => screen(run).contains(text))

    press(run, "v", "Note: Has the map.")
    press(run, "e", "Enter keep")
    expect screen(run).contains("│ Has the map.")
  })
}

test "a change in the players' view saves every secret and note" with scenarios {
  scenarios.run(main.main, autostart: false, files: [("cast.md", the_noted_cast())], () => {
    run = open_file("cast.md")
    press(run, "vd", "1 bookmark")
    kept = "{printout_of([fiandir])}\nNote: Has the map.\n"
    expect read_file("cast.md") == kept

    press(run, "m", "b bookmark")
    press_b_on(run, taiwili, "Bookmarked, and kept in cast.md.")
    expect not quit(run).contains("Secretly")
    expect read_file("cast.md")
      == printout_with_notes(Map.of_pairs([(fiandir, "Has the map."), (taiwili, "")]))
  })
}

test "leaving in the view prints the players' copy, and leaves the file whole" with scenarios {
  (keys, code, printed) = each(
    ("vq", 0, the_players_copy()),
    ("v\x03", 130, the_players_copy()),
    ("vvq", 0, the_noted_cast()),
  )
  scenarios.run(main.main, autostart: false, files: [("cast.md", the_noted_cast())], () => {
    run = open_file("cast.md")
    run.type_text(keys)
    expect run.wait_for_exit(1s) == code and run.stdout() == printed
    expect files_in_folder() == Map.of_pairs([("cast.md", the_noted_cast())])
  })
}

test "with no bookmark, there's no players' copy" with scenarios {
  scenarios.run(main.main, autostart: false, () => {
    run = open_the_sample()
    press(run, "v{to_the_moon}g1.1.1.1.1\r", "Davet Henodwell")
    expect screen(run).contains("Players' view")
      and quit(run) == ""
      and names_in_folder().is_empty()
  })
}

test "a players' copy opens to the same text, and never gets a secret or a note" with scenarios {
  scenarios.run(main.main, autostart: false, files: [("handout.md", the_players_copy())], () => {
    looking = open_file("handout.md")
    expect screen(looking).contains("Players' view") and quit(looking) == the_players_copy()

    noting = open_file("handout.md")
    press(noting, "v\x1b[BeHas the map.\r", "Noted, and kept in bookmarks.md.")
    expect files_in_folder()
      == Map.of_pairs([("bookmarks.md", the_noted_cast()), ("handout.md", the_players_copy())])
  })
}

test "an edited players' copy opens with the view off, and is left alone" with scenarios {
  edited = "{the_players_copy()}\nBring dice.\n"
  scenarios.run(main.main, autostart: false, files: [("handout.md", edited)], () => {
    run = open_file("handout.md")
    expect not screen(run).contains("Players' view") and screen(run).contains("wrestling.")
    expect quit(run) == the_cast() and files_in_folder() == Map.of_pairs([("handout.md", edited)])
  })
}

const unsaved = "Notes aren't saved. Press v and q to print them, or q to lose them."

// Gives Taiwili a note that can't be saved.
fn keep_an_unsaved_note() -> HostProcess {
  allow_writing(false)
  run = open_the_sample()
  press(run, "g{taiwili}\reHas the map.\r", cant_keep)
  run
}

// The players' copy of Taiwili alone.
fn her_handout() -> Text { the_players_copy().cut_text("\n## Fiandir").0 }

test "q in the players' view warns of unsaved notes, and only the very next q loses them"
    with scenarios {
  scenarios.run(main.main, autostart: false, () => {
    run = keep_an_unsaved_note()
    press(run, "{each("", "m")}vq", unsaved)
    for other in ["\x1b[B", "z", alt_b, "vv"] {
      type_and_pause(run, other)
      expect not screen(run).contains(unsaved)
      press(run, "q", unsaved)
    }

    if each(false, true) {
      expect quit(run) == her_handout()
    } else {
      run.type_text("v")
      expect quit(run) == "{printout_of([taiwili])}\nNote: Has the map.\n"
    }
  })
}

test "the warnings for removing a note and for leaving cancel each other" with scenarios {
  scenarios.run(main.main, autostart: false, () => {
    run = keep_an_unsaved_note()
    press(run, "v", "Players' view")
    for key in ["b", "q", "b", "q", "b"] {
      press(run, key, if key == "b" { "This bookmark has a note." } else { unsaved })
      expect screen(run).contains("★ Taiwili")
    }

    press(run, "b", cant_keep)
    expect not screen(run).contains("★") and quit(run) == ""
  })
}

test "Ctrl-C and signals leave the players' view at once, even with unsaved notes" with scenarios {
  scenarios.run(main.main, autostart: false, () => {
    run = keep_an_unsaved_note()
    press(run, "v", "Players' view")
    if each(false, true) { run.type_text("\x03") } else { run.signal(:term) }
    expect run.wait_for_exit(1s) is not none and run.stdout() == her_handout()
  })
}

test "q leaves the players' view at once if there's no note, or the last save worked"
    with scenarios {
  scenarios.run(main.main, autostart: false, () => {
    run = keep_an_unsaved_note()
    if each(false, true) {
      allow_writing(true)
      press(run, "e\r", "Noted, and kept in bookmarks.md.")
    } else {
      type_and_pause(run, "e\x15\r")
      expect screen(run).contains(cant_keep)
    }

    press(run, "v", "Players' view")
    expect quit(run) == her_handout()
  })
}
