// What `--open` shows, skips and refuses.
import io
import server/scenarios { main_host, read_file, start_command, write_file }
import /src/main
import /src/samples { fiandir, printout_of, taiwili, the_cast, the_noted_cast }
import ./harness {
  files_in_folder, names_in_folder, open_file, open_the_sample, press, press_b_on, quit, screen,
  to_the_moon, type_and_pause,
}

test "an opened cast starts in its list, with its empire and form behind, and changes no file"
    with scenarios {
  scenarios.run(main.main, autostart: false, files: [("cast.md", the_cast())], () => {
    before = main_host().run_function(() => io.stat("cast.md"))
    run = open_file("cast.md")
    expect screen(run).contains("★ Taiwili Pokanga")
    press(run, "\x1b", "5,350,891 residents in 1,945,781 households")
    expect quit(run) == the_cast()
    expect files_in_folder() == Map.of_pairs([("cast.md", the_cast())])
    expect main_host().run_function(() => io.stat("cast.md")) == before
  })
}

test "the form behind the list is the first person's" with scenarios {
  scenarios.run(main.main, autostart: false, () => {
    first = open_the_sample()
    press(first, "{to_the_moon}g1.1.1.1.1\rbn\x15sun\rg1.1.1.1.1\rbm", "2 bookmarks")
    run = open_file("bookmarks.md")
    type_and_pause(run, "\x1b")
    press(run, "n", "farmer, witch, spy")
    expect screen(run).contains("moon") and screen(run).contains("Elves, Giants")
    press(run, "\r", "Empire of Dalwold")
  })
}

test "a cast from two empires opens, though its notes look like a heading and a seed"
    with scenarios {
  scenarios.run(main.main, autostart: false, () => {
    first = open_the_sample()
    press_b_on(first, taiwili, "Bookmarked")
    press(first, "{to_the_moon}g1.1.1.1.1\rbe## Hawea Pokanga (2.50.15.11.1)\r", "Noted")
    press(first, "m\rg{fiandir}\re- Seed: moon\r", "Note: - Seed: moon")
    printed = quit(first)

    run = open_file("bookmarks.md", "3 bookmarks")
    expect screen(run).lines()[1..4].map(line => line.words().list()[1..3].join(" "))
      == ["Taiwili Pokanga", "Davet Henodwell", "Fiandir Ciavith"]
    press(run, "\x1b[B\r", "Kin and partners")
    expect screen(run).contains("★ Davet Henodwell")
    press(run, "\x1b[D".repeat(5), "Empire of Dalwold")
    expect quit(run) == printed and read_file("bookmarks.md") == printed
  })
}

fn expect_refusal(arguments: Str, code: Int, words: [Str]) {
  names = names_in_folder()
  run = start_command(arguments, has_piped_output: true, has_terminal: true)
  expect run.wait_for_exit(1s) == code and run.stdout() == "" and names_in_folder() == names
  said = run.stderr() + run.terminal_output()
  expect words.all(word => said.contains(word)) and not said.contains("\x1b")
}

test "a refusal names the file and the line, shows no screen and writes nothing" with scenarios {
  scenarios.run(main.main, autostart: false, () => {
    for (from, to) in [("nowhere", "elsewhere"), ("36.1)", "36.4)"), ("## Taiwili", "## Tai")] {
      write_file("cast.md", the_cast().replace(from, to))
      expect_refusal("--open cast.md", 1, ["cast.md", "line 7:"])
      expect read_file("cast.md") == the_cast().replace(from, to)
    }

    write_file("empty.md", "")
    write_file("latin.md", concat([the_cast(), "Note: caf", [0xe9]]))
    for name in ["empty.md", "missing.md", "data", "latin.md"] {
      expect_refusal("--open {name}", 1, [name])
    }

    write_file("cast.md", the_cast())
    for option in ["--seed", "--peoples", "--trades"] {
      expect_refusal("--open cast.md {option} moon", 2, ["--open"])
    }
  })
}

test "a cast with a wrapped list or note is refused" with scenarios {
  (from, to, line) = each(
    ("scribe, ", "scribe,\n  ", 6),
    ("scribe, ", "scribe,\n", 6),
    ("Has the map.", "Has the\nmap.", 43),
  )
  wrapped = the_noted_cast().replace(from, to)
  scenarios.run(main.main, autostart: false, files: [("cast.md", wrapped)], () => {
    reason = "Join this line to the one above, or put an empty line between."
    expect_refusal("--open cast.md", 1, ["cast.md", "line {line}: {reason}"])
    expect read_file("cast.md") == wrapped
  })
}

// Opens the text, and expects the first screen's last row to begin with `last_row`.
fn printed_from(text: Str, title: Str, last_row: Str) -> Text {
  write_file("cast.md", text)
  run = open_file("cast.md", title)
  expect screen(run).lines()[23].trim().starts_with(last_row)
  quit(run)
}

const no_notice = "Enter visit"

test "an edit that loses nothing opens with no notice" with scenarios {
  edited = each(
    the_noted_cast().replace("## Fiandir", " ## Fiandir"),
    the_noted_cast().replace("## Fiandir Ciavith", "##   Fiandir  Ciavith"),
    the_noted_cast().replace("founder\n", "founder\n- Era: the third age\n"),
    the_noted_cast().repeat(2),
  )
  scenarios.run(main.main, autostart: false, () => {
    expect printed_from(edited, "2 bookmarks", no_notice) == the_noted_cast()
  })
}

test "a note among the user's own plans replaces nobody's" with scenarios {
  edited = "{the_noted_cast()}\n{each("##", "#")} Plans\n\nNote: Buy snacks.\n"
  scenarios.run(main.main, autostart: false, files: [("cast.md", edited)], () => {
    run = open_file("cast.md")
    press(run, "\x1b[B", "Note: Has the map.")
    expect quit(run) == the_noted_cast()

    write_file("cast.md", "Note: Buy snacks.\n{edited}")
    expect_refusal("--open cast.md", 1, ["cast.md", "line 1:"])
  })
}

test "a note under any heading of the user's own is skipped, and the screen says so"
    with scenarios {
  heading = each("### Plans", " ## Plans", "   # Plans", "## Plans")
  scenarios.run(main.main, autostart: false, () => {
    edited = "{the_noted_cast()}\n{heading}\n\nNote: Buy snacks.\n"
    expect printed_from(edited, "2 bookmarks", "Skipped the note on line 46.") == the_noted_cast()
  })
}

test "the screen says that a later note has replaced another" with scenarios {
  scenarios.run(main.main, autostart: false, () => {
    edited = "{the_noted_cast()}\nNote: Buy snacks.\n"
    expect printed_from(edited, "2 bookmarks", "Skipped the note on line 42.")
      == "{the_cast()}\nNote: Buy snacks.\n"
  })
}

test "nobody gets the note of someone whose heading is spoiled" with scenarios {
  (from, to) = each(
    ("## Fiandir", "### Fiandir"),
    ("## Fiandir", "##\tFiandir"),
    ("({fiandir})"[..], "({fiandir}) - dead"[..]),
  )
  scenarios.run(main.main, autostart: false, () => {
    edited = the_noted_cast().replace(from, to)
    expect printed_from(edited, "1 bookmark", "Skipped the note on line 42.")
      == printout_of([taiwili])
  })
}

test "a heading with no space after its marks, or four before them, isn't one" with scenarios {
  edited = the_noted_cast().replace("## Fiandir", each("##Fiandir", "    ## Fiandir"))
  scenarios.run(main.main, autostart: false, () => {
    expect printed_from(edited, "1 bookmark", no_notice)
      == "{printout_of([taiwili])}\nNote: Has the map.\n"
  })
}

test "an indented note isn't one" with scenarios {
  edited = the_noted_cast().replace("Note:", " Note:")
  scenarios.run(main.main, autostart: false, () => {
    expect printed_from(edited, "2 bookmarks", no_notice) == the_cast()
  })
}
