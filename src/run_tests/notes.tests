// Writing a note, and what then reaches the file and the printout.
import server/scenarios { read_file }
import /src/main
import /src/samples { printout_of, taiwili }
import ./harness {
  allow_writing, cant_keep, kill, names_in_folder, open_the_sample, press, quit, screen,
  type_and_pause,
}

test "a note bookmarks its person, and is in the file after kill -9" with scenarios {
  scenarios.run(main.main, autostart: false, () => {
    run = open_the_sample()
    press(run, "g{taiwili}\re  Owes the party   40 crowns. \r", "Noted, and kept in bookmarks.md.")
    expect screen(run).contains("★ Taiwili Pokanga")
    kill(run)
    expect read_file("bookmarks.md")
      == printout_of([taiwili]) + "\nNote: Owes the party 40 crowns.\n"
  })
}

test "a note that's canceled, empty or too long changes nothing, and nor does one b"
    with scenarios {
  scenarios.run(main.main, autostart: false, () => {
    run = open_the_sample()
    press(run, "g{taiwili}\requit", "Enter keep")
    type_and_pause(run, "\x1b")
    press(run, "e\re{"é".repeat(201)}\r", "A note has at most 200 characters.")
    expect screen(run).count("é") == 201 and not screen(run).contains("★")
    expect names_in_folder().is_empty()

    press(run, "\x7f\r", "Noted, and kept in bookmarks.md.")
    for keys in ["b", "\x1b[Bb"] { press(run, keys, "This bookmark has a note.") }
    expect read_file("bookmarks.md") == printout_of([taiwili]) + "\nNote: {"é".repeat(200)}\n"

    press(run, "b", "Bookmark removed.")
    expect read_file("bookmarks.md") == ""
    press(run, "g1.1.48\re", "Only a person can have a note.")
  })
}

test "a note that can't be saved stands, and the screen doesn't say that it's kept" with scenarios {
  scenarios.run(main.main, autostart: false, () => {
    allow_writing(false)
    run = open_the_sample()
    press(run, "g{taiwili}\reFled.\r", cant_keep)
    expect quit(run) == printout_of([taiwili]) + "\nNote: Fled.\n"
  })
}
