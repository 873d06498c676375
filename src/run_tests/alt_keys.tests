// Alt with a key, which a terminal sends as Esc and that key.
import server/scenarios { read_file, start_command }
import /src/main
import /src/samples { the_noted_cast }
import ./harness { alt_b, files_in_folder, open_file, press, quit, screen, type_and_pause }

test "Alt-B or Alt-D in a box loses no words and nobody, and Esc alone cancels it" with scenarios {
  scenarios.run(main.main, autostart: false, files: [("cast.md", the_noted_cast())], () => {
    run = open_file("cast.md")
    type_and_pause(run, "e\x1bd")
    expect screen(run).contains("Enter keep") and read_file("cast.md") == the_noted_cast()
    type_and_pause(run, "\x1b")
    expect not screen(run).contains("Enter keep")

    type_and_pause(run, "\rg{alt_b}")
    expect screen(run).contains("Go to a census number")
    type_and_pause(run, "\x1b")
    page = screen(run)
    type_and_pause(run, alt_b)
    expect screen(run) == page and page.contains("★ Taiwili") and not page.contains("Go to a")

    type_and_pause(run, "eOwes the guild ten crowns{alt_b}")
    expect screen(run).contains("│ Owes the guild ten crowns")
    expect read_file("cast.md") == the_noted_cast()
    press(run, "\r", "Noted, and kept in cast.md.")
    expect read_file("cast.md")
      == the_noted_cast().replace("\n## Fiandir", "\nNote: Owes the guild ten crowns\n\n## Fiandir")
  })
}

test "Alt-B, Alt-F and Alt-Backspace don't quit the opening form" with scenarios {
  scenarios.run(main.main, autostart: false, () => {
    run = start_command("", has_piped_output: true, has_terminal: true)
    for keys in [alt_b, "\x1bf"] { type_and_pause(run, keys) }
    press(run, "\r", "5,350,891 residents")
    expect screen(run).contains("Empire of Woramfen")

    another = start_command("", has_piped_output: true, has_terminal: true)
    type_and_pause(another, "\x1b\x7f")
    expect another.wait_for_exit(1s) is none and screen(another).contains("A CENSUS OF NOWHERE")
  })
}

// What terminals send for Alt with each key: Esc and the key's own bytes, or a sequence that says
// Alt. The first list includes Alt-Esc, Alt-Enter and Alt with each Ctrl key.
fn alt_keys() -> List<Text> {
  var keys = List.filled_by(128, byte => "\x1b{Char(u8(byte))}") + ["\x1bé", "\x1b\x1bb"]
  for last in "ABCDHF".chars {
    keys += ["\x1b\x1b[{last}", "\x1b\x1bO{last}", "\x1b[1;3{last}"]
  }

  for number in 2..=6 { keys += ["\x1b\x1b[{number}~", "\x1b[{number};3~"] }
  keys
}

test "with no box open, Alt and a key does nothing at all" with scenarios {
  set_time_limit(120s)
  scenarios.run(main.main, autostart: false, files: [("cast.md", the_noted_cast())], () => {
    run = open_file("cast.md")
    type_and_pause(run, each("", "\r", "\r\x1b[D", "mH"))
    before = screen(run)
    for key in alt_keys() {
      type_and_pause(run, key)
      expect (key, screen(run)) == (key, before)
    }

    expect quit(run) == the_noted_cast()
    expect files_in_folder() == Map.of_pairs([("cast.md", the_noted_cast())])
  })
}

// `keys` lead there from the cast's list, and `sign` is on the screen for as long as it's open.
table Typing   | keys: Str | sign: Str {
  note_in_list | "e"       | "Enter keep"
  note_on_page | "\re"     | "Enter keep"
  number       | "\rg"     | "Go to a census number"
  later_form   | "\rn"     | "A CENSUS OF NOWHERE"
  first_form   | ""        | "A CENSUS OF NOWHERE"
}

test "Alt and a key never closes a box or the form, or changes the cast" with scenarios {
  set_time_limit(120s)
  typing = each(Typing.all)
  scenarios.run(main.main, autostart: false, files: [("cast.md", the_noted_cast())], () => {
    options = if typing == :first_form { "" } else { "--open cast.md" }
    run = start_command(options, has_piped_output: true, has_terminal: true)
    press(run, typing.keys, typing.sign)
    for key in alt_keys() {
      // Enter would accept this text in any of them.
      type_and_pause(run, "\x151.1{key}")
      expect (key, screen(run).contains(typing.sign)) == (key, true)
    }

    expect files_in_folder() == Map.of_pairs([("cast.md", the_noted_cast())])
  })
}
