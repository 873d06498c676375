import ./printout
import ./samples { AnyCharter, fiandir, someone, taiwili, the_cast, the_noted_cast }

// Adds someone, unless the form or the box would refuse what's typed.
fn add(edit bookmarks: Bookmarks, draft: Draft, draw: u32, typed: Str) {
  empire = Empire.new(draft.parse() catch _ { return })
  position = bookmarks.add(empire, someone(empire, draw))
  bookmarks.set_note(position, Note.parse(typed) catch _ { none })
}

fn expect_to_open_again(bookmarks: Bookmarks) {
  printed = printout.of(bookmarks, :game_master)
  opened = parse(printed)
  expect opened.bookmarks.items == bookmarks.items
    and printout.of(opened.bookmarks, :game_master) == printed

  handout = printout.of(bookmarks, :players)
  opened_handout = parse(handout)
  expect printout.of(opened_handout.bookmarks, :players) == handout
  expect opened.skipped_note is none and opened_handout.skipped_note is none
}

test "any printout opens, whatever its seeds, lists and notes" (
  typed: Text,
  note: Text,
  draw: u32,
) {
  set_time_limit(120s)
  var bookmarks = Bookmarks.new()
  add(edit bookmarks, Draft {}, draw, note)
  add(edit bookmarks, Draft { seed: "{typed}a{note}" }, draw, typed)
  add(edit bookmarks, Draft { peoples: "{typed}a", trades: "a{note},b{typed}" }, draw, "")
  add(edit bookmarks, Draft {}, draw / 2, "{note} {typed}")
  expect_to_open_again(bookmarks)
}

test "a printout opens in an empire of any size" (charter: AnyCharter, draw: u32) {
  set_time_limit(120s)
  var bookmarks = Bookmarks.new()
  _ = bookmarks.add(charter.empire(), someone(charter.empire(), draw))
  expect_to_open_again(bookmarks)
}

test "a sketch or a note can't pass for another kind of line" {
  fake = each(
    "Note: forged",
    "Note:",
    "- Seed: moon",
    "- Peoples: Elves",
    "- Trades:",
    "## Hawea Pokanga (2.50.15.11.1)",
    "## Nobody (99.9.9.9.9)",
    "# Plans",
    "## Plans",
    "### Plans",
  )

  // A word that fills a line leaves the fake on a line of its own.
  name = "{"x".repeat(78)} {each("", "\u{3000} {"y".repeat(78)} ")}{fake} {"z".repeat(78)}"
  var bookmarks = Bookmarks.new()
  add(edit bookmarks, Draft { seed: fake, trades: name }, 1, "")
  add(edit bookmarks, Draft { seed: fake, trades: name }, 2, fake)
  add(edit bookmarks, Draft { seed: "moon", peoples: name }, 3, "")
  add(edit bookmarks, Draft { seed: "moon", peoples: "Elves" }, 4, fake)
  expect printout.of(bookmarks, :game_master).count("\n{fake}\nzzz") >= 3
  expect_to_open_again(bookmarks)
}

test "a note is taken even if its person's sketch has the same line" {
  var bookmarks = Bookmarks.new()
  add(edit bookmarks, Draft { trades: "{"x".repeat(78)} Note: spy {"z".repeat(78)}" }, 1, "")
  printed = printout.of(bookmarks, :game_master)
  expect printed.contains("\nNote: spy\n")
  expect parse("{printed}Note: spy\n").bookmarks.items[0].note?.text == "spy"
}

test "other text is skipped, and sketches are made afresh" {
  cast = the_cast()
  edited = each(
    "{cast}\n## Plans (2)\nThe bell cracks at midwinter.\n",
    "{cast}### Hawea Pokanga (2.50.15.11.1)\n## A street (1.1.48)\n## Six (1.1.1.1.1.1)\n",
    "{cast}## Odd (a.b.c.d.e)\n## Gaps (1..1.1.1)\n## Later (1.1.1.1.1) on\n",
    "\u{feff}My game\n{cast.replace("chess", "darts").trim()}",
    cast.replace("\n", "\r\n"),
    cast.replace("\n\n", "\n"),
    cast.replace("\n", "  \n"),
    cast.replace("- Seed: nowhere\n", "").replace("founder\n\n", "founder\n- Seed: nowhere\n"),
    cast + cast,
  )
  expect printout.of(parse(edited).bookmarks, :game_master) == cast
}

test "someone listed twice keeps their first place and last note" {
  again = "## Taiwili Pokanga ({taiwili})\n"
  bookmarks =
    parse("{the_cast()}Note: Hers.\n{again}Note: Old.\n{again}Note:  New. \r\n{again}").bookmarks
  expect bookmarks.items.map(item => (item.sketch.title, item.note?.text else ""))
    == [("Taiwili Pokanga ({taiwili})", "New."), ("Fiandir Ciavith ({fiandir})", "Hers.")]
}

test "a note under a heading of the user's own is skipped, wherever that is" {
  heading = each(
    "## Plans",
    "# Plans",
    "### Plans",
    "   ###### Plans",
    "#",
    "##\tPlans",
    "# Empire of Ash",
    "## Empire of Woramfen",
  )
  plans = "{heading}\n\nNote: Buy snacks.\n### Later\nNote:\nNote: {"x".repeat(201)}\n"
  cast = the_noted_cast()
  edited = each(
    "{cast}\n{plans}",
    "{plans}\n{cast}",
    "\u{feff}{plans}\n{cast}",
    cast.replace("## Fiandir", "{plans}\n## Fiandir"),
    cast.replace("# Empire of Woramfen", heading).replace("## Tai", "Note: Whose?\n## Tai"),
  )
  expect printout.of(parse(edited).bookmarks, :game_master) == cast
}

test "a note under any other line still goes to the last person" {
  line = each(
    "####### Plans",
    "    ## Plans",
    "\t## Plans",
    "#plans",
    "Plan # 2",
    "# Empire of Woramfen",
    "   # Empire of Woramfen",
    "# Empire of Woramfen (players' copy)",
  )
  expect printout.of(parse("{the_cast()}\n{line}\n\nNote: Has the map.\n").bookmarks, :game_master)
    == the_noted_cast()
}

test "a file with no person is refused" {
  expect parse(each("", "my notes\n", the_cast().replace("## ", "")[..])) fails :no_person
}

test "a refusal gives the first bad line" {
  (from, to, message): (Str, Text, Str) = each(
    ("nowhere", "elsewhere", "line 7: 1.1.48.36.1 is Tomea Railaki"),
    ("(1.1.48.36.1)", "(1.1.48.36.4)", "line 7: The census has no number 1.1.48.36.4."),
    ("(1.1.48.36.1)", "(1.1.48.36.99999999999999999999)", "line 7: The census has no number"),
    ("## Taiwili", "## Tai", "line 7: 1.1.48.36.1 is Taiwili Pokanga"),
    (" nowhere", "", "line 3: Enter a seed."),
    ("Orrow,", "vessari,", "line 4: \"vessari\" is listed twice."),
    ("farmer,", "\x07,", "line 5: Leave out control characters."),
    ("- Peoples:", "Peoples:", "line 4: Join this line to the one above"),
    ("- Peoples:", "\nPeoples:", "line 8: A person needs an empire's"),
    ("\n## Taiwili", "- Seed: nowhere\n## Taiwili", "line 7: A person needs an empire's"),
    ("\n## Taiwili", "Note: Whose?\n## Taiwili", "line 6: A note needs a person"),
    ("# Empire", "Note: Buy snacks.\n# Empire", "line 1: A note needs a person"),
    ("\n- Seed", "Note: Whose?\n- Seed", "line 2: A note needs a person"),
    ("36.1)\n", "36.1)\n- Seed: moon\nNote: Whose?", "line 9: A note needs a person"),
    ("36.1)\n", "36.1)\nNote: \x1b[2J", "line 8: Leave out control characters."),
    ("36.1)\n", "36.1)\nNote: " + "é".repeat(201), "line 8: A note has at most 200 characters."),
  )
  expect parse(the_cast().replace(from, to) + "## Last (1.1.1.1.1)\n") fails refusal
    and refusal.message().starts_with(message)
}

test "no damage to a printout makes the reader panic" (at: u16, length: u8, inserted: Text) {
  set_time_limit(120s)
  cast = the_noted_cast()
  before = cast.first_bytes(at % cast.size)
  after = cast.last_bytes(max(cast.size - before.size - length, 0))
  expect_to_open_again(parse(before + inserted + after).bookmarks catch _ { return })
}

test "only some lines may come directly below a seed, a list or a note" {
  cast = the_noted_cast()
  (ending, number) = each(("nowhere\n", 4), ("Ilune\n", 5), ("founder\n", 6), ("the map.\n", 43))
  for line in ["", " \t", "- Era: the third age", "---", "# Empire of Woramfen", "##", "   ### A"] {
    expect parse(cast.replace(ending, "{ending}{line}\n")).bookmarks.items.size == 2
  }

  // The last is also a line of Fiandir's sketch.
  for line in ["more", "  more", "  - more", " Note: more", "#1 enemy", "sign, and nothing else."] {
    expect parse(cast.replace(ending, "{ending}{line}\n")) fails refusal
      and refusal.message()
        == "line {number}: Join this line to the one above, or put an empty line between."
  }
}

test "a note that's skipped may be wrapped, and a cast may follow a note directly" {
  cast = the_noted_cast()
  edited = each("{cast}## Plans\nNote: Buy\nsnacks.\n", "{cast}{cast}", "{cast}Note: Has the map.")
  expect printout.of(parse(edited).bookmarks, :game_master) == cast
}

test "wherever a line is wrapped, the same people and notes open, or the file is refused" (
  line: u8,
  space: u8,
  indent: u8,
) {
  set_time_limit(120s)
  var bookmarks = Bookmarks.new()
  add(edit bookmarks, Draft {}, 1, "Owes the guild ten crowns.")
  add(edit bookmarks, Draft { seed: "far side of the moon" }, 2, "Has the map.")

  // Editors don't wrap a heading.
  var lines = printout.of(bookmarks, :game_master).lines().map(each_line => "{each_line}")
  wrappable =
    List.filled_by(lines.size, i => i).filter(i => lines[i].has(' ') and lines[i][0] != '#')
  edit wrapped_line = lines[wrappable[line % wrappable.size]]
  words = wrapped_line.words().map(word => "{word}")
  kept = 1 + space % (words.size - 1)
  wrapped_line = "{words[..kept].join(" ")}\n{" ".repeat(indent % 5)}{words[kept..].join(" ")}"

  opened = parse(lines.join("\n")) catch _ { return }
  expect printout.of(opened.bookmarks, :game_master) == printout.of(bookmarks, :game_master)
}
