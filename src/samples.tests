// Empires, casts and filters that several modules' tests share.
import ./address { Address }
import ./bookmarks { Bookmarks }
import ./census { Bed, bed_count, find, rank }
import ./charter { Draft, max_peoples, max_trades }
import ./empire { Empire }
import ./printout
import ./sieve { Count }
import ./traits { Filter, Hand, Question }
import /test/lists { numbered }

pub fn full_empire(seed: Str = "nowhere") -> Empire {
  Empire.new(Draft { seed }.parse() catch _ { panic("the sample charter is valid") })
}

// What the people with these census numbers print as.
pub fn printout_in(empire: Empire, numbers: [Text]) -> Text {
  var bookmarks = Bookmarks.new()
  for number in numbers {
    address = Address.from_number(empire, number) else panic("that number is a person's")
    _ = bookmarks.add(empire, address.person_bed())
  }

  printout.of(bookmarks, :game_master)
}

// The same, in the sample empire.
pub fn printout_of(numbers: [Text]) -> Text { printout_in(full_empire(), numbers) }

// These are census numbers in the sample empire.
pub const kolua = "1.1.1.1.1"
pub const taiwili = "1.1.48.36.1"
pub const fiandir = "2.42.32.36.3"
pub const hawea = "2.50.15.11.1"

pub const three_people: List<Text> = [kolua, taiwili, fiandir]

pub fn the_cast() -> Text { printout_of([taiwili, fiandir]) }

// The note is Fiandir's, and is on line 42.
pub fn the_noted_cast() -> Text { "{the_cast()}\nNote: Has the map.\n" }

// The noted cast, with the four changes that make it a handout.
pub fn the_players_copy() -> Text {
  the_noted_cast()
    .replace("# Empire of Woramfen\n", "# Empire of Woramfen (players' copy)\n")
    .replace("chess. Secretly, she is the\nmasked winner of last year's wrestling.\n", "chess.\n")
    .replace("house. Secretly, he has\na pardon, signed and blank.\n", "house.\n")
    .replace("Thetithien\n\nNote: Has the map.\n", "Thetithien\n")
}

// A model of what a cast prints as, given each person's number and note. An empty note is no note.
pub fn printout_with_notes(people: Map<Text, Text>) -> Text {
  var text = ""
  for number, note in people {
    alone = printout_of([number])
    start = if text.is_empty() {
      0
    } else {
      alone.find_bytes("\n## ") else panic("it has a heading")
    }

    text.add(alone[start..])
    if not note.is_empty() { text.add("\nNote: {note}\n") }
  }

  text
}

// This is as long as a note can be, and takes four rows of a screen that's 80 wide.
pub const long_note = "Remembers that the party has borrowed her grandmother's extraordinarily "
  + "temperamental bell, then broke it, and afterwards misrepresented everything to "
  + "the magistrate at Rawehako. Unforgiving to death."

expect long_note.size == 200

// Each bit of `capitals` says whether a letter is a capital.
pub fn in_any_case(text: Str, capitals: u32) -> Text {
  letters = List.filled_by(text.size, i => {
    if (capitals >> (i % 32)) & 1 == 1 { text[i].upper_ascii() } else { text[i].lower_ascii() }
  })

  letters.utf8_lossy()
}

pub type PeopleCount = Int where 1 <= it <= max_peoples
pub type TradeCount = Int where 1 <= it <= max_trades

pub fn numbered_empire(seed: Str, peoples: PeopleCount, trades: TradeCount) -> Empire {
  draft = Draft { seed, peoples: numbered("folk", peoples), trades: numbered("trade", trades) }
  Empire.new(draft.parse() catch _ { panic("that charter is valid") })
}

// As a test's parameter, this gives empires with any numbers of peoples and trades.
pub data AnyCharter { seed: u16, peoples: PeopleCount, trades: TradeCount }

pub fn AnyCharter.empire(self) -> Empire { numbered_empire("{@seed}", @peoples, @trades) }

// An empire that's small enough to visit everyone in it.
pub fn small_empire(seed: Int, households: Count) -> Empire {
  draft = Draft { seed: "{seed}", peoples: "Elves, Giants", trades: "farmer, smith, bell founder" }
  Empire { ..Empire.new(draft.parse() catch _ { panic("that charter is valid") }), households }
}

// Generated draws are mostly small, so this spreads them over the empire.
pub fn someone(empire: Empire, draw: u32) -> Bed {
  everyone = Filter.everyone()
  find(empire, everyone, Int(draw) * 79_193 % rank(empire, everyone, bed_count(empire)))
}

pub fn left_handed_bell_founders(empire: Empire) -> Filter {
  Filter.everyone()
    .with_answer(:hand, Int(Hand.left))
    .with_answer(:trade, empire.last_answer(:trade))
}

// Returns one of the filters that the keys can set. It leaves most questions open.
pub fn some_filter(empire: Empire, draw: u32) -> Filter {
  var filter = Filter.everyone()
  for question in [Question.people, :trade, :age, :sex, :hand] {
    dice = empire.dice.at(draw).about(question.name)
    if dice.below(3) == 0 {
      filter = filter.with_answer(question, dice.at(0).below(empire.last_answer(question) + 1))
    }
  }

  filter
}
