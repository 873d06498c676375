// Names for the empire, and for its provinces, towns and streets.
import ./census { traits_of }
import ./dice { Dice }
import ./empire { Empire }
import ./english { case_sensitive_plural, plural, title_case }
import ./layouts { beds_per_household }
import ./places { Place }
import ./tongues { Tongue }

const street_words = """
  Almond Anchor Ash Barley Bridge Broken Candle Chalk Cinder Crooked Crow Dove Drum Eel Ember Fig
  Fountain Gallows Goose Hare Heron Honey Ivy Kettle Lantern Lark Lime Long Magpie Market Mill Moth
  Nettle Old Orchard Owl Pepper Pilgrim Plum Quiet Rain Rope Saffron Salt Shrine Sparrow Thimble
  Thorn Toll Vine Well Whistle Willow Winter
  """.words()
  .map(word => "{word}")

const street_kinds: List<Text> = [
  "Street", "Lane", "Row", "Alley", "Walk", "Yard", "Steps", "Close", "Gate", "Rise",
]

pub fn empire_name(empire: Empire) -> Text {
  "Empire of {Tongue.of(empire, 0).place_name(empire.dice.about("name"))}"
}

// Whether a name is already taken goes by its `key`. That's the name as it was spelled before
// capitals were ignored in plurals. Going by today's spelling would give other streets new names,
// in empires that people have seen.
data Proposal { name: Text, key: Text }

fn Proposal.of(name: Str) -> Proposal { Proposal { name, key: name } }

// Names the parts of one place, so that no two have the same key. A name can depend on the parts
// before it, so `parts` has to start at the first one, but it may stop early.
pub fn part_names(empire: Empire, parts: [Place]) -> List<Text> {
  var names = Map<Text, Text>()
  for part in parts {
    var dice = part.dice(empire).about("name"), proposal = propose_name(empire, part, dice)
    while names.has(proposal.key) {
      dice = dice.about("again")
      proposal = propose_name(empire, part, dice)
    }

    names[proposal.key] = proposal.name
  }

  names.values()
}

// Returns the name of one of `parent`'s parts.
pub fn part_name(empire: Empire, parent: Place, part: Place) -> Text {
  part_names(empire, parent.parts(empire)[..part.number])[part.number - 1]
}

// A place is named by whoever heads the household in the middle of it.
fn propose_name(empire: Empire, place: Place, dice: Dice) -> Proposal {
  if place.level == :household { return Proposal.of("No. {place.number}") }
  if place.level == :person { return Proposal.of("Bed {place.number}") }

  founder = traits_of(empire, place.beds.from + place.households() / 2 * beds_per_household)
  tongue = Tongue.of(empire, founder.answer(:people))
  if place.level != :street { return Proposal.of(tongue.place_name(dice)) }

  kind = dice.about("kind").pick(street_kinds)
  match dice.about("after").below(6) {
    0 => {
      trade = empire.charter.trades[founder.answer(:trade)]
      Proposal {
        name: "{title_case(plural(trade))} {kind}",
        key: "{title_case(case_sensitive_plural(trade))} {kind}",
      }
    }
    1 => Proposal.of("{tongue.family_name(dice)} {kind}")
    else => Proposal.of("{dice.about("word").pick(street_words)} {kind}")
  }
}
