// A person's name and age. Both come from the family that they were born into, so that siblings
// who are opened far apart still belong together.
import ./census { Bed, occupant, traits_of }
import ./dice { Dice }
import ./empire { Empire }
import ./kin { role_of }
import ./layouts { beds_per_household, member_at, Role }
import ./ties { membership, Membership }
import ./tongues { Tongue }
import ./traits { Age, Traits }

// `dice` are the person's own, and `brood` are shared with their siblings.
pub data Person {
  bed: Bed,
  traits: Traits,
  role: Role,
  given_name: Text,
  family_name: Text,
  years: Int,
  dice: Dice,
  brood: Dice,
}

// The bed mustn't be empty.
pub fn Person.in_bed(empire: Empire, bed: Bed) -> Person {
  claim result.bed == bed and result.traits == occupant(empire, bed)

  traits = traits_of(empire, bed)
  seat = bed % beds_per_household
  role = role_of(traits, seat) else panic("nobody sleeps in that bed")
  tongue = Tongue.of(empire, traits.answer(:people))
  dice = empire.dice.about("person").at(bed)

  // Children take the name of the head of their household, and keep it when they marry.
  lineage = membership(empire, :blood, if role == :child { bed - seat } else { bed })
  brood = if role == :child { brood_at_home(lineage, traits, seat) } else { lineage }

  // Without this turn, the youngest of every family would live in the first provinces.
  birth_order = (brood.position + brood.dice.about("youngest").below(brood.size)) % brood.size
  Person {
    bed,
    traits,
    role,
    given_name: tongue.given_name(brood.dice, birth_order, traits.sex()),
    family_name: tongue.family_name(lineage.dice),
    years: years_old(traits.age(), birth_order, brood.size, dice),
    dice,
    brood: brood.dice,
  }
}

// Returns a child's place among the children of the head whose membership is given.
fn brood_at_home(head: Membership, traits: Traits, seat: Int) -> Membership {
  seats = List
    .filled_by(beds_per_household, each_seat => each_seat)
    .filter(each_seat => member_at(traits.answer(:layout), each_seat)?.role == :child)
  Membership {
    dice: head.dice.about("children").at(head.position),
    position: seats.find(seat) else panic("that seat is a child's"),
    size: seats.size,
  }
}

// Siblings are spread over the years of their generation, each in a stretch of their own.
fn years_old(age: Age, birth_order: Int, siblings: Int, dice: Dice) -> Int {
  span = age.oldest - age.youngest + 1
  age.youngest + (birth_order * span + dice.about("age").below(span)) / siblings
}

pub fn Person.name(self) -> Text { "{@given_name} {@family_name}" }

pub fn Person.people(self, empire: Empire) -> Text {
  empire.charter.peoples[@traits.answer(:people)]
}

pub fn Person.occupation(self, empire: Empire) -> Text {
  trade = empire.charter.trades[@traits.answer(:trade)]
  if @traits.age() == :apprentice { "apprentice {trade}" } else { trade }
}

// Such as "left-handed bell founder".
pub fn Person.kind(self, empire: Empire) -> Text {
  if @traits.hand() == :left { "left-handed {@occupation(empire)}" } else { @occupation(empire) }
}

pub fn Person.by_sex(self, female: Str, male: Str) -> Text {
  if @traits.sex() == :female { female } else { male }
}

pub fn Person.lives_with(self, other: Person) -> Bool {
  @bed / beds_per_household == other.bed / beds_per_household
}
