// A short character sketch, for a game.
import ./dossier { Dossier, Link }
import ./empire { Empire }
import ./english { capitalized, listed, with_article, with_the }
import ./lore
import ./person { Person }
import ./ties { membership }

// Whom a screen or a printout is for. Players get no secrets and no notes.
pub type Audience = game_master | players

// `named` has those whom the last paragraph names, in its order. The paragraphs are private, so
// that other modules can read them only by saying who they're for.
pub type Sketch {
  pub readonly title: Text,
  pub readonly named: List<Link>,
  introduction: Text,
  character: Text,
  secret: Text,
  connections: Text,
}

data Passage { text: Text, named: List<Link> }

pub fn Sketch.of(empire: Empire, dossier: Dossier) -> Sketch {
  person = dossier.person
  (kin, partners) = (family(dossier), business(empire, dossier))
  Sketch {
    title: "{person.name()} ({dossier.address.number()})",
    named: kin.named + partners.named,
    introduction: introduction(empire, dossier),
    character: character(person),
    secret: secret(person),
    connections: "{kin.text} {partners.text}",
  }
}

pub fn Sketch.paragraphs(self, audience: Audience) -> List<Text> {
  second = if audience == :players { @character } else { "{@character} {@secret}" }
  [@introduction, second, @connections]
}

// The two may differ only in their secrets.
pub spec fn Sketch.is_outwardly(self, other: Sketch) -> Bool {
  self == Sketch { ..other, secret: @secret }
}

pub proof fn players_learn_no_secret(a: Sketch, b: Sketch) {
  require a.is_outwardly(b)
  claim a.paragraphs(:players) == b.paragraphs(:players)
}

pub proof fn players_miss_only_the_secret(sketch: Sketch) {
  spec (whole, shown) = (sketch.paragraphs(:game_master), sketch.paragraphs(:players))
  claim whole.size == 3 and shown.size == 3
  claim whole[0] == shown[0] and whole[2] == shown[2]
  claim whole[1].bytes == shown[1].bytes + [' '] + sketch.secret.bytes
}

fn introduction(empire: Empire, dossier: Dossier) -> Text {
  person = dossier.person
  kind = capitalized(with_article(person.kind(empire)))
  lives = if person.role == :lodger { "lodges" } else { "lives" }
  "{kind} of {with_the(person.people(empire))}, aged {person.years}, who {lives} at "
    + "{dossier.address.in_full(empire)}{company(dossier)}."
}

// Such as ", with her husband Tam and 2 children".
fn company(dossier: Dossier) -> Text {
  var others = dossier.links
    .filter(link => link.relation is :spouse | :parent)
    .map(link => "{link.title} {link.person.given_name}")
  children = dossier.links_of(:child).size
  if children > 0 {
    others.push(if children == 1 { "a child" } else { "{children} children" })
  }

  if others.is_empty() { return "" }
  in_pronouns(dossier.person, ", with [their] ") + listed(others)
}

fn character(person: Person) -> Text {
  look = person.dice.about("look").pick(lore.looks)
  manner = person.dice.about("manner").pick(lore.manners)
  wish = person.dice.about("wish").pick(lore.wishes)
  person.given_name + in_pronouns(person, " has {look}, and {manner}. [They] wants {wish}.")
}

fn secret(person: Person) -> Text {
  in_pronouns(person, "Secretly, [they] {person.dice.about("secret").pick(lore.secrets)}.")
}

// A child's siblings are at home, so a child's sketch leads to an aunt or an uncle instead.
fn family(dossier: Dossier) -> Passage {
  person = dossier.person
  if person.role == :child {
    elder = dossier.links_of(:parents_sibling)[0]
    text = in_pronouns(person, "In trouble, [they] would run to [their] ") + "{located(elder)}."
    return Passage { text, named: [elder] }
  }

  named = dossier.links_of(:sibling)
  siblings = named.map(link => with_article(located(link)))
  matter = person.brood.about("matter").pick(lore.family_matters)
  Passage { text: in_pronouns(person, "[They] has ") + "{listed(siblings)}. {matter}", named }
}

fn business(empire: Empire, dossier: Dossier) -> Passage {
  person = dossier.person
  circle = membership(empire, :business, person.bed).dice

  // An agent or a client has no part in the circle's venture.
  var partners = List<Link>(), others = List<Link>()
  for link in dossier.links_of(:partner) {
    is_in_circle = membership(empire, :business, link.person.bed).dice == circle
    if is_in_circle { partners.push(link) } else { others.push(link) }
  }

  venture = circle.pick(if person.role == :child { lore.schemes } else { lore.ventures })
  dealings = if others.is_empty() {
    ""
  } else {
    " {person.given_name} also deals with {full_names(others)}."
  }

  Passage {
    text: "{person.given_name} is in business with {full_names(partners)}. "
      + "Together they {venture}.{dealings}",
    named: partners + others,
  }
}

fn full_names(links: [Link]) -> Text {
  listed(links.map(link => "{link.person.name()} in {link.town}"))
}

fn located(link: Link) -> Text { "{link.title} {link.person.given_name} in {link.town}" }

fn in_pronouns(person: Person, phrase: Str) -> Text {
  phrase
    .replace("[They]", person.by_sex("She", "He"))
    .replace("[they]", person.by_sex("she", "he"))
    .replace("[them]", person.by_sex("her", "him"))
    .replace("[their]", person.by_sex("her", "his"))
}
