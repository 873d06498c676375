// All that the census knows about one person: where they live, and everyone they name.
import ./address { Address }
import ./census { Bed, bed_count, occupant, traits_of }
import ./empire { Empire }
import ./kin { is_related, related, Relation }
import ./person { Person }
import ./traits { Filter }

// `title` is what they're called, such as "aunt", and `number` is their census number.
pub data Link {
  relation: Relation,
  title: Text,
  person: Person,
  number: Text,
  town: Text,
  province: Text,
}

pub data Dossier { person: Person, address: Address, links: List<Link> }

// It's about the person in this bed, and it has all of their relations and no others. Nobody is
// listed twice as the same relation. Everyone who is named has the name, age and trade that their
// own page gives them.
pub spec fn Dossier.is_true(self, empire: Empire, bed: Int) -> Bool {
  @person.bed == bed
    and @person == Person.in_bed(empire, @person.bed)
    and (every link in @links { link.person == Person.in_bed(empire, link.person.bed) })
    and @person.traits == occupant(empire, bed)
    and (every link in @links { is_related(empire, link.relation, bed, link.person.bed) })
    and (every relation: Relation, other: Bed {
      if is_related(empire, relation, bed, other) { has_link(@links, relation, other) }
    })
    and @links.all_distinct(link => (link.relation, link.person.bed))
}

pub fn Dossier.of(empire: Empire, bed: Bed) -> Dossier {
  require bed < bed_count(empire) and Filter.everyone().admits(traits_of(empire, bed))
  claim result.is_true(empire, bed)

  var links = List<Link>()
  for i, relation in Relation.all {
    invariant every done in Relation.all[..i], other: Bed {
      if is_related(empire, done, bed, other) { has_link(links, done, other) }
    }

    invariant every link in links { Int(link.relation) < i }
    invariant links.all_distinct(link => (link.relation, link.person.bed))

    links += links_to(empire, relation, related(empire, relation, bed))
  }

  Dossier { person: Person.in_bed(empire, bed), address: Address.of(empire, bed), links }
}

pub spec fn has_link(links: [Link], relation: Relation, other: Int) -> Bool {
  any link in links { link.relation == relation and link.person.bed == other }
}

fn links_to(empire: Empire, relation: Relation, beds: [Bed]) -> List<Link> {
  claim result.size == beds.size
  claim every i, link in result { link.relation == relation and link.person.bed == beds[i] }
  claim every link in result { link.person == Person.in_bed(empire, link.person.bed) }

  var links = List<Link>()
  for bed in beds { links.push(Link.to(empire, relation, bed)) }

  links
}

fn Link.to(empire: Empire, relation: Relation, bed: Bed) -> Link {
  claim result.relation == relation and result.person.bed == bed
  claim result.person == Person.in_bed(empire, bed)

  person = Person.in_bed(empire, bed)
  address = Address.of(empire, bed)
  Link {
    relation,
    title: title(relation, person),
    person,
    number: address.number(),
    town: address.name(empire, :town),
    province: address.name(empire, :province),
  }
}

fn title(relation: Relation, other: Person) -> Text {
  match relation {
    :spouse => other.by_sex("wife", "husband")
    :parent => other.by_sex("mother", "father")
    :child => other.by_sex("daughter", "son")
    :sibling => other.by_sex("sister", "brother")
    :partner => "partner"
    :housemate => if other.role == :lodger { "lodger" } else { "housemate" }
    :parents_sibling => other.by_sex("aunt", "uncle")
    :siblings_child => other.by_sex("niece", "nephew")
    :cousin => "cousin"
  }
}

pub fn Dossier.links_of(self, relation: Relation) -> List<Link> {
  @links.filter(link => link.relation == relation)
}
