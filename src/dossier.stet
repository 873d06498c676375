// All that the census knows about one person: where they live, and everyone they name.
import ./address { Address }
import ./census { Bed, bed_count, traits_of }
import ./empire { Empire }
import ./kin { is_related, related, Relation }
import ./person { Person }
import ./traits { Filter }

// `title` is what they're called, such as "aunt".
pub data Link { relation: Relation, title: Text, person: Person, town: Text, province: Text }

pub data Dossier { person: Person, address: Address, links: List<Link> }

pub fn Dossier.of(empire: Empire, bed: Bed) -> Dossier {
  require bed < bed_count(empire) and Filter.everyone().admits(traits_of(empire, bed))
  claim result.person.bed == bed
  claim every link in result.links { is_related(empire, link.relation, bed, link.person.bed) }
  claim every relation: Relation, other: Bed {
    if is_related(empire, relation, bed, other) { has_link(result.links, relation, other) }
  }

  // Nobody is listed twice as the same relation.
  claim result.links.all_distinct(link => (link.relation, link.person.bed))

  var links = List<Link>()
  for i, relation in Relation.all {
    invariant every link in links { is_related(empire, link.relation, bed, link.person.bed) }
    invariant every done in Relation.all[..i], other: Bed {
      if is_related(empire, done, bed, other) { has_link(links, done, other) }
    }

    invariant every link in links { Int(link.relation) < i }
    invariant links.all_distinct(link => (link.relation, link.person.bed))

    links += related(empire, relation, bed).map(other => Link.to(empire, relation, other))
  }

  Dossier { person: Person.in_bed(empire, bed), address: Address.of(empire, bed), links }
}

pub spec fn has_link(links: [Link], relation: Relation, other: Int) -> Bool {
  any link in links { link.relation == relation and link.person.bed == other }
}

fn Link.to(empire: Empire, relation: Relation, bed: Bed) -> Link {
  claim result.relation == relation and result.person.bed == bed

  person = Person.in_bed(empire, bed)
  address = Address.of(empire, bed)
  Link {
    relation,
    title: title(relation, person),
    person,
    town: address.name(empire, :town),
    province: address.name(empire, :province),
  }
}

fn title(relation: Relation, other: Person) -> Text {
  match relation {
    :spouse => other.by_sex("wife", "husband")
    :parent => other.by_sex("mother", "father")
    :child => other.by_sex("daughter", "son")
    :sibling => other.by_sex("sister", "brother")
    :partner => "partner"
    :housemate => if other.role == :lodger { "lodger" } else { "housemate" }
    :parents_sibling => other.by_sex("aunt", "uncle")
    :siblings_child => other.by_sex("niece", "nephew")
    :cousin => "cousin"
  }
}

pub fn Dossier.links_of(self, relation: Relation) -> List<Link> {
  @links.filter(link => link.relation == relation)
}
