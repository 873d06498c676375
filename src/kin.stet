// Everyone whom a person names. Those at home follow from the household's layout, grown siblings
// and partners from ties and agents, and the wider family from putting those together.
part proofs/kin

import ./agents { agent_of, clients_of, has_agent }
import ./census { Bed, bed_count, occupant, traits_of }
import ./empire { Empire }
import ./layouts { beds_per_household, member_at, Role }
import ./places { Place }
import ./ties { are_tied, is_homebound, is_person, Pool, tied_to }
import ./traits { Filter, Traits }

// What someone is to the person who names them.
pub type Relation =
  | spouse
  | parent
  | child
  | sibling
  | partner
  | housemate
  | parents_sibling
  | siblings_child
  | cousin

// What the person who names them is to them.
pub table inverse(relation: Relation) -> Relation {
  :parent          => :child
  :child           => :parent
  :parents_sibling => :siblings_child
  :siblings_child  => :parents_sibling
  :spouse or :sibling or :partner or :housemate or :cousin => relation
}

// What the second member of a household is to the first.
table relation_between(own: Role, other: Role) -> Relation {
  :lodger          | _                => :housemate
  _                | :lodger          => :housemate
  :child           | :child           => :sibling
  :child           | :head or :spouse => :parent
  :head or :spouse | :child           => :child
  :head or :spouse | :head or :spouse => :spouse
}

// Returns none if the bed is empty.
pub fn role_of(traits: Traits, seat: Int) -> Role? {
  if not Filter.everyone().admits(traits) { return none }
  (try member_at(traits.answer(:layout), seat)).role
}

spec fn role_at(empire: Empire, bed: Int) -> Role? {
  role_of(occupant(empire, bed), bed.floor_mod(beds_per_household))
}

spec fn is_at_home(empire: Empire, relation: Relation, bed: Int, other: Int) -> Bool {
  opaque

  bed != other
    and bed / beds_per_household == other / beds_per_household
    and role_at(empire, bed) is some(own_role)
    and role_at(empire, other) is some(other_role)
    and relation_between(own_role, other_role) == relation
}

fn at_home(empire: Empire, relation: Relation, bed: Bed) -> List<Bed> {
  require bed < bed_count(empire)
  claim every other: Bed {
    result.has(other) == is_at_home(empire, relation, bed, other)
  }

  own_seat = bed % beds_per_household
  own_role = role_of(traits_of(empire, bed), own_seat) else return []
  var found = List<Bed>()
  for seat in 0..beds_per_household {
    invariant every other: Bed {
      found.has(other)
        == (other % beds_per_household < seat and is_at_home(empire, relation, bed, other))
    }

    housemate = bed - own_seat + seat
    if housemate != bed
        and role_of(traits_of(empire, housemate), seat) is some(role)
        and relation_between(own_role, role) == relation {
      found.push(housemate)
    }
  }

  found
}

spec fn are_siblings(empire: Empire, bed: Int, other: Int) -> Bool {
  opaque

  is_at_home(empire, :sibling, bed, other)
    or (not occupant(empire, bed).lives_with_parents() and are_tied(empire, :blood, bed, other))
}

fn siblings(empire: Empire, bed: Bed) -> List<Bed> {
  proved require is_person(empire, bed)
  claim every other: Bed { result.has(other) == are_siblings(empire, bed, other) }

  far = if traits_of(empire, bed).lives_with_parents() { [] } else { tied_to(empire, :blood, bed) }
  at_home(empire, :sibling, bed) + far
}

spec fn are_partners(empire: Empire, bed: Int, other: Int) -> Bool {
  are_tied(empire, :business, bed, other)
    or has_agent(empire, bed, other)
    or has_agent(empire, other, bed)
}

fn partners(empire: Empire, bed: Bed) -> List<Bed> {
  proved require is_person(empire, bed)
  claim every other: Bed { result.has(other) == are_partners(empire, bed, other) }

  var found = tied_to(empire, :business, bed) + clients_of(empire, bed)
  if agent_of(empire, bed) is some(agent) { found.push(agent) }
  found
}

spec fn is_parents_sibling(empire: Empire, bed: Int, other: Int) -> Bool {
  any parent: Bed {
    is_at_home(empire, :parent, bed, parent) and are_siblings(empire, parent, other)
  }
}

fn parents_siblings(empire: Empire, bed: Bed) -> List<Bed> {
  require bed < bed_count(empire)
  claim every other: Bed { result.has(other) == is_parents_sibling(empire, bed, other) }

  siblings_of(empire, at_home(empire, :parent, bed))
}

fn siblings_of(empire: Empire, parents: [Bed]) -> List<Bed> {
  proved require every parent in parents { is_person(empire, parent) }
  claim every other: Bed {
    result.has(other) == any parent in parents { are_siblings(empire, parent, other) }
  }

  parents.flat_map(parent => siblings(empire, parent))
}

fn children_of(empire: Empire, parents: [Bed]) -> List<Bed> {
  proved require every parent in parents { is_person(empire, parent) }
  claim every other: Bed {
    result.has(other) == any parent in parents { is_at_home(empire, :child, parent, other) }
  }

  parents.flat_map(parent => at_home(empire, :child, parent))
}

pub spec fn is_related(empire: Empire, relation: Relation, bed: Int, other: Int) -> Bool {
  match relation {
    :spouse | :parent | :child | :housemate => is_at_home(empire, relation, bed, other)
    :sibling => are_siblings(empire, bed, other)
    :partner => are_partners(empire, bed, other)
    :parents_sibling => is_parents_sibling(empire, bed, other)
    :siblings_child => any parent: Bed {
      are_siblings(empire, bed, parent) and is_at_home(empire, :child, parent, other)
    }
    :cousin => any parent: Bed {
      is_parents_sibling(empire, bed, parent) and is_at_home(empire, :child, parent, other)
    }
  }
}

// Returns those whom the person in `bed` names as having this relation to them.
pub fn related(empire: Empire, relation: Relation, bed: Bed) -> List<Bed> {
  proved require is_person(empire, bed)
  claim every other: Bed {
    result.has(other) == is_related(empire, relation, bed, other)
  }

  claim result.all_distinct(other => other)

  found = match relation {
    :spouse | :parent | :child | :housemate => at_home(empire, relation, bed)
    :sibling => siblings(empire, bed)
    :partner => partners(empire, bed)
    :parents_sibling => parents_siblings(empire, bed)
    :siblings_child => children_of(empire, siblings(empire, bed))
    :cousin => children_of(empire, parents_siblings(empire, bed))
  }

  // If a sibling of each parent married a sibling of the other, their children are found twice.
  Set.of(found).keys()
}

// If one person names another, the other names them back.
pub proof fn is_named_back(empire: Empire, relation: Relation, bed: Bed, other: Bed) {
  require is_person(empire, bed), is_person(empire, other)
  claim if related(empire, relation, bed) returns named
      and related(empire, inverse(relation), other) returns named_back {
    named.has(other) == named_back.has(bed)
  }

  relations_are_mutual(empire, relation, bed, other)
}

// Nobody names an empty bed, or someone outside the empire.
pub proof fn names_only_people(empire: Empire, relation: Relation, bed: Bed, other: Bed) {
  require is_person(empire, bed)
  claim if related(empire, relation, bed) returns named and named.has(other) {
    is_person(empire, other)
  }
}

// Everyone has a partner in another town, unless their town holds everyone of their trade and
// generation.
pub proof fn has_a_partner_in_another_town(empire: Empire, bed: Bed, town: Place) {
  spec pool = Pool.of(:business, occupant(empire, bed))

  require is_person(empire, bed), town.is_town_of(empire), town.holds(bed)
  require pool.living_in(empire, town.beds) < pool.size(empire)

  claim any other: Bed {
    is_related(empire, :partner, bed, other) and not town.holds(other)
  }

  if is_homebound(empire, pool, town.beds, bed) {
    agents.the_homebound_have_an_agent(empire, bed, town)
  } else {
    ties.is_tied_beyond(empire, :business, bed, town.beds)
  }
}

// Every grown person has a sibling in another town, who is an aunt or uncle to their children,
// unless their town holds over five twelfths of their people and generation.
pub proof fn has_a_relative_in_another_town(empire: Empire, bed: Bed, town: Place) {
  spec pool = Pool.of(:blood, occupant(empire, bed))

  require is_person(empire, bed), town.is_town_of(empire), town.holds(bed)
  require not occupant(empire, bed).lives_with_parents()
  require pool.living_in(empire, town.beds) <= pool.size(empire) / 12 * 5

  claim any other: Bed {
    is_related(empire, :sibling, bed, other) and not town.holds(other)
  }

  claim every child: Bed {
    if is_related(empire, :parent, child, bed) {
      any other: Bed {
        is_related(empire, :parents_sibling, child, other) and not town.holds(other)
      }
    }
  }

  ties.is_tied_beyond_a_small_share(empire, :blood, bed, town.beds)
}
