import ./kin { related }
import ./samples { full_empire, someone }

test "siblings share a people and a family name, and not a given name" (seed: u8, draw: u32) {
  empire = full_empire("{seed}")
  person = Person.in_bed(empire, someone(empire, draw))
  expect person.traits.age().youngest <= person.years <= person.traits.age().oldest
  for bed in related(empire, :sibling, person.bed) {
    sibling = Person.in_bed(empire, bed)
    expect sibling.people(empire) == person.people(empire) and sibling.brood == person.brood
    expect sibling.family_name == person.family_name and sibling.given_name != person.given_name
  }
}

test "children are named after the head of the house, and were born to adults" {
  empire = full_empire()
  var children = 0
  for household in 0..40 {
    head = Person.in_bed(empire, household * 6)
    for bed in related(empire, :child, head.bed) {
      child = Person.in_bed(empire, bed)
      expect child.family_name == head.family_name and 18 < head.years - child.years <= 45
      children += 1
    }
  }

  expect children > 10
}
