part of kin

proof fn homes_are_mutual(empire: Empire, relation: Relation) {
  claim every bed: Bed, other: Bed {
    is_at_home(empire, relation, bed, other) == is_at_home(empire, inverse(relation), other, bed)
  }
}

proof fn siblings_are_mutual(empire: Empire) {
  claim every bed: Bed, other: Bed {
    are_siblings(empire, bed, other) == are_siblings(empire, other, bed)
  }
}

pub proof fn relations_are_mutual(empire: Empire, relation: Relation, bed: Bed, other: Bed) {
  claim is_related(empire, relation, bed, other)
    == is_related(empire, inverse(relation), other, bed)

  homes_are_mutual(empire, relation)
  homes_are_mutual(empire, :parent)
  siblings_are_mutual(empire)
}
