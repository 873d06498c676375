part of ties

pub proof fn pool_is_its_filter(pool: Pool) {
  claim every traits: Traits {
    pool.filter().admits(traits)
      == (Filter.everyone().admits(traits) and Pool.of(pool.tie, traits) == pool)
  }
}

pub proof fn ranks_are_distinct(empire: Empire, filter: Filter) {
  claim every bed: Bed, later: Bed {
    if bed < later and filter.admits(occupant(empire, bed)) {
      door_to_door(empire, filter, 0, bed) < door_to_door(empire, filter, 0, later)
    }
  }
}
