part of agents

// One of the pool lives in a place just if their rank is among the place's ranks.
proof fn ranks_follow_beds(empire: Empire, pool: Pool, place: Place) {
  claim every bed: Bed {
    if pool.filter().admits(occupant(empire, bed)) {
      place.holds(bed)
        == (pool.before(empire, place.beds.from)
          <= pool.before(empire, bed)
          < pool.before(empire, place.beds.to))
    }
  }
}

proof fn clients_live_with_previous(empire: Empire, agent: Bed, previous: Bed, town: Place) {
  spec pool = pool_at(empire, agent)
  spec own = pool.before(empire, agent)

  require is_person(empire, agent),
    previous < bed_count(empire),
    pool.filter().admits(occupant(empire, previous))
  require pool.before(empire, previous) + 1 == if own == 0 { pool.size(empire) } else { own }
  require town.is_town_of(empire), town.holds(previous), town.beds.to <= bed_count(empire)

  claim every client: Bed {
    has_agent(empire, client, agent)
      == (not town.holds(agent)
        and client < bed_count(empire)
        and pool.filter().admits(occupant(empire, client))
        and is_homebound(empire, pool, town.beds, client))
  }

  places.towns_never_overlap(empire)
  ties.pool_is_its_filter(pool)
  ties.ranks_are_distinct(empire, pool.filter())
  ranks_follow_beds(empire, pool, town)
  prove every other: Place {
    if pool.before(empire, other.beds.from)
        <= pool.before(empire, previous)
        < pool.before(empire, other.beds.to) {
      other.holds(previous)
    }
  }

  prove if not town.holds(agent) { first_beyond(empire, pool, town) == own }
}

proof fn only_the_first_in_town_is_an_agent(empire: Empire, agent: Bed, home: Place) {
  spec pool = pool_at(empire, agent)
  spec own = pool.before(empire, agent)

  require is_person(empire, agent), home.is_town_of(empire), home.holds(agent)

  claim if pool.before(empire, home.beds.from) < own {
    every client: Bed { not has_agent(empire, client, agent) }
  }

  if pool.before(empire, home.beds.from) < own {
    ties.every_rank_is_taken(empire, pool, own - 1, agent)
    ranks_follow_beds(empire, pool, home)
    if range_list(0, agent).first_where(
      bed => pool.filter().admits(occupant(empire, bed)) and pool.before(empire, bed) == own - 1
    ) is some(previous) {
      clients_live_with_previous(empire, agent, previous, home)
    }
  }
}

// Someone whose circle is all in their town has an agent elsewhere, unless their whole pool is too.
pub proof fn the_homebound_have_an_agent(empire: Empire, bed: Bed, town: Place) {
  spec pool = pool_at(empire, bed)

  require is_person(empire, bed),
    town.is_town_of(empire),
    town.holds(bed),
    town.beds.to <= bed_count(empire)
  require is_homebound(empire, pool, town.beds, bed),
    pool.living_in(empire, town.beds) < pool.size(empire)

  claim any agent: Bed { has_agent(empire, bed, agent) and not town.holds(agent) }

  ranks_follow_beds(empire, pool, town)
  ties.every_rank_is_taken(empire, pool, first_beyond(empire, pool, town), bed_count(empire))
}
