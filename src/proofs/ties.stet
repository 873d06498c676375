part of ties

pub proof fn pool_is_its_filter(pool: Pool) {
  claim every traits: Traits {
    pool.filter().admits(traits)
      == (Filter.everyone().admits(traits) and Pool.of(pool.tie, traits) == pool)
  }
}

pub proof fn ranks_are_distinct(empire: Empire, filter: Filter) {
  claim every bed: Bed, later: Bed {
    if bed < later and filter.admits(occupant(empire, bed)) {
      door_to_door(empire, filter, 0, bed) < door_to_door(empire, filter, 0, later)
    }
  }
}

pub proof fn every_rank_is_taken(empire: Empire, pool: Pool, rank: Int, end: Bed) {
  require 0 <= rank < pool.before(empire, end)
  decreases end
  claim any bed: Bed {
    bed < end and pool.filter().admits(occupant(empire, bed)) and pool.before(empire, bed) == rank
  }

  if rank < pool.before(empire, end - 1) { every_rank_is_taken(empire, pool, rank, end - 1) }
}

// If someone's circle isn't enclosed by the ranks of some beds, they're tied to someone elsewhere.
pub proof fn is_tied_beyond(empire: Empire, tie: Tie, bed: Bed, beds: Beds) {
  spec pool = Pool.of(tie, occupant(empire, bed))

  require is_person(empire, bed), beds.from <= bed < beds.to <= bed_count(empire)
  require not is_homebound(empire, pool, beds, bed)

  claim any other: Bed {
    are_tied(empire, tie, bed, other) and not (beds.from <= other < beds.to)
  }

  pool_is_its_filter(pool)
  ranks_are_distinct(empire, pool.filter())
  spec line = Line { dice: pool.dice(empire), size: pool.size(empire) }
  spec (from, to, own) =
    (pool.before(empire, beds.from), pool.before(empire, beds.to), pool.before(empire, bed))
  if line.stray(from, to, own) is some(stray) {
    every_rank_is_taken(empire, pool, stray, bed_count(empire))
    prove every other: Bed {
      if other < bed_count(empire)
          and pool.filter().admits(occupant(empire, other))
          and pool.before(empire, other) == stray {
        are_tied(empire, tie, bed, other) and not (beds.from <= other < beds.to)
      }
    } by {
      prove not (beds.from <= other < beds.to)
    }
  }
}

// No circle fits in beds that hold at most five twelfths of its pool.
pub proof fn is_tied_beyond_a_small_share(empire: Empire, tie: Tie, bed: Bed, beds: Beds) {
  spec pool = Pool.of(tie, occupant(empire, bed))

  require is_person(empire, bed), beds.from <= bed < beds.to <= bed_count(empire)
  require pool.living_in(empire, beds) <= pool.size(empire) / 12 * 5

  claim any other: Bed {
    are_tied(empire, tie, bed, other) and not (beds.from <= other < beds.to)
  }

  spec line = Line { dice: pool.dice(empire), size: pool.size(empire) }
  line.circles_are_wide(pool.before(empire, beds.from), pool.before(empire, beds.to))
  is_tied_beyond(empire, tie, bed, beds)
}
