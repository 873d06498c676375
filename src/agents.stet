// A rare trade can crowd into one town, so that a whole circle of partners lives there. That
// happens in about one empire in a million. Each of those people has one more partner, their agent,
// who is the first of their pool beyond the town. The agent calls them clients.
part proofs/agents

import ./census { Bed, bed_count, find, occupant, rank }
import ./empire { Empire }
import ./places { Place, town_of }
import ./ties { is_homebound, is_person, Pool, Standing }

pub spec fn has_agent(empire: Empire, client: Int, agent: Int) -> Bool {
  opaque

  is_person(empire, client)
    and is_person(empire, agent)
    and pool_at(empire, client) == pool_at(empire, agent)
    and any town: Place {
      town.is_town_of(empire)
        and town.beds.from <= client < town.beds.to
        and not (town.beds.from <= agent < town.beds.to)
        and is_homebound(empire, pool_at(empire, client), town.beds, client)
        and pool_at(empire, client).before(empire, agent)
          == first_beyond(empire, pool_at(empire, client), town)
    }
}

pub spec fn pool_at(empire: Empire, bed: Int) -> Pool { Pool.of(:business, occupant(empire, bed)) }

// The rank of the first of the pool after the town. The line goes round from its end to its start.
pub spec fn first_beyond(empire: Empire, pool: Pool, town: Place) -> Int {
  next = pool.before(empire, town.beds.to)
  if next == pool.size(empire) { 0 } else { next }
}

// Returns none for nearly everyone, since their circle already reaches another town.
pub fn agent_of(empire: Empire, bed: Bed) -> Bed? {
  proved require is_person(empire, bed)
  claim every other: Bed { (result == other) == has_agent(empire, bed, other) }

  Standing { pool, line, rank: own } = Standing.of(empire, :business, bed)
  (filter, town) = (pool.filter(), town_of(empire, bed))
  proof places.towns_never_overlap(empire)
  proof ties.ranks_are_distinct(empire, filter)
  proof ties.pool_is_its_filter(pool)
  (from, to) = (rank(empire, filter, town.beds.from), rank(empire, filter, town.beds.to))
  if not line.is_enclosed(from, to, own) { return none }
  agent = find(empire, filter, if to == line.size { 0 } else { to })
  if town.holds(agent) { none } else { agent }
}

// Any clients live in the town of whoever comes just before this person in their pool.
pub fn clients_of(empire: Empire, bed: Bed) -> List<Bed> {
  proved require is_person(empire, bed)
  claim every other: Bed { result.has(other) == has_agent(empire, other, bed) }

  Standing { pool, line, rank: own } = Standing.of(empire, :business, bed)
  filter = pool.filter()
  proof ties.ranks_are_distinct(empire, filter)
  proof ties.pool_is_its_filter(pool)

  // This saves nearly everyone the search for that person.
  home = town_of(empire, bed)
  proof only_the_first_in_town_is_an_agent(empire, bed, home)
  if rank(empire, filter, home.beds.from) < own { return [] }

  previous = find(empire, filter, (if own == 0 { line.size } else { own }) - 1)
  town = town_of(empire, previous)
  proof clients_live_with_previous(empire, bed, previous, town)
  if town.holds(bed) { return [] }
  (from, to) = (rank(empire, filter, town.beds.from), rank(empire, filter, town.beds.to))
  ranks = line.enclosed(from, to)
  var clients = List<Bed>()
  for i, client_rank in ranks {
    invariant every other: Bed {
      clients.has(other)
        == (other < bed_count(empire)
          and filter.admits(occupant(empire, other))
          and ranks[..i].has(pool.before(empire, other)))
    }

    clients.push(find(empire, filter, client_rank))
  }

  clients
}
