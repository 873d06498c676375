import ./census { count, count_between, rank, traits_of }
import ./charter { Draft, max_peoples, max_trades }
import ./places { Place }
import ./samples { AnyCharter, full_empire, small_empire }
import ./traits { Age }
import /test/lists { numbered }

test "in a small empire, every tie is named back" {
  empire = small_empire(each(1, 2), 100)
  tie = each(Tie.all)
  for bed in 0..bed_count(empire) {
    if not Filter.everyone().admits(traits_of(empire, bed)) { continue }
    own = membership(empire, tie, bed)
    tied = tied_to(empire, tie, bed)
    expect tied.size == own.size - 1 and not tied.has(bed)
    for other in tied {
      theirs = membership(empire, tie, other)
      expect tied_to(empire, tie, other).has(bed)
      expect theirs.dice == own.dice and theirs.size == own.size and theirs.position != own.position
    }
  }
}

// The rarest pools come closest, and a province's largest towns come first. A trade's pool does
// pass this bound in a few empires in a million, which is what agents are for.
test "no town holds enough of a rare pool to hold a whole circle" (seed: u16) {
  peoples = numbered("folk", [1, 2, 5, max_peoples][seed % 4])
  empire =
    Empire.new(Draft { seed: "{seed}", peoples, trades: numbered("trade", max_trades) }.parse())
  provinces = Place.whole(empire).parts(empire)
  towns = provinces.flat_map(province => copy province.parts(empire)[..8])
  for tie in Tie.all {
    filter = Pool { tie, shared: empire.last_answer(tie.shared), age: Int(Age.elderly) }.filter()
    size = rank(empire, filter, bed_count(empire))
    expect size >= 12 and towns.all(town => count(empire, filter, town.beds) <= size / 12 * 5)
  }
}

fn pools(empire: Empire, tie: Tie) -> List<Pool> {
  var found = List<Pool>()
  for shared in 0..=empire.last_answer(tie.shared) {
    for age in Age.all { found.push(Pool { tie, shared, age: Int(age) }) }
  }

  found
}

// This is the condition of `has_a_relative_in_another_town`, for every pool and every town.
test "no town holds over five twelfths of any generation of any people" (charter: AnyCharter) {
  set_time_limit(120s)
  empire = charter.empire()
  towns = Place.whole(empire).parts(empire).flat_map(province => province.parts(empire))
  for pool in pools(empire, :blood) {
    limit = rank(empire, pool.filter(), bed_count(empire)) / 12 * 5
    for town in towns {
      expect town.households() * 6 <= limit or count(empire, pool.filter(), town.beds) <= limit
    }
  }
}

// This gives the condition of `has_a_partner_in_another_town`, and provinces are quicker to count.
test "no province holds the whole of any generation of any trade" (charter: AnyCharter) {
  set_time_limit(120s)
  empire = charter.empire()
  borders = [0] + Place.whole(empire).parts(empire).map(province => Int(province.beds.to))
  for pool in pools(empire, :business) {
    counts = count_between(empire, pool.filter(), borders)
    expect counts.sum() >= 12 and counts.count(number => number > 0) >= 2
  }
}
