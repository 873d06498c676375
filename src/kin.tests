import ./census { find, rank }
import ./traits { Question }
import ./places { trail_to }
import ./samples { AnyCharter, full_empire, numbered_empire, small_empire, someone }

// This tells towns apart without `places.town_of`, which the code under test relies on.
fn first_bed_in_town(empire: Empire, bed: Bed) -> Bed { trail_to(empire, bed)[2].beds.from }

test "in a small empire, everyone who is named names back" {
  empire = small_empire(3, 60)
  relation = each(Relation.all)
  var pairs = Set<(Bed, Bed)>(), inverse_pairs = Set<(Bed, Bed)>()
  for bed in 0..bed_count(empire) {
    if not Filter.everyone().admits(traits_of(empire, bed)) { continue }
    for other in related(empire, relation, bed) { pairs.add((bed, other)) }
    for other in related(empire, inverse(relation), bed) { inverse_pairs.add((other, bed)) }
  }

  expect pairs.size > 0 and pairs == inverse_pairs
}

test "everyone has a relative and a partner in another town" (seed: u8, draw: u32) {
  empire = full_empire("{seed}")
  bed = someone(empire, draw)
  home = first_bed_in_town(empire, bed)
  relatives = related(empire, :sibling, bed) + related(empire, :parents_sibling, bed)
  expect relatives.any(other => first_bed_in_town(empire, other) != home)
  expect related(empire, :partner, bed).any(other => first_bed_in_town(empire, other) != home)
}

test "the rarest have a relative and a partner in another town, under any charter" (
  charter: AnyCharter,
  draw: u8,
) {
  empire = charter.empire()
  question = each(Question.people, :trade)
  rarest = Filter.everyone().with_answer(question, empire.last_answer(question))
  bed = find(empire, rarest, (rank(empire, rarest, bed_count(empire)) - 1) * draw / 255)
  home = first_bed_in_town(empire, bed)
  relatives = related(empire, :sibling, bed) + related(empire, :parents_sibling, bed)
  expect relatives.any(other => first_bed_in_town(empire, other) != home)
  expect related(empire, :partner, bed).any(other => first_bed_in_town(empire, other) != home)
}

test "nobody is their own relative, or a relative twice over" (household: u16) {
  empire = full_empire()
  for bed in Int(household) * 6..Int(household) * 6 + 6 {
    if not Filter.everyone().admits(traits_of(empire, bed)) { continue }
    family = Relation.all.filter(relation => relation != :partner)
    named = family.flat_map(relation => related(empire, relation, bed))
    expect not named.has(bed) and Set.of(named).size == named.size
    expect related(empire, :spouse, bed).size <= 1 and related(empire, :parent, bed).size <= 2
  }
}

// In this household, a sibling of each parent married a sibling of the other.
test "a cousin on both sides is named once" {
  empire = full_empire()
  expect related(empire, :cousin, 1_634_270) == [4_461_206, 4_461_207, 4_461_208, 6_835_742]
  expect related(empire, :cousin, 6_835_742) == [1_634_270, 4_461_206, 4_461_207, 4_461_208]
}

// A search of some 35 million seeds found these. The town is the empire's first in the last two.
test "someone whose whole circle lives in their town has a partner elsewhere, who names them back" {
  (seed, bed) =
    each(("3664903", 788_455), ("46771419", 5_413_651), ("8801012", 348), ("65055941", 4818))
  empire = numbered_empire(seed, 1, 30)
  home = first_bed_in_town(empire, bed)
  expect tied_to(empire, :business, bed).all(other => first_bed_in_town(empire, other) == home)

  far = related(empire, :partner, bed).filter(other => first_bed_in_town(empire, other) != home)
  expect far.size == 1 and related(empire, :partner, far[0]).has(bed)
}
