import ./places { trail_to }
import ./samples { AnyCharter, full_empire, left_handed_bell_founders, some_filter, someone }

test "the shares by people and by trade each add up to the place's count" {
  empire = full_empire()
  everyone = Filter.everyone()
  filter = each(everyone, left_handed_bell_founders(empire), everyone.with_answer(:people, 2))
  for place in trail_to(empire, 3_000_000)[..4] {
    profile = Profile.of(empire, place, filter) else panic("a {place.level} has a profile")
    expect profile.peoples.sum(share => share.count) == count(empire, filter, place.beds)
    expect profile.trades.sum(share => share.count) == count(empire, filter, place.beds)
    expect profile.description == Profile.of(empire, place, everyone)?.description
  }
}

test "a street's shares are what a walk along it finds, largest first" (
  charter: AnyCharter,
  draw: u32,
) {
  empire = charter.empire()
  (street, filter) = (trail_to(empire, someone(empire, draw))[3], some_filter(empire, draw))
  var peoples = Map<Text, Int>(), trades = Map<Text, Int>()
  for bed in street.beds.from..street.beds.to {
    traits = census.traits_of(empire, bed)
    if not filter.admits(traits) { continue }
    peoples.increment(empire.charter.peoples[traits.answer(:people)])
    trades.increment(empire.charter.trades[traits.answer(:trade)])
  }

  profile = Profile.of(empire, street, filter) else panic("a street has a profile")
  for (shown, walked) in [(profile.peoples, peoples), (profile.trades, trades)] {
    expect Map.of(shown, share => (share.name, share.count)) == walked and shown.size == walked.size
    expect shown.map(share => -share.count).is_sorted()
  }
}

test "a place is known for a trade only if it has more than its share" {
  empire = full_empire()
  trail = trail_to(empire, 0)
  expect specialty(empire, trail[0]) is none
  expect specialty(empire, trail[3]) == "weaver"
}

test "shares that don't fit are added up" {
  three = [
    Share { name: "a", count: 5 },
    Share { name: "b", count: 2 },
    Share { name: "c", count: 1 },
  ]
  expect condensed(three, 3) == three[..]
  expect condensed(three, 2) == [three[0], Share { name: "the rest", count: 3 }]
}
