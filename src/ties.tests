import ./census { count, rank, traits_of }
import ./charter { Draft, max_peoples, max_trades }
import ./places { Place }
import ./samples { full_empire, small_empire }
import ./traits { Age }

test "in a small empire, every tie is named back" {
  empire = small_empire(each(1, 2), 100)
  tie = each(Tie.all)
  for bed in 0..bed_count(empire) {
    if not Filter.everyone().admits(traits_of(empire, bed)) { continue }
    own = membership(empire, tie, bed)
    tied = tied_to(empire, tie, bed)
    expect tied.size == own.size - 1 and not tied.has(bed)
    for other in tied {
      theirs = membership(empire, tie, other)
      expect tied_to(empire, tie, other).has(bed)
      expect theirs.dice == own.dice and theirs.size == own.size and theirs.position != own.position
    }
  }
}

fn names(count: Int) -> Text { List.filled_by(count, i => "name {i}").join(",") }

// Every circle spans more than five twelfths of its pool's line. So if no town holds that much of
// the line, everyone in the pool is tied to someone in another town. The rarest pools come closest,
// and a province's largest towns come first.
test "no town holds enough of a rare pool to hold a whole circle" (seed: u16) {
  peoples = names([1, 2, 5, max_peoples][seed % 4])
  empire = Empire.new(Draft { seed: "{seed}", peoples, trades: names(max_trades) }.parse())
  provinces = Place.whole(empire).parts(empire)
  towns = provinces.flat_map(province => copy province.parts(empire)[..8])
  for tie in Tie.all {
    filter = Pool { tie, shared: empire.last_answer(tie.shared), age: Int(Age.elderly) }.filter()
    size = rank(empire, filter, bed_count(empire))
    expect size >= 12 and towns.all(town => count(empire, filter, town.beds) <= size / 12 * 5)
  }
}
