// What a place is like: a line of description, and who lives there by people and by trade.
import ./census { count, door_to_door, giving }
import ./empire { Empire }
import ./english { plural }
import ./lore
import ./places { Place }
import ./traits { Filter, Question }
import ./wording { answer_text }

pub data Share { name: Text, count: Int }

// The shares are of those whom the filter admits, with the largest first and none empty.
pub data Profile { description: Text, peoples: List<Share>, trades: List<Share> }

pub spec fn Profile.is_true(self, empire: Empire, place: Place, filter: Filter) -> Bool {
  is_breakdown(@peoples, empire, place, filter, :people)
    and is_breakdown(@trades, empire, place, filter, :trade)
}

// The shares add up to the place's count, and each is the true count of the answer that it names.
pub spec fn is_breakdown(
  shares: [Share],
  empire: Empire,
  place: Place,
  filter: Filter,
  question: Question,
) -> Bool {
  shares.sum(share => share.count) == door_to_door(empire, filter, place.beds.from, place.beds.to)
    and every share in shares { share.is_true(empire, place, filter, question) }
}

pub spec fn Share.is_true(
  self,
  empire: Empire,
  place: Place,
  filter: Filter,
  question: Question,
) -> Bool {
  names = if question == :people { empire.charter.peoples[..] } else { empire.charter.trades[..] }
  any answer, name in names {
    @name == name
      and @count == giving(empire, filter, question, answer, place.beds.from, place.beds.to)
  }
}

// Returns none for a household, which is small enough to read whole.
pub fn Profile.of(empire: Empire, place: Place, filter: Filter) -> Profile? {
  claim (result is none) == (place.level is :household | :person)
  claim if result is some(profile) { profile.is_true(empire, place, filter) }

  dice = place.dice(empire).about("description")
  scene = match place.level {
    :empire => "Grown from the seed \"{empire.charter.seed}\"."
    :province => "A land of {dice.pick(lore.landscapes)}."
    :town => "Built {dice.pick(lore.sites)}."
    :street => dice.pick(lore.street_scenes)
    :household | :person => return none
  }

  fame = if specialty(empire, place) is some(trade) {
    " Known for its {plural(trade)}."
  } else {
    ""
  }

  Profile {
    description: scene + fame,
    peoples: shares(empire, place, filter, :people),
    trades: shares(empire, place, filter, :trade),
  }
}

fn counts_by(empire: Empire, place: Place, filter: Filter, question: Question) -> List<Int> {
  claim result.size == empire.last_answer(question) + 1
  claim every answer, number in result {
    number == giving(empire, filter, question, answer, place.beds.from, place.beds.to)
  }

  proof census.narrowing_counts_one_answer(empire, filter, question, place.beds.from, place.beds.to)
  List.filled_by(empire.last_answer(question) + 1, answer => {
    is_ruled_out = filter.answer(question) is some(wanted) and wanted != answer
    if is_ruled_out {
      0
    } else {
      count(empire, filter.with_answer(question, answer), place.beds)
    }
  })
}

fn shares(empire: Empire, place: Place, filter: Filter, question: Question) -> List<Share> {
  proved require question is :people | :trade
  claim is_breakdown(result, empire, place, filter, question)

  spec (from, to) = (place.beds.from, place.beds.to)
  proof census.answers_add_up(empire, filter, question, from, to)
  var found = List<Share>()
  for answer, number in counts_by(empire, place, filter, question) {
    invariant found.sum(share => share.count)
      == range_list(0, answer).sum(done => giving(empire, filter, question, done, from, to))

    if number > 0 {
      found.push(Share { name: answer_text(empire, question, answer), count: number })
    }
  }

  found.sorted_by(share => -share.count)
}

// Returns the trade that's most over its share of the whole empire, if it's over by a quarter and
// has at least five workers here.
fn specialty(empire: Empire, place: Place) -> Text? {
  here = counts_by(empire, place, Filter.everyone(), :trade)
  overall = counts_by(empire, Place.whole(empire), Filter.everyone(), :trade)
  percents = List.filled_by(here.size, trade => {
    if here[trade] < 5 {
      0
    } else {
      100 * here[trade] * overall.sum() / (overall[trade] * here.sum())
    }
  })

  best = try percents.find_max_by(percent => percent)
  if percents[best] >= 125 { empire.charter.trades[best] } else { none }
}

// Fits the shares into a number of rows, by adding up the smallest as "the rest".
pub fn condensed(all_shares: [Share], rows: Size) -> List<Share> {
  require rows >= 1
  claim result.size <= rows
  claim result.sum(share => share.count) == all_shares.sum(share => share.count)
  claim if all_shares.size <= rows {
    result == all_shares
  } else {
    result[..rows - 1] == all_shares[..rows - 1]
  }

  if all_shares.size <= rows { return copy all_shares }
  rest = all_shares[rows - 1..]
  all_shares[..rows - 1] + [Share { name: "the rest", count: rest.sum(share => share.count) }]
}
