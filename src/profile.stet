// What a place is like: a line of description, and who lives there by people and by trade.
import ./census { count }
import ./empire { Empire }
import ./english { plural }
import ./lore
import ./places { Place }
import ./traits { Filter, Question }
import ./wording { answer_text }

pub data Share { name: Text, count: Int }

// The shares are of those whom the filter admits, with the largest first and none empty.
pub data Profile { description: Text, peoples: List<Share>, trades: List<Share> }

// Returns none for a household, which is small enough to read whole.
pub fn Profile.of(empire: Empire, place: Place, filter: Filter) -> Profile? {
  dice = place.dice(empire).about("description")
  scene = match place.level {
    :empire => "Grown from the seed \"{empire.charter.seed}\"."
    :province => "A land of {dice.pick(lore.landscapes)}."
    :town => "Built {dice.pick(lore.sites)}."
    :street => dice.pick(lore.street_scenes)
    :household | :person => return none
  }

  fame = if specialty(empire, place) is some(trade) {
    " Known for its {plural(trade)}."
  } else {
    ""
  }

  Profile {
    description: scene + fame,
    peoples: shares(empire, place, filter, :people),
    trades: shares(empire, place, filter, :trade),
  }
}

fn counts_by(empire: Empire, place: Place, filter: Filter, question: Question) -> List<Int> {
  List.filled_by(empire.last_answer(question) + 1, answer => {
    is_ruled_out = filter.answer(question) is some(wanted) and wanted != answer
    if is_ruled_out {
      0
    } else {
      count(empire, filter.with_answer(question, answer), place.beds)
    }
  })
}

fn shares(empire: Empire, place: Place, filter: Filter, question: Question) -> List<Share> {
  var found = List<Share>()
  for answer, number in counts_by(empire, place, filter, question) {
    if number > 0 {
      found.push(Share { name: answer_text(empire, question, answer), count: number })
    }
  }

  found.sorted_by(share => -share.count)
}

// Returns the trade that's most over its share of the whole empire, if it's over by a quarter and
// has at least five workers here.
fn specialty(empire: Empire, place: Place) -> Text? {
  here = counts_by(empire, place, Filter.everyone(), :trade)
  overall = counts_by(empire, Place.whole(empire), Filter.everyone(), :trade)
  percents = List.filled_by(here.size, trade => {
    if here[trade] < 5 {
      0
    } else {
      100 * here[trade] * overall.sum() / (overall[trade] * here.sum())
    }
  })

  best = try percents.find_max_by(percent => percent)
  if percents[best] >= 125 { empire.charter.trades[best] } else { none }
}

// Fits the shares into a number of rows, by adding up the smallest as "the rest".
pub fn condensed(all_shares: [Share], rows: Size) -> List<Share> {
  require rows >= 1
  claim result.size <= rows
  claim result.sum(share => share.count) == all_shares.sum(share => share.count)

  if all_shares.size <= rows { return copy all_shares }
  rest = all_shares[rows - 1..]
  all_shares[..rows - 1] + [Share { name: "the rest", count: rest.sum(share => share.count) }]
}
