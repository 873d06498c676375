import ./layouts { member_at }
import ./samples { AnyCharter, full_empire, left_handed_bell_founders, small_empire }
import ./traits { Question }

fn all_beds(empire: Empire) -> Beds { Beds { from: 0, to: bed_count(empire) } }

test "an empire has millions of people, of whom a few are left-handed bell founders" {
  empire = full_empire(each("nowhere", "1", "moon"))
  expect 4_000_000 < count(empire, Filter.everyone(), all_beds(empire)) < 10_000_000
  expect 500 < count(empire, left_handed_bell_founders(empire), all_beds(empire)) < 1600
}

test "following a count down meets exactly those whom a walk finds" (seed: u8) {
  empire = small_empire(seed, 30)
  filter = Filter.everyone().with_answer(:trade, 1)
  walked = List.filled_by(180, bed => bed).filter(bed => filter.admits(traits_of(empire, bed)))
  expect count(empire, filter, all_beds(empire)) == walked.size
  for index, bed in walked {
    expect find(empire, filter, index) == bed and rank(empire, filter, bed) == index
  }
}

test "the answers to any question add up to the whole population" {
  empire = full_empire()
  question = each(Question.people, :age, :trade, :sex, :hand)
  beds = Beds { from: 1_000_003, to: 1_400_000 }
  counts = List.filled_by(empire.last_answer(question) + 1, answer => {
    count(empire, Filter.everyone().with_answer(question, answer), beds)
  })

  expect counts.sum() == count(empire, Filter.everyone(), beds)
}

fn expect_whole_households(empire: Empire, step: Int) {
  for household in 0..empire.households by step {
    head = traits_of(empire, household * 6)
    var trades = Map<u8, Int>()
    for seat in 0..6 {
      traits = traits_of(empire, household * 6 + seat)
      expect traits.answer(:people) == head.answer(:people)
      expect traits.answer(:layout) == head.answer(:layout)

      member = member_at(head.answer(:layout), seat)
      expect Filter.everyone().admits(traits) == (member is not none)
      if member is some(known) {
        expect traits.age() == known.age
        expect trades.get_or_insert(known.workshop, traits.answer(:trade)) == traits.answer(:trade)
        if known.sex == :against_custom { expect traits.sex() != head.sex() }
      }
    }
  }
}

test "a household has one people and one layout, and a workshop has one trade" {
  expect_whole_households(full_empire(), 9973)
}

test "households are whole under any charter" (charter: AnyCharter) {
  expect_whole_households(charter.empire(), 99_991)
}

test "counting between many borders agrees with counting each run" (seed: u8, cuts: List<u8>) {
  empire = small_empire(seed, 43)
  filter = Filter.everyone().with_answer(:sex, 1)
  borders = ([0] + cuts.map(cut => Int(cut))).sorted()
  expect count_between(empire, filter, borders) == List.filled_by(cuts.size, i => {
    count(empire, filter, Beds { from: borders[i], to: borders[i + 1] })
  })
}
