// Counts beds without visiting them. The beds at one seat of every household form a line. A sieve
// divides that line in two by the answer to a question, and further sieves divide those lines,
// until everyone in a line has the same traits. Since sieves keep the order, a stretch of the
// empire is a stretch of each of those lines.
part proofs/cohorts

import ./empire { Choice, Empire }
import ./sieve { are_in_order, Count, Sieve }
import ./traits { Filter, question_count, Question, Traits }

// A line of beds, each of whose answers is somewhere from the one in `first` to the one in `last`.
pub data Cohort { seat: Int, size: Count, first: Traits, last: Traits }
  where every i in 0..question_count { first.answers[i] <= last.answers[i] }

pub fn Cohort.of_seat(empire: Empire, seat: Int) -> Cohort {
  claim result.size == empire.households

  var last = Traits {}
  for question in Question.all { last.answers[Int(question)] = empire.last_answer(question) }
  Cohort { seat, size: empire.households, first: Traits {}, last }
}

// What `traits_at` returns, as a recursion that proofs can follow.
pub spec fn Cohort.dealt(self, empire: Empire, position: Int) -> Traits {
  decreases @doubt()

  question = @open_question() else return @first
  Division { sieve, kept, passed } = @divide(empire, question)
  rank = sieve.rank(position)
  if sieve.rank(position + 1) > rank {
    kept.dealt(empire, rank)
  } else {
    passed.dealt(empire, position - rank)
  }
}

pub spec fn Cohort.doubt(self) -> Int {
  range_list(0, question_count).sum(i => @last.answers[i] - @first.answers[i])
}

// The number of beds from `from` up to `to` that the filter admits, counted one at a time.
pub spec fn Cohort.headcount(self, empire: Empire, filter: Filter, from: Int, to: Int) -> Int {
  decreases to - from

  if to <= from { return 0 }
  @headcount(empire, filter, from, to - 1)
    + if filter.admits(@dealt(empire, to - 1)) { 1 } else { 0 }
}

pub fn Cohort.traits_at(self, empire: Empire, position: Count) -> Traits {
  require position < @size
  decreases @doubt()
  claim result == @dealt(empire, position)

  question = @open_question() else return @first
  Division { sieve, kept, passed } = @divide(empire, question)
  rank = sieve.kept_before(position)
  if sieve.kept_before(position + 1) > rank {
    kept.traits_at(empire, rank)
  } else {
    passed.traits_at(empire, position - rank)
  }
}

pub fn Cohort.count(self, empire: Empire, filter: Filter, from: Count, to: Count) -> Count {
  require from <= to <= @size
  decreases @doubt()
  claim result == @headcount(empire, filter, from, to)

  proof @is_counted_whole(empire, filter, from, to)
  if from == to or @is_ruled_out_by(filter) { return 0 }
  if @is_admitted_by(filter) { return to - from }

  question = @open_question() else panic("a filter admits a settled cohort or rules it out")
  Division { sieve, kept, passed } = @divide(empire, question)
  proof @is_counted_in_parts(empire, filter, question, from, to)
  (kept_from, kept_to) = (sieve.kept_before(from), sieve.kept_before(to))
  kept.count(empire, filter, kept_from, kept_to)
    + passed.count(empire, filter, from - kept_from, to - kept_to)
}

// Adds to each total the count between a border and the next. This is much faster than a
// `count` for each, since they share their sieves.
pub fn Cohort.add_counts(self, empire: Empire, filter: Filter, borders: [Int], edit totals: [Int]) {
  proved require borders.size == totals.size + 1 and are_in_order(borders, 0, @size)
  decreases @doubt()
  claim every i in 0..totals.size {
    totals[i] == (old totals)[i] + @headcount(empire, filter, borders[i], borders[i + 1])
  }

  proof @is_counted_whole_between(empire, filter, borders)
  if borders[0] == borders[totals.size] or @is_ruled_out_by(filter) { return }
  if @is_admitted_by(filter) {
    for i in 0..totals.size { totals[i] += borders[i + 1] - borders[i] }
    return
  }

  question = @open_question() else panic("a filter admits a settled cohort or rules it out")
  Division { sieve, kept, passed } = @divide(empire, question)
  kept_borders = sieve.kept_before_each(borders)
  passed_borders = List.filled_by(borders.size, i => borders[i] - kept_borders[i])
  proof @is_counted_in_parts_between(
    empire, filter, question, borders, kept_borders, passed_borders,
  )
  kept.add_counts(empire, filter, kept_borders, edit totals)
  passed.add_counts(empire, filter, passed_borders, edit totals)
}

fn Cohort.is_ruled_out_by(self, filter: Filter) -> Bool {
  any i in 0..question_count {
    filter.wanted[i] is some(answer) and not (@first.answers[i] <= answer <= @last.answers[i])
  }
}

fn Cohort.is_admitted_by(self, filter: Filter) -> Bool {
  filter.admits(@first) and filter.admits(@last)
}

// Returns the first question that those in the cohort may answer differently.
fn Cohort.open_question(self) -> Question? {
  claim if result is some(open) {
    @first.answer(open) < @last.answer(open)
  } else {
    @first == @last
  }

  Question.all.first_where(question => @first.answer(question) < @last.answer(question))
}

data Division { sieve: Sieve, kept: Cohort, passed: Cohort }

fn Cohort.divide(self, empire: Empire, question: Question) -> Division {
  require @first.answer(question) < @last.answer(question)

  (first, last) = (@first.answer(question), @last.answer(question))
  middle = (first + last) / 2
  sieve =
    empire.sieve(Choice { seat: @seat, settled: @first, question, first, middle, last }, @size)
  Division {
    sieve,
    kept: Cohort { ..self, size: sieve.kept, last: @last.with_answer(question, middle) },
    passed: Cohort {
      ..self,
      size: @size - sieve.kept,
      first: @first.with_answer(question, middle + 1),
    },
  }
}
