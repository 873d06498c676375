part of cohorts

pub proof fn Cohort.deals_within_its_answers(self, empire: Empire, position: Int) {
  decreases @doubt()
  claim every i in 0..question_count {
    @first.answers[i] <= @dealt(empire, position).answers[i] <= @last.answers[i]
  }

  if @open_question() is some(question) {
    Division { sieve, kept, passed } = @divide(empire, question)
    kept.deals_within_its_answers(empire, sieve.rank(position))
    passed.deals_within_its_answers(empire, position - sieve.rank(position))
  }
}

proof fn Cohort.is_counted_whole(self, empire: Empire, filter: Filter, from: Int, to: Int) {
  require from <= to
  decreases to - from
  claim if @is_ruled_out_by(filter) { @headcount(empire, filter, from, to) == 0 }
  claim if @is_admitted_by(filter) { @headcount(empire, filter, from, to) == to - from }

  if from < to {
    @is_counted_whole(empire, filter, from, to - 1)
    @deals_within_its_answers(empire, to - 1)
  }
}

proof fn Cohort.is_counted_in_parts(
  self,
  empire: Empire,
  filter: Filter,
  question: Question,
  from: Int,
  to: Int,
) {
  require 0 <= from <= to <= @size, @open_question() == question
  decreases to - from

  spec parts = @divide(empire, question)
  spec (kept_from, kept_to) = (parts.sieve.rank(from), parts.sieve.rank(to))
  claim @headcount(empire, filter, from, to)
    == parts.kept.headcount(empire, filter, kept_from, kept_to)
      + parts.passed.headcount(empire, filter, from - kept_from, to - kept_to)

  if from < to {
    @is_counted_in_parts(empire, filter, question, from, to - 1)
    parts.sieve.keeps_each_item_at_most_once(from, to - 1)
    parts.sieve.keeps_each_item_at_most_once(to - 1, to)
  }
}

proof fn Cohort.is_counted_whole_between(self, empire: Empire, filter: Filter, borders: [Int]) {
  require are_in_order(borders, 0, @size)
  claim every i in 0..borders.size - 1 {
    (if @is_ruled_out_by(filter) { @headcount(empire, filter, borders[i], borders[i + 1]) == 0 })
      and if @is_admitted_by(filter) {
        @headcount(empire, filter, borders[i], borders[i + 1]) == borders[i + 1] - borders[i]
      }
  } by {
    @is_counted_whole(empire, filter, borders[i], borders[i + 1])
  }
}

proof fn Cohort.is_counted_in_parts_between(
  self,
  empire: Empire,
  filter: Filter,
  question: Question,
  borders: [Int],
  kept: [Int],
  passed: [Int],
) {
  require are_in_order(borders, 0, @size), @open_question() == question
  require kept.size == borders.size, passed.size == borders.size

  spec parts = @divide(empire, question)

  require every i, border in borders {
    kept[i] == parts.sieve.rank(border) and passed[i] == border - kept[i]
  }

  claim are_in_order(kept, 0, parts.kept.size) and are_in_order(passed, 0, parts.passed.size)
  claim every i in 0..borders.size - 1 {
    @headcount(empire, filter, borders[i], borders[i + 1])
      == parts.kept.headcount(empire, filter, kept[i], kept[i + 1])
        + parts.passed.headcount(empire, filter, passed[i], passed[i + 1])
  } by {
    @is_counted_in_parts(empire, filter, question, borders[i], borders[i + 1])
  }

  prove every i in 0..borders.size {
    0 <= kept[i] <= parts.kept.size and 0 <= passed[i] <= parts.passed.size
  } by {
    parts.sieve.keeps_each_item_at_most_once(0, borders[i])
    parts.sieve.keeps_each_item_at_most_once(borders[i], @size)
  }

  prove every i in 0..borders.size, j in i..borders.size {
    kept[i] <= kept[j] and passed[i] <= passed[j]
  } by {
    parts.sieve.keeps_each_item_at_most_once(borders[i], borders[j])
  }
}

pub proof fn Cohort.is_dealt_whatever_the_spelling(self, a: Empire, b: Empire, position: Int) {
  require a.is_shaped_like(b)
  decreases @doubt()
  claim @dealt(a, position) == @dealt(b, position)

  if @open_question() is some(question) {
    (first, last) = (@first.answer(question), @last.answer(question))
    empire.sieves_ignore_spelling(
      a,
      b,
      Choice { seat: @seat, settled: @first, question, first, middle: (first + last) / 2, last },
      @size,
    )
    Division { sieve, kept, passed } = @divide(a, question)
    kept.is_dealt_whatever_the_spelling(a, b, sieve.rank(position))
    passed.is_dealt_whatever_the_spelling(a, b, position - sieve.rank(position))
  }
}

pub proof fn Cohort.deals_seats_alike(self, empire: Empire, seat: Int, position: Int) {
  decreases @doubt()

  spec other = Cohort { ..self, seat }
  claim @dealt(empire, position).answer(:people) == other.dealt(empire, position).answer(:people)
  claim @dealt(empire, position).answer(:layout) == other.dealt(empire, position).answer(:layout)

  if @open_question() is some(question) and question is :people | :layout {
    (first, last) = (@first.answer(question), @last.answer(question))
    empire.sieves_seats_alike(
      Choice { seat: @seat, settled: @first, question, first, middle: (first + last) / 2, last },
      seat,
      @size,
    )
    Division { sieve, kept, passed } = @divide(empire, question)
    kept.deals_seats_alike(empire, seat, sieve.rank(position))
    passed.deals_seats_alike(empire, seat, position - sieve.rank(position))
  } else {
    @deals_within_its_answers(empire, position)
    other.deals_within_its_answers(empire, position)
  }
}
