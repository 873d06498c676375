// Answers and filters in words.
import ./empire { Empire }
import ./english { plural, with_the }
import ./traits { Age, Answer, Filter, Hand, Presence, Question, Sex }

pub fn answer_text(empire: Empire, question: Question, answer: Answer) -> Text {
  match question {
    :people => empire.charter.peoples[answer]
    :trade => empire.charter.trades[answer]
    :age => Age.all[answer].name.replace("_", "-")
    :sex => Sex.all[answer].name
    :hand => "{Hand.all[answer].name}-handed"
    :presence => Presence.all[answer].name
    :layout => "layout {answer}"
  }
}

pub fn wanted_text(empire: Empire, filter: Filter, question: Question) -> Text? {
  answer_text(empire, question, try filter.answer(question))
}

// Such as "3 left-handed bell founders of the Orrow".
pub fn counted(empire: Empire, filter: Filter, count: Int) -> Text {
  words = [Question.hand, :sex, :age, :trade].filter_map(
    question => wanted_text(empire, filter, question)
  )
  has_noun = filter.answer(:trade) is not none or filter.answer(:age) == Int(Age.apprentice)
  kind = (if has_noun { words } else { words + ["resident"] }).join(" ")
  of_people = if wanted_text(empire, filter, :people) is some(name) {
    " of {with_the(name)}"
  } else {
    ""
  }

  "{count.with_noun(kind, plural(kind))}{of_people}"
}
