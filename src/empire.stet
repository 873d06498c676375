// An empire is only its charter, its dice and its size. This module gives the odds of each answer
// to the census, and of where those who give it live.
import ./charter { Charter }
import ./dice { Dice }
import ./layouts { layouts, member_at, Member }
import ./sieve { Clumping, Count, Sieve }
import ./traits { Age, Answer, Hand, Presence, Question, Sex, Traits }

pub data Empire { charter: Charter, dice: Dice, households: Count }

pub fn Empire.new(take charter: Charter) -> Empire {
  dice = Dice.new(charter.seed)
  Empire { charter, dice, households: dice.about("size").between(1_600_000, 3_400_000) }
}

// The two may differ only in how their peoples and trades are spelled.
pub spec fn Empire.is_shaped_like(self, other: Empire) -> Bool {
  @dice == other.dice
    and @households == other.households
    and @charter.peoples.size == other.charter.peoples.size
    and @charter.trades.size == other.charter.trades.size
}

pub proof fn seed_and_sizes_give_the_shape(a: Charter, b: Charter) {
  require a.seed == b.seed, a.peoples.size == b.peoples.size, a.trades.size == b.trades.size
  claim Empire.new(a).is_shaped_like(Empire.new(b))
}

pub proof fn sieves_ignore_spelling(a: Empire, b: Empire, choice: Choice, size: Count) {
  require a.is_shaped_like(b)
  claim a.sieve(choice, size) == b.sieve(choice, size)
}

pub fn Empire.last_answer(self, question: Question) -> Answer {
  match question {
    :people => @charter.peoples.size - 1
    :trade => @charter.trades.size - 1
    :layout => layouts.size - 1
    :age => Age.all.size - 1
    :presence | :sex | :hand => 1
  }
}

// A choice between the answers `first..=middle` to a question and the later ones up to `last`, for
// the beds at one seat of their households. `settled` has their answers to the earlier questions.
pub data Choice {
  seat: Int,
  settled: Traits,
  question: Question,
  first: Answer,
  middle: Answer,
  last: Answer,
}

// Returns the sieve that keeps those of `size` beds that get the earlier answers.
pub fn Empire.sieve(self, choice: Choice, size: Count) -> Sieve {
  claim result.size == size

  var kept_weight = 0, total_weight = 0
  for answer in choice.first..choice.last + 1 {
    total_weight += @weight(choice, answer)
    if answer <= choice.middle { kept_weight = total_weight }
  }

  (terrain, luck) = @dice_for(choice)
  kept = if kept_weight == 0 {
    0
  } else {
    (size * kept_weight + luck.below(total_weight)) / total_weight
  }

  Sieve { size, kept, clumping: clumping(choice.question), terrain, luck: luck.at(0) }
}

// Every seat of a household gets the same sieves for its people and its layout.
pub proof fn Empire.sieves_seats_alike(self, choice: Choice, seat: Int, size: Count) {
  require choice.question is :people | :layout
  claim @sieve(choice, size) == @sieve(Choice { ..choice, seat }, size)
}

type Weight = Int where 0 <= it <= 1024

fn Empire.weight(self, choice: Choice, answer: Answer) -> Weight {
  member = choice.member()
  match choice.question {
    :people => max(@charter.peoples.size + 2 - answer, 0)
    :layout => if layouts.get(answer) is some(layout) { layout.weight } else { 0 }
    :presence => certain((answer == Int(Presence.occupied)) == (member is not none))
    :age => certain(member is none or member is some(known) and answer == Int(known.age))
    :trade => {
      rarer_trades = max(@charter.trades.size - answer, 0)
      rarer_trades * rarer_trades
    }
    :sex => {
      is_customary = answer == Int(@head_sex(choice.settled.answer(:people)))
      match member?.sex else :either {
        :as_custom => certain(is_customary)
        :against_custom => certain(not is_customary)
        :either => 1
      }
    }
    :hand => if answer == Int(Hand.left) { 1 } else { 9 }
  }
}

fn certain(is_possible: Bool) -> Weight {
  if is_possible { 1 } else { 0 }
}

fn Choice.member(self) -> Member? { member_at(@settled.answer(:layout), @seat) }

fn Empire.head_sex(self, people: Answer) -> Sex {
  if @dice.about("custom").at(people).below(2) == 0 { :female } else { :male }
}

table clumping(question: Question) -> Clumping {
  :people                      => 90
  :trade                       => 45
  :sex or :hand                => 20
  :layout or :presence or :age => 0
}

// Returns a sieve's terrain and luck. Two beds of a household get the same answer for as long as
// they get the same dice, so what's left out of the dice here is what a household shares.
fn Empire.dice_for(self, choice: Choice) -> (Dice, Dice) {
  in_empire = @dice.at(Int(choice.question)).at(choice.first).at(choice.last)
  in_people = in_empire.at(choice.settled.answer(:people))
  in_layout = in_people.at(choice.settled.answer(:layout))
  match choice.question {
    :people | :layout | :presence | :age => (in_people, in_layout)
    // All of a people's workshops share a terrain, which gives towns their specialties.
    :trade => (in_people, in_layout.at(choice.member()?.workshop else 0))
    :sex | :hand => {
      own = in_layout
        .at(choice.seat)
        .at(choice.settled.answer(:trade))
        .at(choice.settled.answer(:sex))
      (own.at(0), own.at(1))
    }
  }
}
