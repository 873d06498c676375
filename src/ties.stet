// Ties between people in different towns. Everyone belongs to a pool of those who could be their
// siblings, and to one of those who could be their partners. The census lines a pool up in the
// order of its beds, the line is divided into circles, and a circle's members are tied.
part proofs/ties

import ./census { Bed, bed_count, Beds, door_to_door, occupant }
import ./circles { Circle, Line }
import ./dice { Dice }
import ./empire { Empire }
import ./traits { Answer, Filter, Question, Traits }

// Those who are tied are of one generation, and give the same answer to one more question.
pub table Tie | shared: Question {
  blood       | :people
  business    | :trade
}

pub data Pool { tie: Tie, shared: Answer, age: Answer }

pub fn Pool.of(tie: Tie, traits: Traits) -> Pool {
  Pool { tie, shared: traits.answer(tie.shared), age: traits.answer(:age) }
}

pub fn Pool.filter(self) -> Filter {
  Filter.everyone().with_answer(@tie.shared, @shared).with_answer(:age, @age)
}

// How many of the pool sleep before this bed.
pub spec fn Pool.before(self, empire: Empire, bed: Int) -> Int {
  door_to_door(empire, @filter(), 0, bed)
}

pub spec fn Pool.size(self, empire: Empire) -> Int { @before(empire, bed_count(empire)) }

pub spec fn Pool.living_in(self, empire: Empire, beds: Beds) -> Int {
  door_to_door(empire, @filter(), beds.from, beds.to)
}

pub fn Pool.dice(self, empire: Empire) -> Dice { empire.dice.about(@tie.name).at(@shared).at(@age) }

pub spec fn is_person(empire: Empire, bed: Int) -> Bool {
  0 <= bed < bed_count(empire) and Filter.everyone().admits(occupant(empire, bed))
}

// This treats `a` and `b` alike, which is why a tie is always named back.
pub spec fn are_tied(empire: Empire, tie: Tie, a: Int, b: Int) -> Bool {
  a != b
    and is_person(empire, a)
    and is_person(empire, b)
    and Pool.of(tie, occupant(empire, a)) == Pool.of(tie, occupant(empire, b))
    and circle_at(empire, Pool.of(tie, occupant(empire, a)), a)
      == circle_at(empire, Pool.of(tie, occupant(empire, b)), b)
}

pub spec fn circle_at(empire: Empire, pool: Pool, bed: Int) -> Circle? {
  size = door_to_door(empire, pool.filter(), 0, bed_count(empire))
  rank = door_to_door(empire, pool.filter(), 0, bed)
  if 0 <= rank < size <= bed_count(empire) {
    Line { dice: pool.dice(empire), size }.circle_of(rank)
  } else {
    none
  }
}

// This person's whole circle sleeps in these beds.
pub spec fn is_homebound(empire: Empire, pool: Pool, beds: Beds, bed: Int) -> Bool {
  (size, own) = (pool.size(empire), pool.before(empire, bed))
  0 <= own < size <= bed_count(empire)
    and Line { dice: pool.dice(empire), size }.encloses(
      pool.before(empire, beds.from),
      pool.before(empire, beds.to),
      own,
    )
}

// Where someone stands in the line of their pool.
pub data Standing { pool: Pool, line: Line, rank: Size }

pub fn Standing.of(empire: Empire, tie: Tie, bed: Bed) -> Standing {
  pool = Pool.of(tie, census.traits_of(empire, bed))
  size = census.rank(empire, pool.filter(), bed_count(empire))
  line = Line { dice: pool.dice(empire), size }
  Standing { pool, line, rank: census.rank(empire, pool.filter(), bed) }
}

// Returns everyone else in this person's circle.
pub fn tied_to(empire: Empire, tie: Tie, bed: Bed) -> List<Bed> {
  proved require is_person(empire, bed)
  claim every other: Bed { result.has(other) == are_tied(empire, tie, bed, other) }

  Standing { pool, line, rank } = Standing.of(empire, tie, bed)
  filter = pool.filter()
  proof ranks_are_distinct(empire, filter)
  proof pool_is_its_filter(pool)
  ranks = line.circle_with(rank)
  var tied = List<Bed>()
  for i, other_rank in ranks {
    invariant every other: Bed {
      tied.has(other)
        == (other != bed
          and other < bed_count(empire)
          and filter.admits(occupant(empire, other))
          and ranks[..i].has(door_to_door(empire, filter, 0, other)))
    }

    if other_rank != rank { tied.push(census.find(empire, filter, other_rank)) }
  }

  tied
}

// A person's place in a circle. All of its members get the same `dice` and `size`.
pub data Membership { dice: Dice, position: Size, size: Size } where position < size

// This is much quicker than `tied_to`, since it doesn't find out where the others live.
pub fn membership(empire: Empire, tie: Tie, bed: Bed) -> Membership {
  Standing { line, rank, .. } = Standing.of(empire, tie, bed)
  ranks = line.circle_with(rank)
  position = ranks.find(rank) else panic("everyone is in their own circle")
  Membership { dice: line.dice_of(line.circle_of(rank)), position, size: ranks.size }
}
