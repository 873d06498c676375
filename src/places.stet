// The empire's provinces, towns, streets and households. A place is a run of beds, which is cut
// into its parts when someone asks for them.
import ./census { Bed, bed_count, Beds }
import ./dice { Dice }
import ./empire { Empire }
import ./layouts { beds_per_household }

// The smallest place is one bed, which holds a person unless it's empty.
pub type Level = empire | province | town | street | household | person

// `number` counts from 1 within the place above.
pub type Place { pub readonly level: Level, pub readonly number: Int, pub readonly beds: Beds }
  // No border runs through a household.
  claim @level == :person
    or (@beds.from % beds_per_household == 0 and @beds.to % beds_per_household == 0)
  // No place stands for two households, or two people.
  claim if @level == :household { @beds.to - @beds.from <= beds_per_household }
  claim if @level == :person { @beds.to - @beds.from <= 1 }

pub Place is Equal

pub fn Place.whole(empire: Empire) -> Place {
  Place { level: :empire, number: 1, beds: Beds { from: 0, to: bed_count(empire) } }
}

pub fn Place.dice(self, empire: Empire) -> Dice { empire.dice.about(@level.name).at(@beds.from) }

pub fn Place.households(self) -> Int { (@beds.to - @beds.from) / beds_per_household }

pub fn Place.holds(self, bed: Bed) -> Bool { @beds.from <= bed < @beds.to }

// The parts follow one another with no gap or overlap, from one end of the beds to the other.
pub spec fn is_cut_into(beds: Beds, parts: [Place]) -> Bool {
  parts.size > 0
    and parts[0].beds.from == beds.from
    and parts[parts.size - 1].beds.to == beds.to
    and every i in 1..parts.size { parts[i - 1].beds.to == parts[i].beds.from }
    and every part in parts { beds.from <= part.beds.from and part.beds.to <= beds.to }
}

pub fn Place.parts(self, empire: Empire) -> List<Place> {
  require @level != :person
  claim is_cut_into(@beds, result)
  claim every i, part in result { part.number == i + 1 and Int(part.level) == Int(@level) + 1 }
  claim every i in 0..result.size, j in i + 1..result.size {
    result[i].beds.to <= result[j].beds.from
  }

  level = Level.all[Int(@level) + 1]
  unit = if level == :person { 1 } else { beds_per_household }
  borders = borders_of((@beds.to - @beds.from) / unit, @part_weights(empire))
  List.filled_by(borders.size - 1, i => {
    beds = Beds { from: @beds.from + borders[i] * unit, to: @beds.from + borders[i + 1] * unit }
    Place { level, number: i + 1, beds }
  })
}

// How the peoples and trades are spelled moves no border.
pub proof fn spelling_moves_no_border(a: Empire, b: Empire, place: Place) {
  require a.is_shaped_like(b), place.level != :person
  claim Place.whole(a) == Place.whole(b) and place.parts(a) == place.parts(b)
}

type Weight = Int where 1 <= it <= 1 << 20
type Weights = List<Weight> where it.size > 0

// Returns how large each part is, beside the others.
fn Place.part_weights(self, empire: Empire) -> Weights {
  dice = @dice(empire).about("parts")
  households = @households()
  match @level {
    :empire => List.filled_by(dice.between(11, 17), i => dice.at(i).between(20, 55))
    // A capital, a few large towns and a long tail of villages.
    :province => List.filled_by(households / 2000 + 2, i => {
      dice.at(i).between(90, 110) * 1000 / (i + 4) + 1
    })
    // Larger towns have longer streets.
    :town => List.filled_by(households / (20 + households.isqrt() / 2) + 1, i => {
      dice.at(i).between(5, 20)
    })
    :street => List.filled(max(households, 1), 1)
    :household | :person => List.filled(beds_per_household, 1)
  }
}

// Cuts `0..size` in proportion to the weights, and returns both ends and each cut between them.
fn borders_of(size: Size, weights: Weights) -> List<Int> {
  claim result.size == weights.size + 1 and result[0] == 0 and result[weights.size] == size
  claim every i in 1..result.size { result[i - 1] <= result[i] <= size }
  claim if size == weights.size and every weight in weights { weight == 1 } {
    every i, border in result { border == i }
  }

  total = weights.sum()
  var borders: List<Int> = [0], passed = 0
  for i, weight in weights {
    invariant passed == weights[..i].sum() and 0 <= passed <= total
    invariant borders.size == i + 1 and borders[0] == 0 and borders[i] == size * passed / total
    invariant if size == weights.size and every each_weight in weights { each_weight == 1 } {
      total == size and passed == i and every j, border in borders { border == j }
    }

    passed += weight
    borders.push(size * passed / total)
  }

  borders
}

// The places that hold one another, from the empire down to some place in it.
pub type Trail = List<Place> where it.size > 0

// The trail starts at the whole empire, and each later place is a part of the one before it.
pub spec fn leads_down(empire: Empire, trail: [Place]) -> Bool {
  trail.size > 0
    and trail[0] == Place.whole(empire)
    and every i in 1..trail.size { trail[i].is_part_of(trail[i - 1], empire) }
}

pub spec fn Place.is_part_of(self, whole: Place, empire: Empire) -> Bool {
  whole.level != :person and whole.parts(empire) returns _ and whole.parts(empire).has(self)
}

// There's only one way down to a bed, so trails that reach it at the same depth are the same.
pub proof fn one_way_down(empire: Empire, a: [Place], b: [Place], bed: Bed) {
  require leads_down(empire, a), leads_down(empire, b), a.size == b.size
  require a[a.size - 1].holds(bed), b[b.size - 1].holds(bed)
  decreases a.size
  claim a == b

  if a.size > 1 { one_way_down(empire, a[..a.size - 1], b[..b.size - 1], bed) }
}

pub proof fn descends_a_level_at_a_time(empire: Empire, trail: [Place]) {
  require leads_down(empire, trail)
  decreases trail.size
  claim every i, place in trail { Int(place.level) == i and place.beds.to <= bed_count(empire) }

  if trail.size > 1 { descends_a_level_at_a_time(empire, trail[..trail.size - 1]) }
}

pub spec fn Place.is_town_of(self, empire: Empire) -> Bool {
  opaque

  claim if result { @level == :town and @beds.to <= bed_count(empire) }

  any province: Place {
    province.is_part_of(Place.whole(empire), empire) and @is_part_of(province, empire)
  }
}

pub proof fn towns_never_overlap(empire: Empire) {
  claim every a: Place, b: Place, bed: Bed {
    if a.is_town_of(empire) and b.is_town_of(empire) and a.holds(bed) and b.holds(bed) { a == b }
  }
}

pub fn town_of(empire: Empire, bed: Bed) -> Place {
  require bed < bed_count(empire)
  claim result.is_town_of(empire) and result.holds(bed)

  Place.whole(empire).part_holding(empire, bed).part_holding(empire, bed)
}

fn Place.part_holding(self, empire: Empire, bed: Bed) -> Place {
  claim result.is_part_of(self, empire) and result.holds(bed)

  @parts(empire).first_where(part => part.holds(bed)) else panic("a place's parts cover it")
}

// Returns the trail from the empire down to one bed.
pub fn trail_to(empire: Empire, bed: Bed) -> Trail {
  require bed < bed_count(empire)
  claim leads_down(empire, result) and result.size == Level.all.size
  claim every place in result { place.holds(bed) }
  claim result[result.size - 1].level == :person and result[result.size - 1].beds.from == bed

  var place = Place.whole(empire)
  var trail: Trail = [place]
  while place.level != :person {
    invariant leads_down(empire, trail) and trail[trail.size - 1] == place
    invariant trail.size == Int(place.level) + 1

    place = place.part_holding(empire, bed)
    trail.push(place)
  }

  trail
}
