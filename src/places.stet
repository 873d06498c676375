// The empire's provinces, towns, streets and households. A place is a run of beds, which is cut
// into its parts when someone asks for them.
import ./census { Bed, bed_count, Beds }
import ./dice { Dice }
import ./empire { Empire }
import ./layouts { beds_per_household }

// The smallest place is one bed, which holds a person unless it's empty.
pub type Level = empire | province | town | street | household | person

// `number` counts from 1 within the place above.
pub type Place { pub readonly level: Level, pub readonly number: Int, pub readonly beds: Beds }
  // No border runs through a household.
  claim @level == :person
    or (@beds.from % beds_per_household == 0 and @beds.to % beds_per_household == 0)

pub Place is Equal

pub fn Place.whole(empire: Empire) -> Place {
  Place { level: :empire, number: 1, beds: Beds { from: 0, to: bed_count(empire) } }
}

pub fn Place.dice(self, empire: Empire) -> Dice { empire.dice.about(@level.name).at(@beds.from) }

pub fn Place.households(self) -> Int { (@beds.to - @beds.from) / beds_per_household }

pub fn Place.holds(self, bed: Bed) -> Bool { @beds.from <= bed < @beds.to }

// The parts follow one another with no gap or overlap, from one end of the beds to the other.
pub spec fn is_cut_into(beds: Beds, parts: [Place]) -> Bool {
  parts.size > 0
    and parts[0].beds.from == beds.from
    and parts[parts.size - 1].beds.to == beds.to
    and every i in 1..parts.size { parts[i - 1].beds.to == parts[i].beds.from }
    and every part in parts { beds.from <= part.beds.from and part.beds.to <= beds.to }
}

pub fn Place.parts(self, empire: Empire) -> List<Place> {
  require @level != :person
  claim is_cut_into(@beds, result)
  claim every i, part in result { part.number == i + 1 and Int(part.level) == Int(@level) + 1 }
  claim every i in 0..result.size, j in i + 1..result.size {
    result[i].beds.to <= result[j].beds.from
  }

  level = Level.all[Int(@level) + 1]
  unit = if level == :person { 1 } else { beds_per_household }
  borders = borders_of((@beds.to - @beds.from) / unit, @part_weights(empire))
  List.filled_by(borders.size - 1, i => {
    beds = Beds { from: @beds.from + borders[i] * unit, to: @beds.from + borders[i + 1] * unit }
    Place { level, number: i + 1, beds }
  })
}

type Weight = Int where 1 <= it <= 1 << 20
type Weights = List<Weight> where it.size > 0

// Returns how large each part is, beside the others.
fn Place.part_weights(self, empire: Empire) -> Weights {
  dice = @dice(empire).about("parts")
  households = @households()
  match @level {
    :empire => List.filled_by(dice.between(11, 17), i => dice.at(i).between(20, 55))
    // A capital, a few large towns and a long tail of villages.
    :province => List.filled_by(households / 2000 + 2, i => {
      dice.at(i).between(90, 110) * 1000 / (i + 4) + 1
    })
    // Larger towns have longer streets.
    :town => List.filled_by(households / (20 + households.isqrt() / 2) + 1, i => {
      dice.at(i).between(5, 20)
    })
    :street => List.filled(max(households, 1), 1)
    :household | :person => List.filled(beds_per_household, 1)
  }
}

// Cuts `0..size` in proportion to the weights, and returns both ends and each cut between them.
fn borders_of(size: Size, weights: Weights) -> List<Int> {
  claim result.size == weights.size + 1 and result[0] == 0 and result[weights.size] == size
  claim every i in 1..result.size { result[i - 1] <= result[i] <= size }

  total = weights.sum()
  var borders: List<Int> = [0], passed = 0
  for i, weight in weights {
    invariant passed == weights[..i].sum() and 0 <= passed <= total
    invariant borders.size == i + 1 and borders[0] == 0 and borders[i] == size * passed / total

    passed += weight
    borders.push(size * passed / total)
  }

  borders
}

// The places that hold one another, from the empire down to some place in it.
pub type Trail = List<Place> where it.size > 0

// Returns the trail from the empire down to one bed.
pub fn trail_to(empire: Empire, bed: Bed) -> Trail {
  require bed < bed_count(empire)

  var place = Place.whole(empire)
  var trail: Trail = [place]
  while place.level != :person {
    place = place.parts(empire).first_where(part => part.holds(bed))
      else panic("a place's parts cover it")
    trail.push(place)
  }

  trail
}
