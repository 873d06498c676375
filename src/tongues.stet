// Each people names its towns and children in a tongue of its own.
import ./charter
import ./dice { Dice }
import ./empire { Empire }
import ./english { capitalized, is_vowel }
import ./traits { Answer, Sex }

// A name is an opening, a vowel, a middle and an ending. Openings have no vowels in them, so
// names with different openings always differ.
pub type Tongue {
  openings: List<Text>,
  vowels: List<Text>,
  middles: List<Text>,
  female_endings: List<Text>,
  male_endings: List<Text>,
  family_endings: List<Text>,
  place_endings: List<Text>,
}

// `sounds` has the three parts of a stem, and `endings` the four kinds of ending, between bars.
fn tongue(sounds: Str, endings: Str) -> Tongue {
  lists = "{sounds}|{endings}".split('|').map(list => list.words().map(word => "{word}"))
  Tongue {
    openings: lists[0],
    vowels: lists[1],
    middles: lists[2],
    female_endings: lists[3],
    male_endings: lists[4],
    family_endings: lists[5],
    place_endings: lists[6],
  }
}

const tongues: List<Tongue> = [
  tongue(
    "v l m s t c d fl b r | a e i o | l r ss v n nd rr sc",
    "a ia ina etta | o io an ino | ari one elli esco ani | ento ona ara ia ezza",
  ),
  tongue(
    "h br th sk g r v st sv k | a o e y ei | ld rn lm nd v ll rv",
    "a hild is run | ar ulf ir mund | sen ung gar stad | vik heim by ness dal",
  ),
  tongue(
    "kh z d gr b dr t m zh n | a u o | z rk sh mb rz kh l",
    "a ka ith esha | uk an ok ur | grim ash uzh dar | um dur agh ot und",
  ),
  tongue(
    "b w h p m t cr f d tw | a e o i | dd mb ll rr nn dl v",
    "ie a et y | in am ock ard | wick ow ley by well | mere fen ford ham wold",
  ),
  tongue(
    "l s th n f c m r g v | ae i e ia a | l th r n v nd",
    "iel wen a ys | ion or as ir | anor ith ael une | oth ien alas ond ille",
  ),
  tongue(
    "k m n t h w p l r v | a o u e ai | k n l h w m",
    "ani ea ili ua | oa u ano eo | aki oro anga ehu | atu ako iri apa onui",
  ),
  tongue(
    "z j s r f q h n m y | a i u aa | h r m d z f sh",
    "ira a een ah | im ir an ud | ani avi ari oun | abad an iya esh kand",
  ),
  tongue(
    "v dr m st z br r l k sl | a o e i | d l r v zh sk n",
    "ana ka ena ya | ek omir an ko | ovic enko ar insk | ograd ovo ice ava in",
  ),
  tongue(
    "x t ch m n y z c tl p | a o i e ua | tl x ch m l n y",
    "itl a el in | oc atl an il | otl tec ahu oma | alco epec pan itlan mal",
  ),
  tongue(
    "gw c br d m rh t ll p g | a e y o ai | dd n r l v th",
    "wen ys a eth | oc an yn og | lyn ick ellan ard | ach mor aig wy ennick",
  ),
]

// No two peoples of an empire share a tongue.
pub fn Tongue.of(empire: Empire, people: Answer) -> read Tongue {
  tongues[(empire.dice.about("tongues").below(tongues.size) + people) % tongues.size]
}

// A family's children each get a different opening, so no two of them share a name.
pub fn Tongue.given_name(self, family: Dice, birth_order: Size, sex: Sex) -> Text {
  opening = @openings[(family.about("names").below(@openings.size) + birth_order) % @openings.size]
  dice = family.about("names").at(birth_order)
  ending = dice.pick(if sex == :female { @female_endings } else { @male_endings })
  capitalized("{opening}{@syllable_before(ending, dice)}")
}

pub fn Tongue.family_name(self, family: Dice) -> Text {
  @name(family.about("surname"), @family_endings)
}

pub fn Tongue.place_name(self, dice: Dice) -> Text { @name(dice, @place_endings) }

fn Tongue.name(self, dice: Dice, endings: [Text]) -> Text {
  last_syllables = @syllable_before(dice.at(0).pick(endings), dice.at(1))
  extra = if dice.at(2).below(4) == 0 { @short_syllable(dice.at(3)) } else { "" }
  capitalized("{dice.at(4).pick(@openings)}{extra}{last_syllables}")
}

// Returns a syllable with the ending after it, and keeps consonants from piling up between them.
fn Tongue.syllable_before(self, ending: Str, dice: Dice) -> Text {
  if not is_vowel(ending[0]) { return @short_syllable(dice) + ending }
  "{dice.at(0).pick(@vowels)}{dice.at(1).pick(@middles)}{ending}"
}

fn Tongue.short_syllable(self, dice: Dice) -> Text {
  "{dice.at(0).pick(@vowels)}{dice.at(1).pick(@middles).first_bytes(1)}"
}

test "there's a tongue for every people" { expect tongues.size >= charter.max_peoples }

test "eight siblings have eight names" (family: u16) {
  for each_tongue in tongues {
    names = List.filled_by(8, i => each_tongue.given_name(Dice.new("{family}"), i, :female))
    expect Set.of(names).size == 8
  }
}
