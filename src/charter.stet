// What a world builder chooses. Everything in an empire follows from its charter.
import unicode

pub const max_peoples = 10
pub const max_trades = 30

pub type Peoples = List<Text> where 1 <= it.size <= max_peoples
pub type Trades = List<Text> where 1 <= it.size <= max_trades

// Both lists run from the commonest to the rarest.
pub data Charter { seed: Text, peoples: Peoples, trades: Trades }

// A charter as it's typed, with commas between names. The defaults make a sample empire.
pub data Draft {
  seed: Text = "nowhere",
  peoples: Text = "Vessari, Orrow, Khazut, Marsh Folk, Ilune",
  trades: Text = "farmer, weaver, fisher, carter, miner, brewer, smith, midwife, scribe, "
    + "beekeeper, mapmaker, bell founder",
}

pub fn Draft.of(charter: Charter) -> Draft {
  Draft {
    seed: charter.seed,
    peoples: charter.peoples.join(", "),
    trades: charter.trades.join(", "),
  }
}

pub type Problem =
  | no_seed
  | peoples_out_of_range
  | trades_out_of_range
  | repeated(Text)
  | unprintable

pub fn Problem.message(self) -> Text {
  match self {
    :no_seed => "Enter a seed. Any word or number will do."
    :peoples_out_of_range => "Name from 1 to {max_peoples} peoples, with commas between them."
    :trades_out_of_range => "Name from 1 to {max_trades} trades, with commas between them."
    :repeated(name) => "\"{name}\" is listed twice."
    :unprintable => "Leave out control characters."
  }
}

pub fn Draft.parse(self) -> Charter {
  seed = tidy(@seed)
  if seed.is_blank() { fail Problem.no_seed }
  peoples = Peoples.of(parse_names(@peoples)) else fail Problem.peoples_out_of_range
  trades = Trades.of(parse_names(@trades)) else fail Problem.trades_out_of_range
  Charter { seed, peoples, trades }
}

fn parse_names(typed: Str) -> List<Text> {
  var names = List<Text>(), keys = Set<Text>()
  for part in typed.split(',') {
    name = tidy(part)
    if name.is_blank() { continue }
    if not keys.add(unicode.name_key(name)) { fail Problem.repeated(name) }
    names.push(name)
  }

  names
}

// Drops stray spaces, which can't be seen and so mustn't make a different empire.
pub fn tidy(typed: Str) -> Text {
  tidied = unicode.trim(typed).words().list().join(" ")
  if tidied.chars.any(char => char.is_unsafe_to_print()) { fail Problem.unprintable }
  tidied
}
