// A little grammar, for sentences that hold names which the user chose.
import unicode

pub fn capitalized(text: Str) -> Text {
  (first, size) = text.decode_char(0) else return ""
  "{unicode.upper_char(first)}{text[size..]}"
}

pub fn title_case(text: Str) -> Text { text.words().map(word => capitalized(word)).join(" ") }

const irregular_endings: List<(Text, Text)> = [
  ("shaman", "shamans"),
  ("man", "men"),
  ("wife", "wives"),
  ("thief", "thieves"),
  ("ss", "sses"),
  ("sh", "shes"),
  ("ch", "ches"),
  ("x", "xes"),
  ("s", "s"),  // It was probably entered as a plural.
]

pub fn plural(noun: Str) -> Text { plural_by(noun, noun.lower_ascii()) }

// This takes "Thief" for a regular noun, so it's never shown. See `place_names.Proposal`.
pub fn case_sensitive_plural(noun: Str) -> Text { plural_by(noun, noun) }

// The rule is chosen by `spelling`, which differs from `noun` at most in its capitals.
fn plural_by(noun: Str, spelling: Str) -> Text {
  if spelling.cut_text(" of ") is (head, some(_)) {
    return plural_by(noun[..head.size], head) + noun[head.size..]
  }

  for (one, many) in irregular_endings {
    if spelling.ends_with(one) { return with_ending(noun, one, many) }
  }

  if spelling.strip_suffix("y") is some(stem)
      and stem.bytes.last() is some(last)
      and not is_vowel(last) {
    return with_ending(noun, "y", "ies")
  }

  "{noun}s"
}

// Changes the noun's ending from `one` to `many`. The letters that both begin with stay as they
// were typed, and new letters are capitals only if they replace capitals.
fn with_ending(noun: Str, one: Str, many: Str) -> Text {
  var shared = 0
  while shared < one.size and one[shared] == many[shared] { shared += 1 }
  stem = noun[..noun.size - one.size + shared]
  replaces_capitals = noun[stem.size..] != one[shared..]
  if replaces_capitals { stem + many[shared..].upper_ascii() } else { stem + many[shared..] }
}

// Puts "the" before a name, unless that's its first word.
pub fn with_the(name: Str) -> Text {
  has_its_own = name.lower_ascii().strip_prefix("the") is some(rest)
    and (rest.is_empty() or (rest.decode_char(0) is some((next, _)) and next.is_space()))
  if has_its_own { name } else { "the {name}" }
}

pub fn with_article(phrase: Str) -> Text {
  if phrase.get(0) is some(first) and is_vowel(first) { "an {phrase}" } else { "a {phrase}" }
}

pub fn is_vowel(letter: u8) -> Bool { "aeiou".has(letter.lower_ascii()) }

// Joins items as in "a, b and c".
pub fn listed(items: [Text]) -> Text {
  if items.size < 2 { return items.join("") }
  "{items[..items.size - 1].join(", ")} and {items[items.size - 1]}"
}

test plural {
  "bell founder"   => "bell founders"
  "midwife"        => "midwives"
  "ferryman"       => "ferrymen"
  "witch"          => "witches"
  "spy"            => "spies"
  "jockey"         => "jockeys"
  "keeper of keys" => "keepers of keys"
  "weavers"        => "weavers"
  "Master Thief"   => "Master Thieves"
  "Man Of Letters" => "Men Of Letters"
  "Witch"          => "Witches"
  "THIEF"          => "THIEVES"
  "NPC"            => "NPCs"
}

expect title_case("élan  vital") == "Élan Vital"
expect with_article("owl") == "an owl" and with_article("smith") == "a smith"
expect listed(["a"]) == "a" and listed(["a", "b", "c"]) == "a, b and c"
