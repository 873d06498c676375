// A little grammar, for sentences that hold names which the user chose.
import unicode

pub fn capitalized(text: Str) -> Text {
  (first, size) = text.decode_char(0) else return ""
  "{unicode.upper_char(first)}{text[size..]}"
}

pub fn title_case(text: Str) -> Text { text.words().map(word => capitalized(word)).join(" ") }

const irregular_endings: List<(Text, Text)> = [
  ("shaman", "shamans"),
  ("man", "men"),
  ("wife", "wives"),
  ("thief", "thieves"),
  ("ss", "sses"),
  ("sh", "shes"),
  ("ch", "ches"),
  ("x", "xes"),
  ("s", "s"),  // It was probably entered as a plural.
]

pub fn plural(noun: Str) -> Text {
  if noun.cut_text(" of ") is (head, some(rest)) { return "{plural(head)} of {rest}" }
  for (one, many) in irregular_endings {
    if noun.strip_suffix(one) is some(stem) { return "{stem}{many}" }
  }

  if noun.strip_suffix("y") is some(stem)
      and stem.bytes.last() is some(last)
      and not is_vowel(last) {
    return "{stem}ies"
  }

  "{noun}s"
}

pub fn with_article(phrase: Str) -> Text {
  if phrase.get(0) is some(first) and is_vowel(first) { "an {phrase}" } else { "a {phrase}" }
}

pub fn is_vowel(letter: u8) -> Bool { "aeiou".has(letter.lower_ascii()) }

// Joins items as in "a, b and c".
pub fn listed(items: [Text]) -> Text {
  if items.size < 2 { return items.join("") }
  "{items[..items.size - 1].join(", ")} and {items[items.size - 1]}"
}

test plural {
  "bell founder"   => "bell founders"
  "midwife"        => "midwives"
  "ferryman"       => "ferrymen"
  "witch"          => "witches"
  "spy"            => "spies"
  "jockey"         => "jockeys"
  "keeper of keys" => "keepers of keys"
  "weavers"        => "weavers"
}

expect title_case("élan  vital") == "Élan Vital"
expect with_article("owl") == "an owl" and with_article("smith") == "a smith"
expect listed(["a"]) == "a" and listed(["a", "b", "c"]) == "a, b and c"
