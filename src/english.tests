import ./samples { in_any_case }

test "capitals make no difference to which plural is chosen" (before: Text, capitals: u32) {
  for ending in irregular_endings.map(pair => pair.0) + ["spy", "jockey", "smith"] {
    for noun in [ending, "{ending} of letters", "{before}{ending}"] {
      expect plural(in_any_case(noun, capitals)).lower_ascii() == plural(noun.lower_ascii())
    }
  }
}
