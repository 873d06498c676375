import ./charter { Charter }
import ./places { trail_to }
import ./samples { full_empire }

test "the parts of a place have different names, whether they're named together or alone" {
  empire = full_empire(each("nowhere", "moon"))
  for parent in trail_to(empire, 0)[..4] {
    parts = parent.parts(empire)
    names = part_names(empire, parts)
    expect Set.of(names).size == parts.size
    for i in [0, parts.size / 2, parts.size - 1] {
      expect part_name(empire, parent, parts[i]) == names[i]
    }
  }
}

fn streets_of_the_capital(trades: [Text]) -> List<Text> {
  empire = Empire.new(Charter { seed: "nowhere", peoples: ["Folk"], trades: copy trades })
  part_names(empire, trail_to(empire, 0)[2].parts(empire))
}

// A trade that's entered as a plural is left as it is, so entering the misspelling gives the
// streets that the first version had. No two of those shared a name, so one could push another
// aside.
test "a street that had a misspelled plural has the right one, and no other street changes" {
  (trade, wrong, right) = each(
    ("Thief", "Thiefs", "Thieves"),
    ("Wife", "Wifes", "Wives"),
    ("Man of letters", "Mans Of Letters", "Men Of Letters"),
  )
  other = each("farmer", right, wrong)
  first_names = streets_of_the_capital([wrong, other])
  names = streets_of_the_capital([trade, other])
  expect names.any(name => name.starts_with(right))
  expect names.map(name => name.replace(right, wrong))
    == first_names.map(name => name.replace(right, wrong))
  if other != wrong { expect not names.any(name => name.starts_with(wrong)) }
}
