import ./samples { full_empire, left_handed_bell_founders }

test "a count says what it's a count of" {
  empire = full_empire()
  rare = left_handed_bell_founders(empire)
  everyone = Filter.everyone()
  expect counted(empire, everyone, 1200) == "1,200 residents"
  expect counted(empire, rare, 1) == "1 left-handed bell founder"
  expect counted(empire, rare.with_answer(:people, 1).with_answer(:age, 2), 0)
    == "0 left-handed middle-aged bell founders of the Orrow"
  expect counted(empire, everyone.with_answer(:sex, 0).with_answer(:age, 0), 2)
    == "2 female apprentices"
}
