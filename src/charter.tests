import /test/lists { numbered }

test "stray spaces and commas are dropped" {
  draft = Draft { seed: " old  moon ", peoples: "Elves,, Marsh  Folk ,", trades: "\tsmith" }
  expect draft.parse()
    == Charter { seed: "old moon", peoples: ["Elves", "Marsh Folk"], trades: ["smith"] }
}

test "a charter needs a seed, a people and a trade" {
  expect Draft { seed: "  " }.parse() fails :no_seed
  expect Draft { peoples: " , " }.parse() fails :peoples_out_of_range
  expect Draft { trades: "" }.parse() fails :trades_out_of_range
}

test "there are at most 10 peoples and 30 trades" {
  expect Draft { peoples: numbered("name", 10), trades: numbered("name", 30) }.parse().trades.size
    == 30
  expect Draft { peoples: numbered("name", 11) }.parse() fails :peoples_out_of_range
  expect Draft { trades: numbered("name", 31) }.parse() fails :trades_out_of_range
}

test "a name can't be repeated, even in another case" {
  expect Draft { peoples: "Élan, Orrow, éLAN" }.parse() fails :repeated("éLAN")
}

test "nothing that's typed can send commands to the terminal" {
  expect Draft { seed: "a\x1b[2J" }.parse() fails :unprintable
  expect Draft { trades: "smith\x07" }.parse() fails :unprintable
}
