import ./samples { full_empire }

test "an address names each level" {
  empire = full_empire()
  expect Address.of(empire, 7).in_full(empire) == "No. 2 Willow Gate, Rawehako, Pemamiri"
  expect Address.of(empire, 7).number() == "1.1.1.2.2"
}
