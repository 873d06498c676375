import ./samples { full_empire, someone }

test "an address names each level" {
  empire = full_empire()
  expect Address.of(empire, 7).in_full(empire) == "No. 2 Willow Gate, Rawehako, Pemamiri"
  expect Address.of(empire, 7).number() == "1.1.1.2.2"
}

test "a census number leads back to its person" (draw: u32) {
  empire = full_empire()
  address = Address.of(empire, someone(empire, draw))
  expect Address.from_number(empire, address.number()) == address
  expect address.person_bed() == someone(empire, draw)
}

test "a shorter number leads to a place" {
  expect Address.from_number(full_empire(), " 11.2 ")?.number() == "11.2"
}

test "a number that leads to nobody is refused" {
  number = each("", "0", "12", "-1", "1..1", "one", "1.1.1.1.4", "1.1.1.1.1.1", "9".repeat(30)[..])
  expect Address.from_number(full_empire(), number) is none
}
