import ./census
import ./samples { AnyCharter, full_empire, numbered_empire, someone }

fn sketch_text(empire: Empire, bed: census.Bed) -> Text {
  sketch = Sketch.of(empire, Dossier.of(empire, bed))
  "{sketch.title}\n{sketch.paragraphs(:game_master).join("\n")}"
}

fn last_sentence(text: Str) -> Text { text.split_text(". ").last() else "" }

test "partners name each other, and tell the same story" (seed: u8, draw: u32) {
  set_time_limit(120s)
  empire = full_empire("{seed}")
  dossier = Dossier.of(empire, someone(empire, draw))
  own = sketch_text(empire, dossier.person.bed)
  partner = dossier.links_of(:partner)[0].person
  theirs = sketch_text(empire, partner.bed)
  expect own.contains(partner.name()) and theirs.contains(dossier.person.name())
  expect last_sentence(own) == last_sentence(theirs)
  expect not own.contains("[")
}

test "an agent and their clients name each other, apart from their own circles" {
  empire = numbered_empire("3664903", 1, 30)
  client = Dossier.of(empire, 788_455)
  agent = client.links_of(:partner)[1].person
  expect sketch_text(empire, client.person.bed).ends_with(
    "Pelwen is in business with Paira Braiddick in Denennick. Together they are doing well, and "
      + "find it suspicious. Pelwen also deals with Llythan Gathellan in Pyraig."
  )
  expect last_sentence(sketch_text(empire, agent.bed))
    == "Llythan also deals with {client.person.name()} in Denennick "
      + "and Paira Braiddick in Denennick."
}

// Someone who printed this sketch must find the same person there with any later version.
test "the first person of the sample empire" {
  expect sketch_text(full_empire(), 0).lines()[..3] == [
    "Kolua Maikehu (1.1.1.1.1)",
    "A left-handed weaver of the Khazut, aged 39, who lives at No. 1 Willow Gate, Rawehako, "
      + "Pemamiri, with her husband Momeo and a child.",
    "Kolua has a dimple that gets her out of things, and asks after your mother by name. She wants "
      + "proof that the weights in the market are false. Secretly, she is terrified of geese.",
  ]
}

test "players get every word of a sketch but its secret" (charter: AnyCharter, draw: u32) {
  set_time_limit(120s)
  empire = charter.empire()
  dossier = Dossier.of(empire, someone(empire, draw))
  sketch = Sketch.of(empire, dossier)
  (whole, shown) = (sketch.paragraphs(:game_master), sketch.paragraphs(:players))
  (before, some(_)) = whole[1].cut_text(" Secretly, ") else panic("everyone has a secret")
  expect shown == [whole[0], before, whole[2]]
  for phrase in lore.secrets {
    expect not shown.any(text => text.contains(in_pronouns(dossier.person, phrase)))
  }
}
