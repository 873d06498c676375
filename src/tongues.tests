import fnv

// People whom users have already met keep their names, so this number must never change.
test "every tongue gives the names that it did in the first version" {
  var names = List<Text>()
  for each_tongue in tongues {
    for i in 0..200 {
      dice = Dice.new("names").at(i)
      names.push(each_tongue.given_name(dice, i % 5, Sex.all[i % 2]))
      names += [each_tongue.family_name(dice), each_tongue.place_name(dice)]
    }
  }

  expect fnv.hash_64(names.join(" ")) == 5_015_227_342_644_388_425
}
