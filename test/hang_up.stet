// Closes the terminal under the built program, PROGRAM, whose output goes elsewhere, as in
// `census > cast.md`. It has to print its bookmark anyway, and nothing of the screen.
import ./typing { built_program, Run }

// Up to the closing list, this is the text that the first version printed.
const expected = """
  # Empire of Dalwold

  - Seed: moon
  - Peoples: Elves, Giants
  - Trades: farmer, witch, spy

  ## Pillie Wenwell (7.5.3.9.1)

  A farmer of the Elves, aged 46, who lives at No. 9 Lantern Rise, Twedham,
  Tavfen, with her husband Wedlard and 3 children.

  Pillie has a silver tooth, on loan, and cannot pass a puddle without looking
  in. She wants someone to carry a sealed letter, and ask nothing. Secretly, she
  gave the wrong directions to an army.

  She has a sister Harret in Polavfen and a sister Middie in Relien. They are
  paying off their father's last wager. Pillie is in business with Twodla Timby
  in Manidfen, Dovard Crinwick in Hidford and Crollam Pirwick in Salien.
  Together they bought a mule, and cannot agree whose it is.

  - Harret Wenwell (3.27.20.5.1), sister, in Polavfen, Crimmere
  - Middie Wenwell (13.41.6.9.1), sister, in Relien, Belford
  - Twodla Timby (4.2.121.91.1), partner, in Manidfen, Bidammere
  - Dovard Crinwick (11.17.18.30.2), partner, in Hidford, Dorivmere
  - Crollam Pirwick (15.29.23.40.2), partner, in Salien, Didfen
  """

fn main() {
  var run = Run.start(built_program(), :pipe)
  run.press("", "A CENSUS OF NOWHERE")
  run.press("\x15moon\t\x15Elves, Giants\t\x15farmer, witch, spy\r", "provinces")
  run.press("g7.5.3.9.1\r", "Kin and partners")
  run.press("b", "Bookmarked")
  _ = Net.close(run.terminal)

  printed = run.read_to_end()
  if printed != "{expected}\n" { panic("it printed {printed}") }
}
