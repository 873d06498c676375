// Ends the built program, PROGRAM, in the two ways that leave it nowhere to print: by `kill -9`,
// and by closing the terminal that its output goes to. Its bookmark has to be in a file by then.
import exec
import io
import ./typing { built_program, Run }

const expected = """
  # Empire of Woramfen

  - Seed: nowhere
  - Peoples: Vessari, Orrow, Khazut, Marsh Folk, Ilune
  - Trades: farmer, weaver, fisher, carter, miner, brewer, smith, midwife, scribe, beekeeper, mapmaker, bell founder

  ## Taiwili Pokanga (1.1.48.36.1)

  A left-handed bell founder of the Khazut, aged 50, who lives at No. 36 Farmers
  Close, Rawehako, Pemamiri, with her husband Vuweo and a child.

  Taiwili has the walk of someone crossing a deck, and keeps a list of people
  who were rude. She wants to beat the priest at chess. Secretly, she is the
  masked winner of last year's wrestling.

  She has a sister Hawea in Wekapa and a sister Nokea in Naiwapa. They each hold
  a piece of one broken sword. Taiwili is in business with Sinwen Sianiarith in
  Thiralien and Crillin Finley in Lirathoth. Together they bought a mule, and
  cannot agree whose it is.

  - Hawea Pokanga (2.50.15.11.1), sister, in Wekapa, Wonwold
  - Nokea Pokanga (6.15.23.38.1), sister, in Naiwapa, Didham
  - Sinwen Sianiarith (7.7.99.34.1), partner, in Thiralien, Thetithien
  - Crillin Finley (9.10.13.11.1), partner, in Lirathoth, Fufiya
  """

type Ending = kill | close_the_terminal

fn bookmark_and_end(ending: Ending) {
  var run = Run.start(built_program(), :terminal)
  run.press("", "A CENSUS OF NOWHERE")
  run.press("\rg1.1.48.36.1\rb", "Bookmarked")
  match ending {
    :kill => _ = Exec.signal(run.child, :kill, false)
    :close_the_terminal => _ = Net.close(run.terminal)
  }

  _ = exec.wait_for_end(run.child)
}

fn main() {
  for ending in Ending.all {
    bookmark_and_end(ending)
    names = io.list_names(".")
    if names != ["bookmarks.md"] { panic("after {ending}, the folder has {names}") }
    kept = io.read_text("bookmarks.md")
    if kept != "{expected}\n" { panic("after {ending}, the file has {kept}") }
    io.remove("bookmarks.md")
  }
}
