# A Census of Nowhere

This is a terminal toy for people who build worlds for games. You give it a seed and a few peoples
and trades, and it opens an empire of four to nine million. Its provinces, towns, streets, households
and people are each made up only when you look. You can filter to something rare and follow the
counts down, follow a person's kin and partners to other towns, and bookmark anyone to get a
character sketch for your game.

## Print your first sketch
Build the program in this folder, and start it in a terminal of at least 80 columns by 24 rows:

    stet build -o tmp/census
    tmp/census

1. A form appears, filled in with a sample. Press Enter. The Empire of Woramfen opens, with 5,350,891
   residents in a table of 11 provinces.
2. Press `H` and then `T`, both capitals. The table now counts 828 left-handed bell founders.
3. Press Enter five times, to go down through a province, a town, a street and a household to one of
   them. Taiwili Pokanga's page appears, with her sketch, her kin and her partners.
4. Press `b` to bookmark her. The last row says "Bookmarked, and kept in bookmarks.md."
5. Press `q` to quit.

The program prints this as it ends, and bookmarks.md has the same text:

    # Empire of Woramfen

    - Seed: nowhere
    - Peoples: Vessari, Orrow, Khazut, Marsh Folk, Ilune
    - Trades: farmer, weaver, fisher, carter, miner, brewer, smith, midwife, scribe, beekeeper, mapmaker, bell founder

    ## Taiwili Pokanga (1.1.48.36.1)

    A left-handed bell founder of the Khazut, aged 50, who lives at No. 36 Farmers
    Close, Rawehako, Pemamiri, with her husband Vuweo and a child.

    Taiwili has the walk of someone crossing a deck, and keeps a list of people
    who were rude. She wants to beat the priest at chess. Secretly, she is the
    masked winner of last year's wrestling.

    She has a sister Hawea in Wekapa and a sister Nokea in Naiwapa. They each hold
    a piece of one broken sword. Taiwili is in business with Sinwen Sianiarith in
    Thiralien and Crillin Finley in Lirathoth. Together they bought a mule, and
    cannot agree whose it is.

    - Hawea Pokanga (2.50.15.11.1), sister, in Wekapa, Wonwold
    - Nokea Pokanga (6.15.23.38.1), sister, in Naiwapa, Didham
    - Sinwen Sianiarith (7.7.99.34.1), partner, in Thiralien, Thetithien
    - Crillin Finley (9.10.13.11.1), partner, in Lirathoth, Fufiya

The numbers in brackets are census numbers, which `g` goes to. Towns can share a name, so a printed
sketch ends with the number and province of each person whom its last paragraph names, in that order.

## The keys
| Key | What it does |
|-|-|
| ↑ ↓, Page Up, Page Down, Home, End | Select a row |
| Enter or → | Open the place, person, relative or partner |
| ← or Esc | Go up a level |
| Backspace | Go back the way you came |
| `p` `t` `a` `s` `h` | Step the filter through peoples, trades, ages, sexes or hands. A capital steps backward |
| `x` | Clear the filter |
| `r` | Meet a random person here who fits the filter |
| `g` | Go to a census number, such as 3.14 or the 1.1.1.1.1 on a sketch |
| `b`, `m` | Bookmark a person, or list the bookmarks |
| `e` | Edit a person's note. Enter keeps it, Esc cancels, and an empty one removes it |
| `v` | Turn the players' view on or off |
| `n`, `q` | Describe a new empire, or quit |

In a box or the form, Alt-B, Alt-F, Alt-D and Alt-Backspace edit the text as in a shell. Alt with a
key never closes anything or runs a command.

## Make your own empire
Type your own seed, peoples and trades in the form, or fill it in from the command line. List the
peoples and trades from the commonest to the rarest.

    tmp/census --seed moon --peoples "Elves, Giants" --trades "farmer, witch, spy" > cast.md

Your bookmarks are printed when you leave, so this command saves them in cast.md. A printout of
bookmarks is called a cast.

Bookmarks are also kept in bookmarks.md in the current folder as you make them, so closing the window
loses none. If that name is taken, a run uses the first free one of bookmarks-2.md, bookmarks-3.md
and so on. Press `e` on a person's page, or in the list of bookmarks, to keep a note of up to 200
characters on them.

## Carry on another day
You can open any cast or bookmark file:

    tmp/census --open cast.md

If the file is just as the program printed it, and can be written, your changes are saved in it as
you make them. If you've edited it, or another run has changed it first, or it's a players' copy,
it's left alone, and your first change puts the whole cast in a new bookmarks.md. The screen says
which file has it.

**Don't run `--open cast.md > cast.md`.** The shell empties the file before the program starts, and
the cast is lost.

## Show your players
Press `v` to turn the screen to your players, on any place, on a person's page or in the list of
bookmarks. The top row then says "Players' view" at its right, sketches leave out their "Secretly,"
sentences, and notes are hidden, until you press `v` again.

If you leave in that view, by any means, what's printed is the players' copy, which has no secrets or
notes either. So to make a handout, run this and press `v` and `q`:

    tmp/census --open cast.md > handout.md

A players' copy that you haven't edited opens in the players' view.

The bookmark file always has the secrets and notes. If the last save failed and any bookmark has a
note, `q` in the view only warns. Press `v` and `q` to print the notes, or `q` again to leave without
them. Ctrl-C, a signal and a closed terminal don't warn, so in the view they lose unsaved notes.

## Edit a cast by hand
Keep each Seed, Peoples, Trades and "Note:" line on one line. Other text directly below one may be
the rest of it, so the file is refused, with the number of the line to join or to set apart. A blank
line, a heading, a "Note:" line or a line that begins with "-" is allowed there. So a break just
before one of those isn't noticed, and nor is one with an empty line in it.

A heading has up to three spaces, one to six "#", and then a space or nothing. A person's has exactly
"##", and ends in their number. Any other but an empire's title is your own, and "Note:" lines under
it are skipped. If one is skipped, or a later one replaces it with other words, the first screen says
"Skipped the note on line N." It names only the earliest.

Other lines are passed over without a word, which has these effects:
- If a person's heading becomes one of your own, they're left out, and there's a notice only if they
  have a note.
- "##Plans", with no space, isn't a heading. Nor is a line with four spaces before its "#", or
  underlined text. A note below one of those goes to the person above, with a notice only if it
  replaces one.
- An indented "Note:" isn't a note.

## Limits
- Plurals and "a" or "an" are guessed from a trade's spelling, and can be wrong, as in "humen",
  "patriarches" and "an usurer".
- Most keys take under a tenth of a second. With 10 peoples, 30 trades and a filter on hands, the
  largest provinces take about a quarter, so a key that's held down there can outrun the screen.
  Opening a cast takes about two seconds for each hundred people.
- A terminal sends Alt as Esc, so Esc and then a key count as Alt if they come within a twentieth of
  a second, or both while the program is busy. Two Escs that arrive together do nothing.
- Nothing is printed after `kill -9`, or after a signal while the terminal has stopped taking output.
  After a closed terminal, the printout arrives only if it was sent elsewhere, as with `> cast.md`.
- A save looks at its file and then replaces it, so another program's file would be lost if it took
  that name in the instant between. Two runs of this program take turns, unless the disk has no locks.
- A link that is itself named like bookmarks.md, in the current folder, can't be opened. Open the
  file that it leads to.

## What's proved
`stet prove` shows that these hold for every seed, list and filter. They rely on four things that are
only tested: that the program never crashes, which key does what, what's drawn on the screen, and
what reaches the disk. The next section has the same headings, and says where each proof stops.

### Counts and places
- **Counts add up.** The open table's total is the sum of its rows, for everyone and under the
  filter. The side panel's counts by people and by trade each add up to the number who fit the filter.
- **Counts are of real people.** Each is what going from door to door would find.
- **Everyone in a place is in exactly one row.** Its table lists each inhabited part once, and nothing
  else. Opening a row leads to that row's place or person.
- **The route makes no difference.** However you reach a place in one empire, it has the same places
  above it, and under the same filter it has the same page.
- **A filter key changes only its own part of the filter,** and doesn't move you.
- **`r` finds a match** if anyone in the open place fits the filter. On a person's page, it picks from
  the whole empire.
- **Spelling moves nothing.** Respelling the peoples and trades changes no border, and nobody's home,
  people, trade, generation, sex or hand.

### People
- **Everyone is named back.** If one person's page lists another, that one's page lists them back: as
  a sibling, partner, spouse, cousin or housemate, as a child for a parent, and as a niece or nephew
  for an aunt or uncle.
- **Everyone who is listed is real,** and has the name, age and trade that their own page has. Nobody
  is listed twice as the same relation.
- **Everyone has a partner in another town,** unless their town holds everyone of their trade and
  generation.
- **Every grown person has a sibling in another town,** unless their town holds more than about five
  twelfths of their people and generation. That sibling is an aunt or uncle to their children.
- **A household is of one people.**

### Bookmarks and notes
- **Bookmarks stay.** `b` and `d` remove only the bookmark of the person who is open or selected, and
  leave the others in order. Opening an empire or visiting a bookmark changes none.
- **A new bookmark has its person's sketch.**
- **A note is one line of printable text,** of at most 200 characters.
- **A note goes to the person whose box is open,** and changes nobody else's bookmark or note.
- **A bookmark with a note is removed only after a warning** for that bookmark.

### The players' view
- **The players' version of a sketch leaves out the part that holds its secret,** and nothing else.
- **A person's entry in the players' copy is the same** whatever their secret and note.
- **No note box opens in the view,** and what's saved is never the players' copy.
- **`q` warns before it loses notes.** In the view, if the last save failed and a bookmark has a note,
  it leaves only after a warning. In any other case it isn't held up.

### Files and leaving
- **Each change to a bookmark or a note starts a save.** If that reports a failure, the notice is
  "Can't keep the bookmarks in a file". Otherwise it writes a notice that ends in the name it reports.
- **A save checks a file before replacing it.** If the run started the file, it asks whether that's
  still the run's own, and removes nothing but its own temporary file. If the file was opened, it asks
  that the text be as the run last saw it.
- **Leaving tries to print the bookmarks,** even after a failure. If standard output refuses the
  printout, it goes to standard error.

## What's only tested
`stet test --scripts` tries these, on chosen and generated cases.

### Counts and places
- A seed gives the same empire from one version to the next. For four empires, src/golden has pages
  of every level, and fingerprints pin every town, people all over, and all the phrases and tongues.
- The names and numbers on the screen are the right ones, and the numbers add up.
- A table's rows have the right labels, and they and the side panel are in the right order.
- `r` can meet each match, and `g` goes to the number that's typed.
- Spelling changes no story or name, except of streets, which may be named after a trade.
- Capitals don't change which plural is chosen, and a people never gets a second "the".

### People
- The two "unless" cases above don't happen, for any people, trade or town of the generated empires.
  In a search of some 35 million seeds, the most that a town held of a rare trade's generation was a
  little over half. In a search of two million for a rare people, it was a quarter.
- Every child has a grown parent at home.
- Households and families make sense, in their names, their ages and the stories that sketches share.
- A sketch has the right words, and each relation has the right title, such as "aunt", and town.

### Bookmarks and notes
- No key but `b` and `d` loses a bookmark, and any other key cancels the warning about a note.
- The note box is for the person you chose, and the note has the words you typed.
- While a box or the form is open, no key but Enter changes a bookmark or a note.
- The lines under a printed sketch follow its last paragraph, and each census number in a printout,
  outside its notes, opens the person beside it.

### The players' view
- The part of a sketch that's left out is its "Secretly," sentence.
- Neither the screen nor the printout as a whole shows a secret or a note.
- The view lasts, and the screen says that it's on.
- Leaving in the view prints the players' copy, which opens to the same text.
- Any other key cancels the warning that `q` gives, and only a save that works ends the need for it.

### Files and leaving
- A save's notice reaches the screen, and the file that it names has the full printout, even after
  `kill -9` or a closed terminal.
- A save's checks work, so no other file is touched, even with two runs in one folder or on one file.
- Saves stand up to signals, kills, power cuts and failing disks.
- The printout has every bookmark and note. It arrives after `q`, Ctrl-C, a signal or a closed
  terminal, even while keys are waiting.
- `--open` takes, skips and refuses the right lines, and names the right skipped note.
- A printout opens to the same text with no notice, even if its seeds, trades or notes look like other
  kinds of line.

### The screen
- Each key does what the table above says, and Alt with a key closes nothing and runs no command.
- A long note and the selected row fit at 80 by 24.
- The built program keeps up with the keys in the largest empire, and opens a cast of 100.

## What's checked as it runs
The program checks that a page has a row to select, that a person who is opened exists, and that
indexes and sums are in range. If such a check failed, that key would be undone, and the bookmarks
would be kept.

## How the code is laid out
Every household has six numbered beds, some of them empty, so each place is a run of beds. NOTES.md
has the rules that any change has to keep.

| In src/ | What it has |
|-|-|
| sieve, cohorts, census | Exact counts of any kind of person in any run of beds, without visiting them |
| charter, empire, traits, layouts | What the user chose, and the odds of each trait |
| places, listing, profile | Runs of beds as provinces, towns and streets, and their tables |
| shuffle, circles, ties, agents, kin | Who is related to whom, worked out from either end |
| tongues, place_names, person, address, dossier, lore, sketch | Names and stories |
| page, tour, bookmarks, note, note_box, notice, app | What's open, and what the user can do |
| printout, cast_line, cast | Printing the bookmarks, and reading them back |
| saving, bookmark_file | Saving each change. Only bookmark_file touches files |
| view, the other views, screen_parts, keyboard, main | The screens, each with its own keys |
| proofs/, golden/ | Lemmas, and the pages that must never change |

A module's own tests are beside it, in a .tests file, and samples.tests has the empires and casts that
they share. The other tests are sorted by subject. Those in src/view_tests/ type keys and read the
screen, and those in src/run_tests/ run the whole program on a simulated machine. The scripts in test/
run the built program on a real terminal.
