# A Census of Nowhere

A terminal toy for world builders. Give it a seed and a few peoples and trades, and it opens an
empire of four to nine million: provinces, towns, streets, households and people, each made up only
when you look. Filter to something rare and follow the counts down, follow a person's kin and
partners to other towns, and bookmark anyone to get a character sketch for your game.

    stet build -o tmp/census
    tmp/census
    tmp/census --seed moon --peoples "Elves, Giants" --trades "farmer, witch, spy" > cast.md

Those options only fill in the opening form. List peoples and trades from the commonest to the
rarest. Bookmarks are printed when you leave, so the last line above saves them in cast.md.

They're also kept in bookmarks.md in the current folder as you make them, so closing the window
loses none. If that name is taken, a run uses the first free one of bookmarks-2.md, bookmarks-3.md
and so on.

Press `e` on a person's page, or in the list of bookmarks, to keep a note of up to 200 characters on
them. To carry on another day, open any printout or bookmark file:

    tmp/census --open cast.md

If the file is just as the program printed it, and can be written, your changes are saved in it as
you make them. If you've edited it, or another run has changed it first, or it's a players' copy,
it's left alone, and your first change puts the whole cast in a new bookmarks.md. The screen says
which file has it.

If you edit a cast, keep each Seed, Peoples, Trades and "Note:" line on one line. Other text directly
below one may be the rest of it, so the file is refused, with the number of the line to join or to
set apart. A blank line, a heading, a "Note:" line or a line that begins with "-" is allowed there.
So a break just before one of those isn't noticed, and nor is one with an empty line in it.

A heading has up to three spaces, one to six "#", and then a space or nothing. A person's has exactly
"##", and ends in their number. Any other but an empire's title is your own, and "Note:" lines under
it are skipped. If one is skipped, or a later one replaces it with other words, the first screen says
"Skipped the note on line N." It names only the earliest.

Other lines are passed over without a word. So if a person's heading becomes one of your own, they're
left out, and there's a notice only if they have a note. A line with four spaces before its "#", or
none after, isn't a heading at all, and nor is underlined text. A note below one of those goes to the
person above. An indented "Note:" isn't a note.

**Don't run `--open cast.md > cast.md`.** The shell empties the file before the program starts, and
the cast is lost.

Press `v` to turn the screen to your players, on any place, on a person's page or in the list of
bookmarks. The top row then says "Players' view", sketches leave out their secrets, and notes are
hidden, until you press `v` again. If you leave in that view, what's printed is the players' copy,
which has no secrets or notes either. So for a handout, press `v` and `q` in:

    tmp/census --open cast.md > handout.md

The bookmark file always has the secrets and notes. If the last save failed and any bookmark has a
note, `q` in the view only warns. Press `v` and `q` to print the notes, or `q` again to leave without
them. Ctrl-C, a signal and a closed terminal don't warn, so in the view they lose unsaved notes.

A players' copy that you haven't edited opens in the players' view.

A link that is itself named like bookmarks.md, in the current folder, can't be opened. Open the file
that it leads to.

Towns can share a name, so a printed sketch ends with the census number and province of each
relative and partner in its last paragraph:

    - Ciarion Ciavith (5.33.10.43.2), uncle, in Wenwold, Mufan

Plurals and "a" or "an" are guessed from a trade's spelling, and can be wrong, as in "humen",
"patriarches" and "an usurer".

To meet a left-handed bell founder, press Enter to accept the sample empire, then `H` and `T`, and
then Enter five times.

| Key | What it does |
|-|-|
| ↑ ↓, Page Up, Page Down, Home, End | Select a row |
| Enter or → | Open the place, person, relative or partner |
| ← or Esc | Go up a level |
| Backspace | Go back the way you came |
| `p` `t` `a` `s` `h` | Step the filter through peoples, trades, ages, sexes or hands. A capital steps backward |
| `x` | Clear the filter |
| `r` | Meet a random person here who fits the filter |
| `g` | Go to a census number, such as 3.14 or the 1.1.1.1.1 on a sketch |
| `b`, `m` | Bookmark a person, or list the bookmarks |
| `e` | Edit a person's note. Enter keeps it, Esc cancels, and an empty one removes it |
| `v` | Turn the players' view on or off |
| `n`, `q` | Describe a new empire, or quit |

In a box or the form, Alt-B, Alt-F, Alt-D and Alt-Backspace edit the text as in a shell. Alt with a
key never closes anything or runs a command. A terminal sends Alt as Esc, so Esc and then a key count
as Alt if they come within a twentieth of a second, or both while the program is busy. Two Escs that
arrive together do nothing.

## What's proved
These hold for every seed, list and filter. Four things that they rely on are only tested: that the
program never crashes, which key does what, what's drawn on the screen, and what reaches the disk.

- **Counts add up.** The open table's total is the sum of its rows, for everyone and under the
  filter. The side panel's counts by people and by trade each add up to the number who fit the
  filter.
- **Counts are of real people.** Each of those counts is what going from door to door would find,
  and never includes an empty bed. A table lists each inhabited part of its place once, and nothing
  else, so everyone there is in exactly one row. Opening a row leads to that row's place or person.
- **`r` finds a match.** If anyone in the open place fits the filter, it opens one of them. On a
  person's page, it picks from the whole empire.
- **A filter key changes only its own part of the filter,** and doesn't move you.
- **The route makes no difference.** However you reach a place in one empire, it has the same
  places above it, and under the same filter it has the same page.
- **Everyone is named back.** If one person's page lists another, that one's page lists them back:
  as a sibling, partner, spouse, cousin or housemate, as a child for a parent, and as a niece or
  nephew for an aunt or uncle. They're listed with the name, age and trade that their own page has.
  Nobody lists an empty bed, or lists someone twice as the same relation.
- **Everyone has a partner in another town,** unless their town holds everyone of their trade and
  generation.
- **Every grown person has a sibling in another town,** unless their town holds more than about five
  twelfths of their people and generation. That sibling is an aunt or uncle to their children.
- **A household is of one people.**
- **Spelling moves nothing.** Respelling the peoples and trades changes no border, and nobody's bed,
  people, trade, generation, sex or hand.
- **Bookmarks stay.** `b` and `d` remove no bookmark but that of the person in view or the selected
  one. Adding or removing one leaves the others in order, and a new one has its person's sketch.
  Opening an empire or visiting a bookmark changes none.
- **Leaving tries to print the bookmarks,** even after a failure. If standard output refuses the
  printout, it goes to standard error. That it has every bookmark and note is only tested.
- **A note goes to one person.** It's one line of printable text, of at most 200 characters. Keeping
  one gives it to the person whose note box is open, and changes nobody else's bookmark or note. That
  the box is for the person you chose, and that the note has the words you typed, are only tested.
- **A bookmark with a note is removed only after a warning** for that bookmark. That any other key
  cancels the warning is only tested.
- **The players' version of a sketch leaves out its secret, and nothing else.** Each person's entry
  in the players' copy is the same whatever their secret and note. In the players' view, no note box
  opens, and what's saved is never the players' copy. The rest of keeping secrets and notes from
  players is only tested: that the sentence left out is the "Secretly," one, that the screen and the
  printout as a whole show neither, and that leaving in the view prints the players' copy.
- **Each change to a bookmark or a note starts a save.** If the save reports a failure, the notice is
  "Can't keep the bookmarks in a file". Otherwise the save writes a notice that ends in the name it
  reports. That this notice reaches the screen, and that the file of that name has the change, are
  only tested.
- **`q` warns before it loses notes.** In the players' view, if the last save failed and a bookmark
  has a note, it leaves only after a warning. In any other case it isn't held up. That any other key
  cancels the warning, and that only a save that works ends the need for one, are only tested.
- **A save checks a file before replacing it.** For a file that the run started, it checks that the
  file is still the run's own, and removes nothing but its own temporary file. For an opened file, it
  asks that the text be as the run last saw it. That those checks work is only tested.

## What's only tested
- That a seed gives the same empire from one version to the next. For four empires, src/golden has
  pages of every level, with whole sketches. Fingerprints pin every town of those, people all over
  them, and all the phrases and tongues.
- That the two "unless" cases above don't happen, for every people, trade and town of generated
  empires, and that every child has a grown parent at home. In one search of some 35 million seeds
  for a crowded rare trade, the most that a town held of a generation was a little over half.
  In a search of two million seeds for a crowded rare people, it was a quarter.
- That households and families make sense: names, ages, and the stories that sketches share.
- The labels of a table's rows, the order of the rows and of the side panel, and the words of a
  sketch. So are the word for each relation, such as "aunt", and the town that's given for them.
- That the lines under a printed sketch follow its last paragraph, and that each census number in a
  printout, outside its notes, opens the person beside it.
- All of `--open`: what it takes, skips and refuses, which skipped note it names, and that a printout
  opens to the same text with no notice, even if its seeds, trades or notes look like other kinds of
  line.
- That the players' view lasts, and says so, and that a players' copy opens to the same text.
- That a long note and the selected row fit at 80 by 24.
- That spelling changes no story or name, except of streets, which may be named after a trade.
- That capitals don't change which plural is chosen, and that a people never gets a second "the".
- The screen, and which key does what. Tests read the names and numbers off the screen, and add the
  numbers up. That `r` can meet each match, and that `g` goes to the number typed, are tested too.
- That Alt with a key closes nothing and runs no command, and that while a box or the form is open,
  no key but Enter changes a bookmark or a note.
- That no other key loses a bookmark, that the printout has every one, and that it arrives after
  `q`, Ctrl-C, a signal or a closed terminal, even while keys are waiting. After a closed terminal
  it can only arrive if it was sent elsewhere, as with `> cast.md`. Nothing is printed after
  `kill -9`, or after a signal while the terminal has stopped taking output.
- That the file has the full printout, even after `kill -9` or a closed terminal, and that no
  other file is touched, with two runs in one folder. Saves are also tried against signals, kills,
  power cuts and failing disks, and with two runs that have opened one file. One gap is known: a save
  looks at its file and then replaces it, so another program's file would be lost if it took that
  name in the instant between. Two runs of this program take turns, unless the disk has no locks.
- Speed. Most keys take under a tenth of a second. With 10 peoples, 30 trades and a filter on hands,
  the largest provinces take about a quarter. So a key that's held down there can outrun the screen.
  Opening a cast takes about two seconds for each hundred people.

## What's checked as it runs
That a page has a row to select, that an opened bed has someone in it, and that indexes and sums are
in range. If such a check failed, that key would be undone, and the bookmarks would be kept.

## How it works
Every household has six numbered beds, so each place is a run of beds.

| In src/ | What it has |
|-|-|
| sieve, cohorts, census | Exact counts of any kind of person in any run of beds, without visiting them |
| charter, empire, traits, layouts | What the user chose, and the odds of each trait |
| places, listing, profile | Runs of beds as provinces, towns and streets, and their tables |
| shuffle, circles, ties, agents, kin | Who is related to whom, worked out from either end |
| tongues, place_names, person, address, dossier, lore, sketch | Names and stories |
| page, tour, bookmarks, note, app | What's open, and what the user can do |
| cast | Reading a printout back |
| bookmark_file | The only code that touches files |
| view, the other views, keyboard, main | The screen and the keys |
| proofs/, golden/ | Lemmas, and the pages that must never change |
