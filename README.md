# A Census of Nowhere

A terminal toy for world builders. Give it a seed and a few peoples and trades, and it opens an
empire of four to nine million: provinces, towns, streets, households and people, each made up only
when you look. Filter to something rare and follow the counts down, follow a person's kin and
partners to other towns, and bookmark anyone to get a character sketch for your game.

    stet build -o tmp/census
    tmp/census
    tmp/census --seed moon --peoples "Elves, Giants" --trades "farmer, witch, spy" > cast.md

The options only fill in the opening form. List peoples and trades from the commonest to the
rarest. Bookmarks are printed when you leave, so the last line above saves them in cast.md.

To meet a left-handed bell founder, press Enter to accept the sample empire, then `H` and `T`, and
then Enter five times.

| Key | What it does |
|-|-|
| ↑ ↓, Page Up, Page Down, Home, End | Select a row |
| Enter or → | Open the place, person, relative or partner |
| ← or Esc | Go up a level |
| Backspace | Go back the way you came |
| `p` `t` `a` `s` `h` | Step the filter through peoples, trades, ages, sexes or hands. A capital steps backward |
| `x` | Clear the filter |
| `r` | Meet a random person here who fits the filter |
| `g` | Go to a census number, such as 3.14 or the 1.1.1.1.1 on a sketch |
| `b`, `m` | Bookmark a person, or list the bookmarks |
| `n`, `q` | Describe a new empire, or quit |

## What's proved
These hold for every seed and filter. They say that an answer is right whenever there is one: that
the program never crashes is only tested.

- A place's table adds up: its total is the sum of its rows, for everyone and under the filter.
- Each of those counts is exactly what going from door to door would find.
- If one person's list of kin and partners has another, that one's list has them back: as a
  sibling, partner, spouse, cousin or housemate, as a child for a parent, and as a niece or nephew
  for an aunt or uncle. Nobody lists an empty bed.
- The open page depends only on the empire, the places above it and the filter, and not on what was
  opened before.

## What's only tested
- That every route to a place finds the same places above it, and that a seed gives the same empire
  from one version to the next.
- That everyone has a relative and a partner in another town. That needs no town to hold five
  twelfths of one generation of a people or a trade. In one survey of 1,500 seeds, the most that a
  town held of the rarest ones was about a fifth.
- That the side panel's counts by people and by trade add up to the place's.
- That households and families make sense: names, ages, and the stories that sketches share.
- Drawing the screen, the keys, and printing the bookmarks.
- Speed. Most keys take under a tenth of a second. With 10 peoples, 30 trades and a filter on hands,
  the largest provinces take about a quarter.

## How it works
Every household has six numbered beds, so each place is a run of beds.

| In src/ | What it has |
|-|-|
| sieve, cohorts, census | Exact counts of any kind of person in any run of beds, without visiting them |
| charter, empire, traits, layouts | What the user chose, and the odds of each trait |
| places, listing, profile | Runs of beds as provinces, towns and streets, and their tables |
| shuffle, circles, ties, kin | Who is related to whom, worked out from either end |
| tongues, place_names, person, address, dossier, lore, sketch | Names and stories |
| page, tour, bookmarks, app | What's open, and what the user can do |
| view, the other views, main | The screen and the keys |
