# Notes

## Open questions about the spec
- **Should a run go on writing to a bookmark file that I've edited?** It would wipe out the edits, so
  the run leaves it alone and starts a new file.
- **May two streets of one town share a name?** With trades such as "Thief, Thieves", the mended
  "Thiefs Walk" can be in a town that has a Thieves Walk. Both keep that name, since drawing another
  would change more than a spelling, against rule 3.

## Rules that must always hold
1. Every count equals the sum of the counts beneath it, under any filter.
2. A count is of real people: if it says three left-handed bell founders, I can go down and meet
   exactly three.
3. A place or a person is the same whatever route or order led there, today or tomorrow. A fix may
   change an empire already seen only where a ticket says so, or by adding to it in order to keep a
   rule that must always hold.
4. If one person names another as a relative or a partner, the other names them back.
5. Everyone has a relative and a business partner in another town.
6. Nothing is made until I open it, so an empire of millions never keeps me waiting.
7. Every bookmark that I keep is printed, however I leave. Where nothing can be printed, as after
   `kill -9`, rule 8 keeps it.
8. Every bookmark that the screen has said is kept is in the file, however the program ends.
9. The program never changes or removes a file that this run didn't make.
10. Every census number in a printout opens the person who is named beside it.

## Other rules that a user would notice
- Any text is a seed. Its case matters. Spaces at its ends don't, nor do repeated plain spaces.
  Seeds that only look alike, as with a no-break space or a separate accent, are different seeds.
- There are 1 to 10 peoples and 1 to 30 trades. The census starts at the age of twelve.
- The order and number of peoples and trades shape the empire, but their spelling doesn't, apart
  from the names of streets. A name can't be listed twice.
- Capitals make no difference to which plural a trade gets. A people whose first word is "the", in
  any case, gets no other "the" before it.
- Only the peoples and trades that were entered exist. One person in ten is left-handed.
- A household is of one people. Children live with their parents until twenty, and take the family
  name of the head of the house. Nobody changes their name at marriage.
- Grown siblings are of one people and generation, and partners of one trade and generation. A child's
  relatives elsewhere are aunts, uncles and cousins. The parents of grown people aren't recorded.
- If all of someone's partners would live in their own town, they get one more: the next person of
  their trade and generation beyond that town. Both sketches say "also deals with".
- A cousin on both sides of the family is listed once.
- Under a filter, rows with no matches are dimmed and go last. The filter stays set while you move,
  and doesn't hide anyone's kin.
- The screen is laid out for 80 by 24 or more. On a much smaller one, a sketch is cut short and
  doesn't scroll, though it prints whole.
- On a person's page, `r` picks from the whole empire.
- Only people can be bookmarked. Bookmarks last through a change of empire, and print in the order
  they were made, under the seed, peoples and trades that open their empire again.
- Towns may share a name. So a printed sketch is followed by an empty line, and then an unwrapped line
  for each person whom its third paragraph names, in that order. Someone who is named as a relative
  and as a partner gets a line for each. The screen doesn't show these lines.
- Once the screen shows a bookmark as added or removed, the file holds exactly what quitting would
  print, which may be nothing. It's never half written, and two runs never share one. A run with no
  bookmark makes none.
- The notice after adding is "Bookmarked, and kept in bookmarks.md.", with the real name. If the file
  can't be written, the change stands, the screen says "Can't keep the bookmarks in a file. They'll
  be printed when you quit.", and the next change tries again.
- If I move, delete, replace or edit the file during the run, it's no longer the run's. The next
  change starts a new one with all the bookmarks, under the first free name.
- A kill or a failing disk during a save can leave a hidden `.bookmarks-NUMBER.tmp`. By rule 9, no
  later run removes it.
- Ctrl-C exits with 130, after printing the bookmarks. Like `q`, it waits for the keys before it.
  A signal or a closed terminal doesn't, and those keys are dropped.
- If standard output can't take the bookmarks, they go to standard error, and the exit code is 1.
