# Notes

## Open questions about the spec
- **Is "##Plans", with no space after its marks, a heading?** It isn't, as in Markdown, so a note that
  wraps to "#1 enemy" is refused and not cut short. But if a person's heading loses that space, or
  gains four before it, their note goes to the person above, with a notice only if it replaces one.

## Rules that must always hold
1. Every count equals the sum of the counts beneath it, under any filter.
2. A count is of real people: if it says three left-handed bell founders, I can go down and meet
   exactly three.
3. A place or a person is the same whatever route or order led there, today or tomorrow. A fix may
   change an empire already seen only where a ticket says so, or by adding to it in order to keep a
   rule that must always hold.
4. If one person names another as a relative or a partner, the other names them back.
5. Everyone has a relative and a business partner in another town.
6. Nothing is made until I open it, so an empire of millions never keeps me waiting.
7. Every bookmark that I keep is printed, however I leave. Where nothing can be printed, as after
   `kill -9`, rule 8 keeps it.
8. Every bookmark that the screen has said is kept is in the file, however the program ends.
9. The program never changes or removes a file that this run didn't make. The one exception is a
   file given to `--open` that is exactly what quitting at once would print, and can be written.
   Its hidden draft counts as part of it.
10. Every census number in a printout, outside its notes, opens the person who is named beside it.
11. Any printout with a person in it opens, and quitting at once prints the same text, whatever its
    seeds, lists and notes. It opens with no notice of a skipped note. A players' copy is a printout.
12. A save loses nothing from a file but what I've just changed or removed on the screen.
13. Every note that the screen has said is kept is in the file, however the program ends.
14. Nothing that's shown or printed in the players' view has anyone's secret or note.
15. Every other word of a sketch is the same in both views.
16. While a box or the form is open, no key but Enter changes a bookmark or a note.
17. `--open` never drops a "Note:" line's words without saying so.

## Other rules that a user would notice
- Any text is a seed. Its case matters. Spaces at its ends don't, nor do repeated plain spaces.
  Seeds that only look alike, as with a no-break space or a separate accent, are different seeds.
- There are 1 to 10 peoples and 1 to 30 trades. The census starts at the age of twelve.
- The order and number of peoples and trades shape the empire, but their spelling doesn't, apart
  from the names of streets. A name can't be listed twice.
- Capitals make no difference to which plural a trade gets. A people whose first word is "the", in
  any case, gets no other "the" before it.
- Two streets of a town may share a name, as two Thieves Walks can with the trades "Thief, Thieves".
- Only the peoples and trades that were entered exist. One person in ten is left-handed.
- A household is of one people. Children live with their parents until twenty, and take the family
  name of the head of the house. Nobody changes their name at marriage.
- Grown siblings are of one people and generation, and partners of one trade and generation. A child's
  relatives elsewhere are aunts, uncles and cousins. The parents of grown people aren't recorded.
- If all of someone's partners would live in their own town, they get one more: the next person of
  their trade and generation beyond that town. Both sketches say "also deals with".
- A cousin on both sides of the family is listed once.
- Under a filter, rows with no matches are dimmed and go last. The filter stays set while you move,
  and doesn't hide anyone's kin.
- The screen is laid out for 80 by 24 or more. On a much smaller one, a sketch is cut short and
  doesn't scroll, though it prints whole. To make room for a note and the selected row, a sketch
  first loses the gaps between its paragraphs, and is then cut short.
- Alt with a key never closes a box or the form, quits or runs a command. That includes Alt-Esc and
  Ctrl-Alt-C. Like any key, it clears a notice and cancels a warning.
- On a person's page, `r` picks from the whole empire.
- Only people can be bookmarked. Bookmarks last through a change of empire, and print in the order
  they were made, under the seed, peoples and trades that open their empire again.
- Towns may share a name. So a printed sketch is followed by an empty line, and then an unwrapped line
  for each person whom its third paragraph names, in that order. Someone who is named as a relative
  and as a partner gets a line for each. The screen doesn't show these lines.
- A note is one line of printable text, with stray spaces dropped as in a seed. It then has at most
  200 characters, and a letter with its accents counts as one. A refused note stays in the box.
- `e` works on a person's page and in the list of bookmarks. On a place, even a household, it says
  "Only a person can have a note."
- Keeping a note bookmarks the person, and says "Noted, and kept in bookmarks.md.", with the real
  name. An empty one removes only the note, and says "Note removed. Saved in bookmarks.md." If there
  was none, it does nothing.
- A note prints after its sketch's last line and an empty line, as "Note: " and the text, unwrapped.
- `b` or `d` on a bookmark with a note only warns. If the very next key is the same, it removes both.
- `v` turns the players' view on or off, on a place, on a person's page and in the list of
  bookmarks. In a box or the form it's a letter. The view lasts through moves and changes of empire,
  and those three screens say "Players' view" at the top right.
- In the view, a sketch has no "Secretly," sentence, and no note is shown. `e` only says "Notes are
  hidden. Press v to show them.", even on a place. `b` and `d` still warn that there is a note.
- Leaving in the view, by any means, prints the players' copy. It has no "Secretly," sentences, and no
  "Note:" lines or the empty lines before them. Each empire's title ends in " (players' copy)".
- In the view, if the last save failed and any bookmark has a note, even one that was saved earlier,
  `q` only says "Notes aren't saved. Press v and q to print them, or q to lose them." If the very
  next key is `q`, it leaves. Any other key cancels the warning, and works as usual.
- `--open` takes lines that begin "- Seed:", "- Peoples:", "- Trades:" or "Note:", and "## " headings
  that end in a five-part number in brackets. It skips the rest, and a sketch's own lines, once each,
  whatever they look like. Someone listed twice keeps their first place and their last "Note:" line.
- An empire's three lines may come in any order, and a repeated one begins the next empire. A note
  belongs to the last person above it, unless one of those lines comes between.
- A "Note:" line is skipped if the last heading above it is my own. That's any but a person's, or
  the "#" title of an empire whose seed is in the file.
- A "Note:" line counts as replaced if any later one for that person has other words, apart from
  stray spaces. An empty "Note:" line gets the notice like any other.
- `--open` refuses a file that can't be read as UTF-8, or has no person. With the first bad line's
  number, it refuses an empire that the form would, a person without a whole empire above, a number
  that opens nobody, a wrong name, a note that has no person or that the box would refuse, and a
  line that looks wrapped, as README.md describes. It then shows no screen, writes nothing and exits
  with 1. With another option, it exits with 2.
- A line of only spaces is blank. The "-" or "Note:" that allows a line below a seed, a list or a
  note can't be indented. A skipped note may be wrapped, but one that's later replaced may not.
- Opening changes no file. If rule 9 lets the run carry on in the file, the first run to make a change
  has it. Otherwise, or if it's a players' copy or its folder can't be written, the first change
  starts a new file with the whole cast. A link given to `--open` is followed, and stays a link.
- If another run or program keeps the file locked for a second when I make a change, it's left to
  them, and the change starts a new one.
- Once the screen shows a change to the bookmarks or notes, the file holds exactly what quitting would
  print with the players' view off, which may be nothing. So it always has the secrets and notes. It's
  never half written, and two runs never share one. A run with no change makes none.
- The notice after adding is "Bookmarked, and kept in bookmarks.md.", and after `b` or `d` removes
  someone it's "Bookmark removed. Saved in bookmarks.md.", with the real name. A notice has one row,
  so a long path is cut short. If the file can't be written, the change stands, the screen says
  "Can't keep the bookmarks in a file. They'll be printed when you quit.", and the next change tries
  again.
- If I move, delete, replace or edit the file during the run, it's no longer the run's. The next
  change starts a new one with all the bookmarks, under the first free name.
- A kill or a failing disk during a save can leave a hidden `.bookmarks-NUMBER.tmp`. By rule 9, no
  later run removes it. A kill while saving an opened FILE can leave a hidden `.FILE.….saving~`,
  which the next save of FILE removes, even in a later run.
- Ctrl-C exits with 130, after printing the bookmarks. Like `q`, it waits for the keys before it.
  A signal or a closed terminal doesn't, and those keys are dropped.
- If standard output can't take the bookmarks, they go to standard error, and the exit code is 1.
