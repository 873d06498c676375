# Notes

## Rules that must always hold
1. Every count equals the sum of the counts beneath it, under any filter, and is of real people: if
   it says three left-handed bell founders, I can go down and meet exactly three.
2. A place or a person is the same whatever route or order led there, today or tomorrow. A fix may
   change an empire already seen only where a ticket says so, or by adding to it in order to keep a
   rule that must always hold.
3. Everyone has a relative and a business partner in another town. If one person names another as a
   relative or a partner, the other names them back.
4. Nothing is made until I open it, so an empire of millions never keeps me waiting.
5. Every bookmark that I keep is printed, however I leave. Where nothing can be printed, as after
   `kill -9`, rule 6 keeps it.
6. Every bookmark and note that the screen has said is kept is in the file, however the program ends.
   A save loses nothing from a file but what I've just changed or removed on the screen.
7. The program never changes or removes a file that this run didn't make. The one exception is a
   file given to `--open` that is exactly what quitting at once would print, and can be written.
   Its hidden draft counts as part of it.
8. Every census number in a printout, outside its notes, opens the person who is named beside it.
9. Any printout with a person in it opens, and quitting at once prints the same text, whatever its
   seeds, lists and notes. It opens with no notice of a skipped note. A players' copy is a printout.
10. `--open` never drops a "Note:" line's words without saying so.
11. Nothing that's shown or printed in the players' view has anyone's secret or note. Every other
    word of a sketch is the same in both views.
12. While a box or the form is open, no key but Enter changes a bookmark or a note.

## Other rules that a user would notice

### The empire
- Any text is a seed. Its case matters. Spaces at its ends don't, nor do repeated plain spaces.
  Seeds that only look alike, as with a no-break space or a separate accent, are different seeds.
- There are 1 to 10 peoples and 1 to 30 trades, and only those that were entered exist. Their order
  and number shape the empire. A name can't be listed twice.
- The census starts at the age of twelve. One person in ten is left-handed.
- Two streets of a town may share a name, as two Thieves Walks can with the trades "Thief, Thieves".
- Children live with their parents until twenty, and take the family name of the head of the house.
  Nobody changes their name at marriage.
- Grown siblings are of one people and generation, and partners of one trade and generation. A child's
  relatives elsewhere are aunts, uncles and cousins. The parents of grown people aren't recorded.
- If all of someone's partners would live in their own town, they get one more: the next person of
  their trade and generation beyond that town. Both sketches say "also deals with".

### The screen and the keys
- The screen is laid out for 80 by 24 or more. On a much smaller one, a sketch is cut short and
  doesn't scroll, though it prints whole. To make room for a note and the selected row, a sketch
  first loses the gaps between its paragraphs, and is then cut short.
- Under a filter, rows with no matches are dimmed and go last. The filter stays set while you move,
  and doesn't hide anyone's kin.
- Alt-Esc and Ctrl-Alt-C count as Alt with a key, so they close nothing and don't quit. Like any key,
  Alt with a key clears a notice and cancels a warning.
- Ctrl-C exits with 130, after printing the bookmarks. Like `q`, it waits for the keys before it.
  A signal or a closed terminal doesn't, and those keys are dropped.

### Bookmarks and notes
- Only people can be bookmarked or have a note. On a place, even a household, `e` says "Only a person
  can have a note."
- A note's stray spaces are dropped as in a seed, before its characters are counted, and a letter
  with its accents counts as one. A refused note stays in the box.
- Keeping a note bookmarks the person. An empty one removes only the note, and does nothing if there
  was none.
- `b` or `d` on a bookmark with a note only warns, in either view. If the very next key is the same,
  it removes both.

### The printout
- Bookmarks print in the order they were made, under the seed, peoples and trades that open their
  empire again.
- The lines under a sketch come after an empty line, aren't wrapped, and aren't on the screen. Someone
  who is named as a relative and as a partner gets a line for each.
- A note prints after its sketch's last line and an empty line, as "Note: " and the text, unwrapped.
- The players' copy has no "Note:" lines, nor the empty lines before them. Each empire's title ends
  in " (players' copy)".
- If standard output can't take the bookmarks, the exit code is 1.

### The players' view
- The view lasts through changes of empire. In a box or the form, `v` is a letter.
- In the view, `e` only says "Notes are hidden. Press v to show them.", even on a place.
- The warning that `q` gives there is "Notes aren't saved. Press v and q to print them, or q to lose
  them." It comes even if the only note was saved earlier. Any key but `q` cancels the warning, and
  works as usual.

### Opening a file
- `--open` takes lines that begin "- Seed:", "- Peoples:", "- Trades:" or "Note:", and "## " headings
  that end in a five-part number in brackets. It skips a sketch's own lines, once each, whatever they
  look like.
- An empire's three lines may come in any order, and a repeated one begins the next empire. A "#"
  heading is an empire's title only if that empire's seed is in the file.
- A note belongs to the last person above it, unless one of an empire's three lines comes between.
- Someone listed twice keeps their first place and their last "Note:" line. Two notes that differ
  only in stray spaces have the same words, and an empty "Note:" line gets the notice like any other.
- A line of only spaces is blank. The "-" or "Note:" that allows a line below a seed, a list or a
  note can't be indented. A skipped note may be wrapped, but one that's later replaced may not.
- `--open` refuses a file that can't be read as UTF-8, or has no person. With the first bad line's
  number, it refuses an empire that the form would, a person without a whole empire above, a number
  that opens nobody, a wrong name, and a note that has no person or that the box would refuse. After
  any refusal it shows no screen, writes nothing and exits with 1. With another option, it exits
  with 2.

### Saving
- Once the screen shows a change to the bookmarks or notes, the file holds exactly what quitting would
  print with the players' view off, which may be nothing. It's never half written, and two runs never
  share one. A run with no change makes no file and changes none.
- The notice after a change is "Bookmarked, and kept in bookmarks.md.", "Noted, and kept in
  bookmarks.md.", "Bookmark removed. Saved in bookmarks.md." or "Note removed. Saved in
  bookmarks.md.", with the real name. A notice has one row, so a long path is cut short.
- If the file can't be written, the change stands, the screen says "Can't keep the bookmarks in a
  file. They'll be printed when you quit.", and the next change tries again.
- The file is no longer the run's if I move, delete, replace or edit it, or if another run or program
  keeps it locked for a second when I make a change. Nor is an opened file whose folder can't be
  written. The change then starts a new file with all the bookmarks, under the first free name.
- A link given to `--open` is followed, and stays a link.
- A kill or a failing disk during a save can leave a hidden `.bookmarks-NUMBER.tmp`. By rule 7, no
  later run removes it. A kill while saving an opened FILE can leave a hidden `.FILE.….saving~`,
  which the next save of FILE removes, even in a later run.
