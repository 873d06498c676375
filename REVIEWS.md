# Reviews

## 2027-01-09, at 8ff7856
Two bugs, both in opening an edited cast. Neither changes the opened file.

Below, "the cast" is the sample empire's printout of Taiwili Pokanga (1.1.48.36.1) and then Fiandir
Ciavith (2.42.32.36.3), with the note "Has the map." on Fiandir.

### Bugs
1. **A removal goes to a new file, and the screen doesn't say so.**
   - Input: cast.md is the cast plus a line "My plans", and an older bookmarks.md is in the folder.
     Run `--open cast.md`, and press `d` and `q`.
   - Right: the screen names bookmarks-2.md. README.md says that the first change to an edited file
     puts the cast in a new one, and "The screen says which file has it."
   - Seen: bookmarks-2.md is made, and nothing names it, on the screen or after leaving. `d` gives no
     notice at all, just as when it saves to cast.md. So Taiwili seems gone, and is back the next time
     cast.md is opened. Removing with `b` says only "Bookmark removed.", and emptying a note only
     "Note removed." `d` is as silent when another run has changed the file first, or when the file
     is edited after the screen has said "kept in cast.md".
2. **A note under an indented heading replaces the note of the person above.**
   - Input: the cast, an empty line, " ## Plans" with one space before it, an empty line and
     "Note: Buy snacks." Open it and quit. "   # Plans" does the same.
   - Right: Fiandir's note is "Has the map." Markdown allows three spaces before a heading, and
     NOTES.md says that a note under a "#" or "##" heading of the user's own is skipped.
   - Seen: his note is "Buy snacks.", with no warning, in the printout and in the next save. And with
     one space before "## Fiandir…" in the plain cast, he is dropped and Taiwili gets "Has the map."

### For the owner to decide
Each was seen, and follows README.md or NOTES.md, but could hurt a user.
- **Should leaving in the players' view warn of unsaved notes?** With the folder deleted, keep a note.
  The screen says "They'll be printed when you quit." After `v` and `q` the note is nowhere, there's
  no warning, and the exit code is 0.
- **Should an edited players' copy open in the view?** One more empty line at its end, or CR LF line
  ends, and the first screen shows a secret, though the title still says "(players' copy)".
- **Should `--open` say what it skipped or replaced?** The opened file is left alone, but the printout
  and the new file differ from it, with no warning:
  - With " - dead" after Fiandir's heading, he and his note are dropped.
  - With "###" for his "##", he is dropped and Taiwili gets his note.
  - A note under "### Plans", or under "Plans" underlined with "=====", replaces his.
  - Of two "Note:" lines under him, the first is dropped. A note that an editor has wrapped keeps
    only its first line.
- **Is README.md's warning enough for `--open cast.md > cast.md`?** It empties the cast. If earlier
  changes were saved in cast.md, there's no other copy. The message is "There is no person in it."

### What was tried
All with the built program, in tmux. Nothing else went wrong.
- Opening through links, a hard link, a process substitution and odd or 250-letter names. A file cut
  short, doubled, or quoted inside itself. One moved, deleted, touched or relinked during the run.
  Two runs on one file. A folder, a pipe or a dangling link named bookmarks.md. A link of that name
  is refused by `--open`, as README.md says, and `--open /dev/stdin` says that it can't use the
  terminal.
- Leaving by `q`, SIGTERM, SIGHUP, SIGINT and `kill -9`, in both views. In the players' view, a closed
  window, also while suspended, and a full standard output. No players' copy had a secret or a note,
  and the file had both.
- Seeds, lists and notes that look like headings or notes, printed and opened again in both views.
  Pasted lines, emoji, and notes of 200 and 201 wide characters. Screens from 1 by 1 to 300 by 100.
- With 10 peoples and 30 trades, one match among five million was followed down, and every table
  added up. In printouts, 273 siblings and partners all named back, and told the same story.
- Casts of 300 opened in 8 to 12 s, or 15 s with the longest lists, where README.md suggests 6 s.
  Keeping a note in them took 0.03 s.

Not tried: read-only files and folders, since the review ran as root, and the instant between a
save's look at its file and its replacing it, which README.md names as a gap.

## 2027-01-09, a second look, at 27de16d
Two more bugs. "The cast" is as above. The code is as the first review saw it, so its bugs stand.

### Bugs
1. **Alt and a letter in the note box throws the note away, and can delete a person from the file.**
   Alt-B moves back a word in a shell, and is what Option-← sends in many Mac terminals.
   - Input: cast.md is the cast. Run `--open cast.md`, press Enter and `e`, type "Owes the guild ten
     crowns", and press Alt-B.
   - Right: the cursor moves or nothing happens, and Taiwili stays. README.md says that Esc cancels
     the box and `b` bookmarks. Neither was pressed, and rule 12 lets a save lose only what I removed.
   - Seen: the box closes, the typed words are gone, and the screen says "Bookmark removed." Taiwili
     is no longer in cast.md or the printout, and no other file has her.
   - In the list, Alt-D in her box removes her from cast.md with no notice. Letters typed after such
     a key are commands: ↓, `e`, Alt-B and the start of the word "hidden" delete Fiandir and his note.
   - In the opening form, Alt-B or Alt-Backspace quits with 0, and the typed lists are lost.
   - main.stet chooses to keep a key that quickly follows Esc. Neither README.md nor NOTES.md gives
     this cost.
2. **A cast whose "- Trades:" line has been wrapped opens as different people, with no warning.**
   The sample's line has 114 characters, and sketches wrap at 78, so any reflow of the file breaks it.
   - Input: the cast, reflowed at 80 columns by Vim's `gq`. It's enough to wrap this one line, which
     Markdown shows just as before. Open it.

         - Trades: farmer, weaver, fisher, carter, miner, brewer, smith, midwife, scribe,
           beekeeper, mapmaker, bell founder

   - Right: Taiwili is a left-handed bell founder of Farmers Close, as the file still says, or else
     the file is refused. SPEC.md has a person the same whatever route led there. NOTES.md says that
     other lines are skipped, but not that skipping one can change who people are.
   - Seen: the last three trades are dropped. She is "A carter" of Weavers Close, no longer
     left-handed, with other partners and another venture. Fiandir's partners change too. That is
     what's printed, and what the next change saves in bookmarks.md. The opened file is left alone.
   - Of 40 random people, each alone in such a file, 27 opened changed and 13 were refused. So it's
     small casts that get through.

### For the owner to decide
- **Should a line break in the form's lists separate names?** Paste "Elves", "Giants" and "Dwarves"
  on three lines. The form shows three lines, and the empire has one people, "Elves Giants Dwarves".
- **Should `n` show the empire that's open?** After visiting a bookmark in an earlier empire, the form
  still has the later one's seed and lists, so Enter leaves the empire that was on the screen.

### What was tried
All with the built program, in tmux. Nothing else went wrong.
- Clicks, the wheel, Tab, Ctrl keys and pastes of up to 1 MB in the note box. A paste, a click or a
  resize after a warning. Odd numbers for `g`. Backspace through 91 steps of a random walk.
- Long and Chinese names at 80 by 24, where sketches and the kin list fitted. Twenty casts with
  joiners, accents and odd spaces in their seeds, lists and notes opened to the same text.
- Closed standard streams, no TERM, the C locale, limits on file size and open files, a locked cast,
  odd folder names, and a cast followed by a million other lines.
- SIGQUIT prints the bookmarks. SIGUSR1 and SIGALRM don't, though the file has them.

Still not tried: read-only files and folders, and the race that README.md names.
