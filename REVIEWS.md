# Reviews

## 2027-01-09, at 8ff7856
Two bugs, both in opening an edited cast. Neither changes the opened file.

Below, "the cast" is the sample empire's printout of Taiwili Pokanga (1.1.48.36.1) and then Fiandir
Ciavith (2.42.32.36.3), with the note "Has the map." on Fiandir.

### Bugs
1. **A removal goes to a new file, and the screen doesn't say so.**
   - Input: cast.md is the cast plus a line "My plans", and an older bookmarks.md is in the folder.
     Run `--open cast.md`, and press `d` and `q`.
   - Right: the screen names bookmarks-2.md. README.md says that the first change to an edited file
     puts the cast in a new one, and "The screen says which file has it."
   - Seen: bookmarks-2.md is made, and nothing names it, on the screen or after leaving. `d` gives no
     notice at all, just as when it saves to cast.md. So Taiwili seems gone, and is back the next time
     cast.md is opened. Removing with `b` says only "Bookmark removed.", and emptying a note only
     "Note removed." `d` is as silent when another run has changed the file first, or when the file
     is edited after the screen has said "kept in cast.md".
2. **A note under an indented heading replaces the note of the person above.**
   - Input: the cast, an empty line, " ## Plans" with one space before it, an empty line and
     "Note: Buy snacks." Open it and quit. "   # Plans" does the same.
   - Right: Fiandir's note is "Has the map." Markdown allows three spaces before a heading, and
     NOTES.md says that a note under a "#" or "##" heading of the user's own is skipped.
   - Seen: his note is "Buy snacks.", with no warning, in the printout and in the next save. And with
     one space before "## Fiandir…" in the plain cast, he is dropped and Taiwili gets "Has the map."

### For the owner to decide
Each was seen, and follows README.md or NOTES.md, but could hurt a user.
- **Should leaving in the players' view warn of unsaved notes?** With the folder deleted, keep a note.
  The screen says "They'll be printed when you quit." After `v` and `q` the note is nowhere, there's
  no warning, and the exit code is 0.
- **Should an edited players' copy open in the view?** One more empty line at its end, or CR LF line
  ends, and the first screen shows a secret, though the title still says "(players' copy)".
- **Should `--open` say what it skipped or replaced?** The opened file is left alone, but the printout
  and the new file differ from it, with no warning:
  - With " - dead" after Fiandir's heading, he and his note are dropped.
  - With "###" for his "##", he is dropped and Taiwili gets his note.
  - A note under "### Plans", or under "Plans" underlined with "=====", replaces his.
  - Of two "Note:" lines under him, the first is dropped. A note that an editor has wrapped keeps
    only its first line.
- **Is README.md's warning enough for `--open cast.md > cast.md`?** It empties the cast. If earlier
  changes were saved in cast.md, there's no other copy. The message is "There is no person in it."

### What was tried
All with the built program, in tmux. Nothing else went wrong.
- Opening through links, a hard link, a process substitution and odd or 250-letter names. A file cut
  short, doubled, or quoted inside itself. One moved, deleted, touched or relinked during the run.
  Two runs on one file. A folder, a pipe or a dangling link named bookmarks.md. A link of that name
  is refused by `--open`, as README.md says, and `--open /dev/stdin` says that it can't use the
  terminal.
- Leaving by `q`, SIGTERM, SIGHUP, SIGINT and `kill -9`, in both views. In the players' view, a closed
  window, also while suspended, and a full standard output. No players' copy had a secret or a note,
  and the file had both.
- Seeds, lists and notes that look like headings or notes, printed and opened again in both views.
  Pasted lines, emoji, and notes of 200 and 201 wide characters. Screens from 1 by 1 to 300 by 100.
- With 10 peoples and 30 trades, one match among five million was followed down, and every table
  added up. In printouts, 273 siblings and partners all named back, and told the same story.
- Casts of 300 opened in 8 to 12 s, or 15 s with the longest lists, where README.md suggests 6 s.
  Keeping a note in them took 0.03 s.

Not tried: read-only files and folders, since the review ran as root, and the instant between a
save's look at its file and its replacing it, which README.md names as a gap.
