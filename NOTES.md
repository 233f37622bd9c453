# Notes

## Rules that must always hold
1. If the editor says that my line can be reached, following its route exactly, from a new game, gets there.
2. If it says that my line is unreachable, no player will ever see it, in any order of conversations, whatever the game does between them.
3. A fact that it calls always or never true at the caret is so for every player who gets there, on any visit.
4. Wherever a player can get stuck, it shows me a dead end. Every conversation has to be able to end.
5. Renaming a passage changes every jump and entry that led to it and nothing else, whichever keys I use to spell the new name. The exception is that jumps follow neither of two headings with one name. Writing a new heading never changes another line.
6. A spoken line keeps its identifier when I reword it, move it, add words after its tag in another editor, cut any selection and paste it straight back, or close the script and open it again. Only an overwrite renumbers one, to keep rule 9. A copy gets one that no line has had, so no recording is ever matched to the wrong line.
7. I don't lose what I've typed unless I say so. No text that I type or paste answers a question, so none overwrites a file or discards my changes.
8. A condition that I write on speech or a choice, however it's spaced, is either obeyed or marked as a mistake. It never reaches the player as words, and nor does a tag.
9. However two windows take turns to save one file, no identifier that's been saved for one line is ever saved for another.
10. Whatever the editor saves, it reads back as the same script.
11. Printing a sheet creates and changes no file.
12. Up to 12 facts, a sheet lists exactly the lines that a player can hear or choose, once each.
13. A sheet that would list an identifier that isn't in the file yet is refused, until the script has been saved or exported.

## Other rules

### Reading a script
- Speech needs a speaker. Any other prose is marked as a mistake.
- A bracket whose first word is `if` counts as a condition however it's spaced, as in `[ if met ]`, and even if it's never closed.
- In a condition, and on the way to one, any of Unicode's White_Space characters counts as an ordinary space. A zero-width space isn't one of them. After a line's last condition, a no-break or wide space belongs to the speaker or the words, and before `*`, `->` or `~` it makes a mistake.
- `~ fact` and `~ game` can stand on any row. Of two declarations of one fact, the first says whether it's the game's.
- An entry that's marked `!` doesn't count, so a script with no others plays its first passage once. An entry to a missing passage does count, and is a dead end.

### Marks, the side panel and play
- A line with a condition counts as reached only when that holds, and a choice when it's offered. The facts shown are those from just before the line takes effect. If its condition never holds, they're those of the players who pass it by.
- A comment, a blank row or a line marked `!` isn't played, so it shows the route and the facts of the place where it stands. Just below a group of choices, that place is the choices themselves, so the row is called reached even if no player gets past them.
- A loop with no way out is a dead end even if it's meant to go round for ever. It's marked at each choice that can trap a player who could still have stopped, and at each entry that can start a conversation that can never stop. With no entries, the first heading takes that mark. Being able to talk again for ever is no dead end, and nor is having no entry left to open.
- With entries or game facts, a row above the first passage that isn't an entry stands for the time between conversations. It shows the facts that a player can have then, counting what the game may flip once the story is over.
- The side panel's title is "Between conversations" on those rows and on entries, with no identifier, even if the script has no facts. Above 12 facts, where the panel shows none, only an entry has that title.
- A route lists each change that the game makes, each entry that's started and each choice. Between conversations, a playthrough offers the open entries and then a flip of each game fact, and Backspace takes those back like choices. With game facts but no entries, routes and the transcript show the start of the first passage as they would an entry, with its heading's line.
- In the side panel, a mark's message and the facts come first, and are only cut if they alone don't fit. The blank rows around them go before that. Routes get the rows that are left, if any, and show `…` where they're cut. A line's route can be read in full at the top of the playthrough, with Page Up.
- Ctrl-P on an entry selects it among those on offer. On any other row above the first passage it begins a new game, and `f` goes on to any later times between conversations.

### Renaming
- Completing, moving, selecting or cutting a selection within a heading's row, saving, and undoing or redoing its keys don't end its change.
- A choice with a condition among its words follows a rename, and so does an entry that's marked `!` but can be read.
- Splitting a heading's name, or pasting a line break with part of it, is retyping it. A pasted heading is a new one. No jumps follow a name that's retyped while two headings are run together on one row.
- When one of two headings with the same name is renamed, the jumps lead to the other. Ctrl-R says so.
- Ctrl-R renames the nearest row at or above the caret that begins with `==`, even if its name is malformed.
- An undo or redo that stops partway through an earlier change to a heading takes that change up again, with the jumps that it had.

### Identifiers and tags
- Erasing a line's words and typing others on the same row is rewording. So is typing new words after its `Ann: ` or `* `, even if the old ones are then split off. If the row is still blank when the script is closed, its identifier is retired.
- When a line is split, the part with its speaker keeps the identifier. When two are joined, the first keeps its own, and the second gets its own back if, in that session, it's split off or the first is erased from in front of it. Until then its words can only be added to at the end, and cutting it out of that row makes it a new line.
- An identifier goes with a line's words, and not with a condition in front of them. A line that's moved in behind another's condition keeps its own.
- A copied line whose original row has been deleted is pasted as a move. A row that's pasted from another program never brings an identifier, and loses the tag that would be its own in a file.
- A tag is `#id:L` and all the digits that follow. The last one in speech or a choice is the line's own, wherever it stands. It leaves the words, along with one space or tab before it, and the next save puts it at the end.
- The last identifier is `L999999999999998`. A script that has given out a higher one, or would need one for an untagged line, is refused, with the line named and the file left alone. So is saving over such a script, and so is a key or an overwrite that needs one more. A tag of more than 15 digits is refused if it's the last tag in speech, or the last in a choice and before its arrow. Anywhere else it's just text.
- On a line that isn't speech or a choice, only a tag at the end, after a space, counts. Words that are added after a choice's `-> name` and tag make it a mistake, but it keeps its identifier. A row that ends with a space and a bare `#id:` has no identifier yet, whatever other tags it has.
- Any line but a comment that has `#id:` or `#next-id:` left in it is a mistake that says to remove that, before any other. It keeps its identifier meanwhile.

### Files
- A save doesn't ask about another program's changes if both versions read the same. Files are saved as UTF-8 with LF line endings.
- A line that had no tag when I opened the script keeps the identifier that it got then through an overwrite, if the other version has that on the very same text. If not, it's renumbered like a new line. A line that another editor added without a tag hasn't used an identifier.
- An overwrite that can't be written has still renumbered its lines, and says so. One on the way out says so on the terminal.
- A sheet gives each line the identifier, speaker and words that the export does. It's UTF-8, and every row ends with a line feed. A field with a comma or a double quote goes in double quotes, with its own quotes doubled. Words are never altered for a spreadsheet's sake, even if they begin with `=` or `-`, and a carriage return among them isn't quoted.
- If a script can't be read or is refused, or its sheet can't be written out in full, `--sheet` gives the reason on standard error and status 1. A refusal prints no sheet. `--sheet` with `--export` or `--out` is a usage error, with status 2.
- A script that's a symbolic link in the working folder can't be opened if it leads out of that folder.
