# Reviews

## 2027-01-08, of 44e7450

Four bugs, each seen in the built program. Below, ` / ` separates a script's rows.

### What I tried

- **Text:** CRLF, a byte-order mark, control characters, other kinds of space, words that look like tags or conditions, a file cut short, and a sheet or an export given as the script.
- **Files:** symbolic and hard links, pipes, an export onto the script, a full output, two windows saving in turn, and a file deleted while it's open. Four signals and a closed terminal all kept the unsaved text, and so did a hangup in the middle of a long search.
- **Editing:** 20 ways to move, copy and rename by hand, every cut and paste in place in two small scripts, and about 11,000 moves by cut and paste. In 448,000 generated runs of keys nothing panicked, and undo and redo restored every line and identifier.
- **Size:** a paste of 60,000 lines, a route of 10,000 choices, a menu of 5,000, a line of 200 KB, and 12 game facts with 1,000 entries. Nothing took over 2 s, but for 42,000 lines with 12 game facts, which opened in 4 s and used 1.5 GB, and typing 42 keys under the 200 KB line, which took 3 s.

### Bugs

**1. A condition with a no-break space is ignored, and reaches the player as words.**
- Input: `~ fact met / == a / [if not met] [if·met] Ann: Hi. / * [if not met] [if·met] Pay. -> END`, where `·` is U+00A0, which looks like any other space. U+3000, the space of a Japanese keyboard, does the same. So does `Ann: [if·met] Hi.`
- Right: both lines are obeyed, and so marked `×`, or else they're marked `!` and the export is refused. That's rule 8, and NOTES.md says that a bracket whose first word is `if` is a condition "however it's spaced".
- Seen: no mark. Play says `[if met] Ann: Hi.` and offers `[if met] Pay.` while `met` is false. The export succeeds, and the sheet has the speaker `[if met] Ann` and the choice `[if met] Pay.`

**2. Cutting text and pasting it straight back can give a line a new identifier.**
- Input: `~ fact met / == a / [if met] Bo: Yes. #id:L0001 / [if met] -> END / -> END / #next-id:L0002`. Press Down, Down, Right, Shift-Down, Ctrl-X, Ctrl-V and Ctrl-S.
- Or: `== dock / * No -> dock #id:L0001 / #next-id:L0002`. Select from just before the first `dock` to just before the second, and press Ctrl-X, Ctrl-V and Ctrl-S.
- Right: the text is just as it was, so the line is still L0001. Rule 6 says that only an overwrite renumbers a line, and README.md that an identifier stays with a line that's cut and pasted.
- Seen: in both, the line is saved as L0002, with no notice, so it has lost its recording. This is rare: 25 selections in my two scripts did it. Those that I looked at began inside one row and ended inside another, and just one of those rows had an identifier.

**3. A long route pushes the facts out of the side panel.**
- Input: on an 80×24 terminal, `~ fact met`, then 13 passages `== p0` to `== p12`, each with the one choice `* I will ask about it at the inn. -> pN` to the next, and then `== p13 / Ann: Here. / -> END`. Put the caret on `Ann: Here.`
- Right: the panel shows `Never met`. SPEC.md says that the editor shows which facts are always, sometimes or never true at the caret. NOTES.md lets the route be cut short, but not the facts.
- Seen: `Always -` and `Sometimes - …`, and then the route. `met` is nowhere in the panel, which doesn't scroll. With one-word choices this starts at 25 choices, and at 100 only the `Always` row is left. A dead end's message gets cut short in the same way.

**4. A line with a mistake is called reached, though no player gets past the choices above it.**
- Input: `~ fact met / == a / * Go -> END / [if mett] Ann: Hi.`, with the caret on row 4.
- Right: no route, since every player leaves by `Go`. SPEC.md and rule 1 say that a line that's called reachable has choices that get there.
- Seen: under the mistake, the panel says "Reached with no choices." Mend `mett`, and it says "Unreachable: no playthrough comes here." Comments and blank rows below choices also get the route and the facts of the menu. On the blank row of `* [if met] Hello -> END / / Ann: Stranger.`, where players come both with `met` and without, it's "Sometimes", but for any speech that's written there it's "Never".

### For the owner to decide

These follow README.md or NOTES.md, or aren't covered there, but could hurt a writer. I saw each of them.

A recording can be matched to the wrong line, or lose its line, with no warning:
- A line that's copied above its original in another editor, tag and all, takes the identifier. After `Ann: New. #id:L0001 / Ann: Hi. #id:L0001` is exported, L0001 is "New." Should a repeated tag be refused, or reported?
- A rescue file counts as a copy that's edited apart. After a hangup it had L0002 for `Bo: Lost.`, the next session exported L0002 for `Cy: Other.`, and copying the rescue over the script made it Bo's again. Should opening a script retire the identifiers in its rescue files?
- A file that has lost its end, and so its `#next-id:`, counts on from the highest tag that's left, so the lost lines' identifiers are given out again. Should tags without a counter get a warning?
- Words that are added after the tag in another editor, as in `Ann: Hello. #id:L0001 Come in.`, give the line a new identifier, and `#id:L0001` is exported among its words. A tab before the tag does the same. Should that be a mistake?

Others:
- Slips in a second condition are words. `[if a] [If b] Ann: Hi.` has the speaker `[If b] Ann`, and `* [if a] [not b] Go -> END` offers `[not b] Go`. A comment that's indented with U+00A0 is speech, if it has a colon. None is marked.
- A "Stuck after" route that's too long for the panel can't always be read elsewhere. Where a passage runs out for only some players, Ctrl-P on its last line, `[if not m] -> END`, plays just those who get out.
- A rename leaves a jump that can't be read, such as `-> dock // back` or `[if a or b] -> dock`, at the old name. It's marked `!` throughout.
- `x/m.dlg` and `y/m.dlg` both export to `m.json`, and the second replaces the first without asking.
- The sheet has `- well` and `=1+1` as written, which a spreadsheet may take for formulas, and a carriage return among the words unquoted, which may split the row.
- Above 12 facts, a passage that runs out isn't marked. The panel says so, but `--export` doesn't.
- A script can't be opened through a link that leads out of the working folder, even a link to a folder, and the error tells the writer to edit package.stet.

## 2027-01-08, a second review, of 5318170

Three more bugs, each seen in the built program. The first loses work but is rare, and the others are small. The code hasn't changed since the review above, so its findings stand, and aren't repeated here.

### What I tried

- **The screen:** completing in the middle of a line, moving by words, the rename form, and typing on into a question. In play, long transcripts, long menus and long names. Escape codes, emoji and Hindi in a line.
- **Keeping work:** a folder that's renamed, removed or replaced while its script is open, two scripts with one name, odd and very long file names, and suspending the editor and then closing its terminal, which kept the unsaved text.
- **Identifiers:** 46,000 generated sessions that add, delete, move, reword, comment out and copy lines in several ways each, with typos, saves and undos partway through a line. All came out as NOTES.md says. Pastes of up to 120,000 tagged lines lost their tags and nothing else.
- **The sheet:** 20,000 generated scripts with entries, game facts, odd spacing and names such as `if` and `entry`. Each sheet matched a player that I wrote from README.md.
- **Time:** in 10,000 lines with 12 facts, a key in speech took under 10 ms. Keys that change the flow add up: 20 of Alt-Down took 12 s, and 200 of Backspace 30 s. A session of 24,000 keys in a small script averaged under 1 ms a key.

### Bugs

**1. A hangup loses the unsaved text if the working folder can't take the rescue file.**
- Input: in a folder `story`, open `s.dlg`, which is `== a / Ann: Hi. / -> END`, and type ` One.` after `Hi.` From another shell, remove `story` and make it again with the same `s.dlg`, as restoring a backup would. Press Ctrl-S, and then close the terminal.
- Or: open a script by its full path from another folder, remove that other folder, type, and close the terminal. Or type and close the terminal in a script whose name is 250 bytes long.
- Right: the text is kept somewhere. That's rule 7, and NOTES.md names only a kill and a power cut as losing what wasn't saved.
- Seen: in all three, no file in those folders has the new text. In the first, Ctrl-S says `Not saved: "s.dlg": no such file or folder`, though the file is there, and there's no key to save it elsewhere. In the other two Ctrl-S works, so nothing warns the writer. I couldn't try a read-only working folder, since I ran as root.

**2. Completing `not` or `and` in front of a fact erases the fact.**
- Input: `~ fact met / ~ fact coin / == a / [if met] Ann: Hi. / -> END`. Put the caret just before the `met` on row 4, type `no`, and press Tab to take the `not` that's offered. Or type `coin a` there, and press Tab.
- Right: `[if not met]`, or `[if coin and met]`. The writer is adding a word in front of the fact, and neither word can stand in for one. Rule 7 says that I don't lose what I've typed.
- Seen: `[if not ]` and `[if coin and ]`. The line is marked `!`, and Ctrl-Z brings the fact back.

**3. Ctrl-Left and Ctrl-Right can't get past a no-break or a wide space.**
- Input: `== a / Ann: Bonjour·! Ça va·? Oui. / -> END`, where `·` is U+00A0, as French is ordinarily written. Press Down, and Ctrl-Right ten times. Or press End on that row, and Ctrl-Left ten times. U+3000, in a Japanese line, stops Ctrl-Right too.
- Right: each press moves by a word, as the help says.
- Seen: the caret stays just after `Bonjour`, or just before `?`, however often the key is pressed.

### For the owner to decide

These follow README.md or NOTES.md, or aren't covered there, but could hurt a writer. I saw each of them.

Work can be lost:
- A question takes the first letter that answers it, even from a writer who's still typing. With the file changed by another program, Ctrl-S and then ` Then go on.` saved over that program's passage at the `o` of "go", kept no copy of it, and dropped ` Then go`. After a stray Ctrl-Q, the `n` of ` Then` quit and discarded the changes. Should those answers need Enter, or keep the version that's lost?
- `x/m.dlg` and `y/m.dlg` share their rescue files. After a hangup in the first, opening the second says "An earlier session left unsaved changes in m.dlg.1.unsaved", which holds the first one's text. Putting it back would replace the wrong script.
- `--export --out` replaces another script with JSON, without asking.
- A script that's named in a folder that doesn't exist opens as a new one, and the writer only learns that it can't be saved at the first Ctrl-S.

A recording can be matched to the wrong line, or lose its line, with no warning:
- A blank row keeps an erased line's identifier, even through an export. Erase `Ann: Hi.`, L0001, and export, and L0001 is gone from the JSON. Come back to that row and type `Bo: Other.`, and that's exported as L0001. Should an export retire it?
- Selecting the whole script and pasting it back from another program, such as a spelling checker, renumbers every line, even those whose words and tags are unchanged.
- Pasting `Bo: New. / Ann: Hi.` from another program over the selected `Ann: Hi.` gives Bo its identifier, and Ann a new one.

Others:
- Retyping `== dock` as `== inn`, and then the old `== inn` as `== tavern`, sends the old inn's jumps to the dock's passage, with no mark on them and no notice. Only Ctrl-R says that no jumps followed.
- A jump that's on the clipboard doesn't follow a rename, and is pasted with the old name.
- Undoing the cut of a line leaves the caret at the start of the row below, so what's typed next goes into another line.
- At 80 columns, the playthrough's panel cuts a fact's name to 14 characters, so `talked_to_maren_once` and `talked_to_maren_twice` look the same.
- These are exported and listed for recording, with no mark: `Ann:` with no words, `TODO: rewrite`, a `// note` or a `-> dock` at the end of speech, and `Ann [radio: faint]: Hello.`, whose speaker is `Ann [radio`.
- A file whose rows end with a carriage return alone is read as one row. If it begins with a comment, `--export` and `--sheet` succeed, with no lines.
- The rescue file of a script that only its owner can read (mode 600) can be read by everyone (644).
