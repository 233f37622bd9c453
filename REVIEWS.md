# Reviews

## 2027-01-08, of 44e7450

Four bugs, each seen in the built program. Below, ` / ` separates a script's rows.

### What I tried

- **Text:** CRLF, a byte-order mark, control characters, other kinds of space, words that look like tags or conditions, a file cut short, and a sheet or an export given as the script.
- **Files:** symbolic and hard links, pipes, an export onto the script, a full output, two windows saving in turn, and a file deleted while it's open. Four signals and a closed terminal all kept the unsaved text, and so did a hangup in the middle of a long search.
- **Editing:** 20 ways to move, copy and rename by hand, every cut and paste in place in two small scripts, and about 11,000 moves by cut and paste. In 448,000 generated runs of keys nothing panicked, and undo and redo restored every line and identifier.
- **Size:** a paste of 60,000 lines, a route of 10,000 choices, a menu of 5,000, a line of 200 KB, and 12 game facts with 1,000 entries. Nothing took over 2 s, but for 42,000 lines with 12 game facts, which opened in 4 s and used 1.5 GB, and typing 42 keys under the 200 KB line, which took 3 s.

### Bugs

**1. A condition with a no-break space is ignored, and reaches the player as words.**
- Input: `~ fact met / == a / [if not met] [if·met] Ann: Hi. / * [if not met] [if·met] Pay. -> END`, where `·` is U+00A0, which looks like any other space. U+3000, the space of a Japanese keyboard, does the same. So does `Ann: [if·met] Hi.`
- Right: both lines are obeyed, and so marked `×`, or else they're marked `!` and the export is refused. That's rule 8, and NOTES.md says that a bracket whose first word is `if` is a condition "however it's spaced".
- Seen: no mark. Play says `[if met] Ann: Hi.` and offers `[if met] Pay.` while `met` is false. The export succeeds, and the sheet has the speaker `[if met] Ann` and the choice `[if met] Pay.`

**2. Cutting text and pasting it straight back can give a line a new identifier.**
- Input: `~ fact met / == a / [if met] Bo: Yes. #id:L0001 / [if met] -> END / -> END / #next-id:L0002`. Press Down, Down, Right, Shift-Down, Ctrl-X, Ctrl-V and Ctrl-S.
- Or: `== dock / * No -> dock #id:L0001 / #next-id:L0002`. Select from just before the first `dock` to just before the second, and press Ctrl-X, Ctrl-V and Ctrl-S.
- Right: the text is just as it was, so the line is still L0001. Rule 6 says that only an overwrite renumbers a line, and README.md that an identifier stays with a line that's cut and pasted.
- Seen: in both, the line is saved as L0002, with no notice, so it has lost its recording. This is rare: 25 selections in my two scripts did it. Those that I looked at began inside one row and ended inside another, and just one of those rows had an identifier.

**3. A long route pushes the facts out of the side panel.**
- Input: on an 80×24 terminal, `~ fact met`, then 13 passages `== p0` to `== p12`, each with the one choice `* I will ask about it at the inn. -> pN` to the next, and then `== p13 / Ann: Here. / -> END`. Put the caret on `Ann: Here.`
- Right: the panel shows `Never met`. SPEC.md says that the editor shows which facts are always, sometimes or never true at the caret. NOTES.md lets the route be cut short, but not the facts.
- Seen: `Always -` and `Sometimes - …`, and then the route. `met` is nowhere in the panel, which doesn't scroll. With one-word choices this starts at 25 choices, and at 100 only the `Always` row is left. A dead end's message gets cut short in the same way.

**4. A line with a mistake is called reached, though no player gets past the choices above it.**
- Input: `~ fact met / == a / * Go -> END / [if mett] Ann: Hi.`, with the caret on row 4.
- Right: no route, since every player leaves by `Go`. SPEC.md and rule 1 say that a line that's called reachable has choices that get there.
- Seen: under the mistake, the panel says "Reached with no choices." Mend `mett`, and it says "Unreachable: no playthrough comes here." Comments and blank rows below choices also get the route and the facts of the menu. On the blank row of `* [if met] Hello -> END / / Ann: Stranger.`, where players come both with `met` and without, it's "Sometimes", but for any speech that's written there it's "Never".

### For the owner to decide

These follow README.md or NOTES.md, or aren't covered there, but could hurt a writer. I saw each of them.

A recording can be matched to the wrong line, or lose its line, with no warning:
- A line that's copied above its original in another editor, tag and all, takes the identifier. After `Ann: New. #id:L0001 / Ann: Hi. #id:L0001` is exported, L0001 is "New." Should a repeated tag be refused, or reported?
- A rescue file counts as a copy that's edited apart. After a hangup it had L0002 for `Bo: Lost.`, the next session exported L0002 for `Cy: Other.`, and copying the rescue over the script made it Bo's again. Should opening a script retire the identifiers in its rescue files?
- A file that has lost its end, and so its `#next-id:`, counts on from the highest tag that's left, so the lost lines' identifiers are given out again. Should tags without a counter get a warning?
- Words that are added after the tag in another editor, as in `Ann: Hello. #id:L0001 Come in.`, give the line a new identifier, and `#id:L0001` is exported among its words. A tab before the tag does the same. Should that be a mistake?

Others:
- Slips in a second condition are words. `[if a] [If b] Ann: Hi.` has the speaker `[If b] Ann`, and `* [if a] [not b] Go -> END` offers `[not b] Go`. A comment that's indented with U+00A0 is speech, if it has a colon. None is marked.
- A "Stuck after" route that's too long for the panel can't always be read elsewhere. Where a passage runs out for only some players, Ctrl-P on its last line, `[if not m] -> END`, plays just those who get out.
- A rename leaves a jump that can't be read, such as `-> dock // back` or `[if a or b] -> dock`, at the old name. It's marked `!` throughout.
- `x/m.dlg` and `y/m.dlg` both export to `m.json`, and the second replaces the first without asking.
- The sheet has `- well` and `=1+1` as written, which a spreadsheet may take for formulas, and a carriage return among the words unquoted, which may split the row.
- Above 12 facts, a passage that runs out isn't marked. The panel says so, but `--export` doesn't.
- A script can't be opened through a link that leads out of the working folder, even a link to a folder, and the error tells the writer to edit package.stet.
