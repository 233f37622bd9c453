# dialogue

A terminal editor for a game's branching conversations. Beside the script, it shows which facts are always, sometimes or never true at the caret, and some choices that get a player there. It marks unreachable lines and dead ends as you type, completes names, and plays from any reachable line.

    stet build -o tmp/dialogue
    tmp/dialogue examples/ferry.dlg

examples/nightfall.dlg is a second sample, with several conversations. A file that doesn't exist yet starts a new script.

## Writing

    ~ fact met
    ~ fact has_coin

    == dock
    [if not met] Ferryman: You're not on my list.
    ~ set met
    * [if has_coin] Here's your coin. -> END
    * [if not has_coin] I'll look for one. -> reeds

    == reeds
    // A comment.
    Narrator: Something glints in the mud.
    ~ set has_coin
    -> dock

With no entries, play begins at the first passage, with every fact false, and `-> END` finishes it. `~ clear` makes a fact false again. Choices in a row are offered together, and if none is open, play goes on below them. A condition such as `[if met and not has_coin]` can go before speech, a choice, a jump, an entry, `~ set` or `~ clear`, or just after a choice's `*`. Several can stand in a row, and all have to hold. In and between conditions, a no-break, wide or other Unicode space counts as an ordinary one. An `[if ` anywhere else in speech or a choice is a mistake. Other brackets, as in `Ann: [sighs] Well.`, are just words, unless they come first in the line or straight after the `*`.

### Several conversations

    ~ fact met
    ~ game night
    ~ entry dock
    [if night and met] ~ entry inn

`~ entry inn` says that a conversation can start at the passage `inn`, while the entry's conditions hold. Entries go above the first heading, can't name `END`, and may share a passage. With them, play begins between conversations, with every fact false. The player may start any open entry, any number of times, and `-> END` returns there with the facts kept. Once no entry can open, the story is over. No conversation follows a dead end.

`~ game night` declares a fact that the game may make true or false before each conversation, even in a script with no entries. During one, only `~ set` and `~ clear` change it.

On an entry, and wherever else the side panel shows the facts between conversations, its title is "Between conversations". A route lists each change that the game makes, each entry that's started and each choice. Between conversations, a playthrough offers the open entries and then a flip of each game fact, and Backspace takes those back like choices. Ctrl-P on an entry begins with it on offer, and on any other row above the first passage it begins a new game.

### Marks and keys

**The limit is 12 facts,** counting the game's. Up to that, every combination that can occur is tried, in every order of conversations, so the answers are exact. Above it you can still edit and export, but no line is called reachable or unreachable, and there's no playthrough.

| Mark | Meaning |
|-|-|
| `×` | No playthrough plays this line. |
| `■` | A dead end: a passage that can run out, a jump or an entry to a missing passage, or a choice or an entry that can lead into a loop with no way out. With no entries, the first heading stands in for one. |
| `!` | A mistake, such as an undeclared fact. Play skips the line. |

| Key | Action |
|-|-|
| F1 | Show all the keys, and how to write a script |
| Tab | Complete the name of a passage, a fact or a speaker |
| Ctrl-P | Play from the caret. There, `f` tries the other facts that a player could arrive with |
| Ctrl-N, Ctrl-G | Go to the next mark, or to where this line jumps |
| Ctrl-R | Rename this passage, and every jump and entry to it. You can also retype its heading, as below |
| Ctrl-X, Ctrl-C, Ctrl-V | Cut, copy and paste the line, or what's selected with Shift and the arrows |
| Alt-Up, Alt-Down | Move lines |
| Ctrl-Z, Ctrl-Y | Undo, redo |
| Ctrl-S, Ctrl-E, Ctrl-Q | Save, export, quit |

Saving or exporting asks before it replaces another program's changes, and Ctrl-O overwrites them. Quitting asks about unsaved changes: Ctrl-S saves them, and Ctrl-T throws them away. Escape or Ctrl-C goes back. Any other key, or a paste, leaves the question open and changes nothing.

## When jumps follow a heading

An entry follows its passage exactly as a jump does. Writing or retyping a heading is one change, from the first key that alters its row until the caret leaves that row, you cut the line with nothing selected, or you edit another line. Completing, moving, selecting or cutting a selection within the row, saving, and undoing or redoing those keys don't end it.

- The jumps that led to the passage before the change began follow it, and no others. A new heading has none, and a name that a heading only has along the way brings none with it.
- If you leave the row and come back, that's a new change, and every jump that leads there by then follows.
- Ctrl-R is always a change of its own. Every jump that leads to the passage at that moment follows.
- While the name is malformed or taken, the jumps wait at the old one, even if the caret leaves the row. They follow once it's mended, by typing or by Ctrl-R, unless you edit another line first.
- No jumps follow a heading that starts out with the same name as another, as a copy does.

## Identifiers and export

Each spoken line and choice has an identifier such as `L0007`. It stays with the line when that's reworded, moved, or cut and pasted. A copy gets a new one, and a deleted line's is retired. The script's file is plain text, with `#id:` tags and a `#next-id:` line that the editor hides. Leave those in if you use another editor, but **remove the tag from a line that you copy by hand,** or the upper of the two keeps it.

You can add words after a tag. The last tag in speech or a choice is its own, wherever it stands. It leaves the words, along with one space or tab before it, and the next save puts it at the end. Any `#id:` or `#next-id:` that's still left in such a line is a mistake, and the line keeps its identifier while you remove it.

If you save over another window's changes, any identifier that you've both given out since you last opened or saved the file is replaced, on your line, by one that neither has used. The notice says how many lines were renumbered. **Copies of a script that are edited apart and merged elsewhere can clash,** since each counts on from the same number.

**The last identifier is `L999999999999998`.** A script that has given out a higher one, or would need one for an untagged line, is refused, with the line named and the file left alone. So is saving over such a script. Once the last one is used, a key or an overwrite that needs another is refused.

Ctrl-E saves the script and writes NAME.json in the working folder, or the file that `--out` names. `--export` does that without opening the editor:

    cp examples/ferry.dlg tmp/
    tmp/dialogue tmp/ferry.dlg --export --out tmp/ferry.json

The export is `{"facts": […], "passages": [{"name", "steps": […]}]}`. Each step has a `type`, and a list `when` of `{"fact", "value"}` tests that all have to pass.

| `type` | Other fields |
|-|-|
| `say` | `id`, `speaker`, `text` |
| `choice` | `id`, `text`, `to` |
| `jump` | `to` |
| `set` | `fact`, `value` |

A script with entries also has `"entries": [{"to", "when"}]`, and one with game facts has `"game_facts": [names]`, both in written order. `facts` lists both kinds of fact.

## The recording sheet

`--sheet` prints the lines to record on standard output, as CSV. It needs no terminal and changes no file, so it works in a read-only folder.

    tmp/dialogue tmp/ferry.dlg --sheet > tmp/ferry.csv

The first row is `id,speaker,passage,text`. Each spoken line and choice follows in written order, with the identifier, speaker and words that the export gives it, and its passage's name. A choice's speaker is empty. Lines marked `×` are left out, and above 12 facts none is. A field with a comma or a double quote goes in double quotes, with its own quotes doubled. The output is UTF-8, and every row ends with a line feed.

A script that can't be read, or that the export refuses, gives the reason on standard error, no sheet, and status 1. **So does one in which a line to be listed has no saved identifier yet,** as after you add or copy a line in another editor, and in the samples as they come. That identifier could still go to another line, so save or export the script first. `--sheet` with `--export` or `--out` is a usage error, with status 2.

## How sure it is

### The story

The editor turns a script into a graph of its entries, choices, jumps and changes of fact, the game's included, and notes where each line is in it. **Proved,** for that graph, in any script of up to 12 facts:
- A line is marked `×` exactly when no playthrough plays it. Only headings, and lines that play doesn't skip, get that mark.
- Every line that's played has a route, and a player who follows just that from a new game gets there, with each fact flipped the way that it says.
- Always, sometimes and never are exactly right at the caret, over all playthroughs.
- A passage is marked as running out exactly when a player can run out of it.
- A choice or an entry is marked as leading into a loop exactly when it can be the step that leaves a player with no way out. A story that has no way out from its very start is marked too. So every player who's caught in a loop has passed a mark.
- The route that's shown for one of those passages, choices or entries gets a player stuck.
- The game flips no fact during a conversation. Between conversations, the check for the end of the story finds it over exactly when no entry could open, whatever the game flips.
- A playthrough can start from exactly the lines that are reached, with each combination of facts that a player can have there, and no other.

Comments, blank rows and lines marked `!` aren't played, so their route and facts are only those of the place where they stand. **Just below a group of choices, that place is the choices themselves,** so such a row is called reached even if no player gets past them.

It's also proved that above 12 facts no line gets a route or any of these marks, and that a line with `[if ` in its speaker or its words counts as a mistake. That's with any Unicode space after `if`, and any number before it.

**Only tested,** against a separate, slow model on generated stories:
- That all of a line's conditions are obeyed, and that play skips a mistake. Those with other spaces are compared with ordinary ones.
- That the graph means what the text says, and that each line is in the right place in it.
- The marks on jumps and entries to missing passages.
- What a playthrough says and offers once it has started.
- The export. A separate player of the JSON has to say what the playthrough does, with the saved identifiers.

### The sheet

**Proved:**
- The lines that are picked for a sheet are exactly the speech and choices that some playthrough of that graph plays, or all of them above 12 facts. Each is picked once, in written order, with its own identifier.
- A sheet is refused if one of those identifiers is too new to be in the file. Reading how far the file's identifiers go is only tested.
- The code that reads the script and prints its sheet does nothing to files but read them.

**Only tested:** each row's speaker, passage and words, writing the rows as CSV, that no other scripts are refused but those described above, and that `--sheet` runs just that code. Whole sheets are compared with the slow model's, on generated stories.

### Renaming

**Proved:**
- Ctrl-R takes any name that's well formed, free and not `END`, and a name that it refuses changes nothing. The heading gets the name, and every jump, choice and entry that led to it then leads there, with the same words, condition and identifier. No other line changes.
- When you start to retype a heading, exactly the jumps and entries that lead to it are picked to follow. Typing, erasing or pasting within its row gives those the new name, or the old one while the new one can't be used, and changes no other line.

Both are about a heading that starts out with a well-formed name of its own. A jump that's too malformed to read, such as `-> dock // back`, leads nowhere, and so isn't renamed.

**Only tested,** against plain models on generated keys: other headings, Ctrl-R while jumps are waiting, which heading it picks and what it then says, noticing that a name is taken after a change's first key, when one change ends and the next begins, keys that add or remove a line break, and undo and redo.

### Identifiers

**Proved:**
- Every spoken line has an identifier, no two lines share one, and a new one is higher than any that the open script has given out, even after an undo.
- A line keeps its identifier when you type over any part of it, or move it with Alt-Up or Alt-Down. The lines that Ctrl-D makes get new ones.
- Typing, erasing or pasting within one row leaves the identifiers of the other lines alone.
- Speech or a choice with `#id:` or `#next-id:` in its speaker or its words counts as a mistake. That the export refuses it is only tested.
- When you save over another window's changes, renumbering changes no text, and only the identifiers that were found to clash. Finding those is only tested.

**Only tested,** against a plain list through generated mixes of edits and sessions:
- Which line has which identifier after erasing, splitting, joining, cutting, pasting and undoing. Any selection that's cut and pasted straight back has to leave every line with its own.
- That identifiers read back from the file, wherever their tags stand, and that a retired one stays retired in a later session.
- That two windows never save one identifier for two lines, even after an undo or a paste.

### Your work

**Proved:**
- Ctrl-Q only quits if the editor finds no unsaved changes, a save has worked, or you've pressed Ctrl-T.
- Only Ctrl-O lets a save go ahead over another program's changes. Noticing those changes is only tested.
- Every edit to the text is counted. Finding unsaved changes from that count is only tested.
- A save that works has written the script to its file, or found it there already. The script is saved before its export is written.

**Only tested:** that the saved text reads back as the same script, the limit on identifiers, and keeping your work through a power cut, a full disk, a hangup or a second editor.

### The rest

The proofs stop short of the screen. What the other keys do, completion, other mistakes, what's drawn, and that the marks are worked out again after each edit are only tested.

Indexes and arithmetic are checked at run time, and the proofs are about the calls that pass those checks. If one fails in the editor, that one key is undone.
