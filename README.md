# dialogue

This is a terminal editor for people who write a game's branching conversations. As you type, it shows what the player may already know at your line, and marks dead ends and lines that no player can reach. You can play from any line that's reachable. The export gives each spoken line an identifier that survives rewording and moving, so that its recording still fits.

## Your first conversation

Build the program, and start a new script:

    stet build -o tmp/dialogue
    cd tmp
    ./dialogue dock.dlg

**Write.** Type these lines. Tab completes a name, and F1 shows all the keys.

    ~ fact has_coin

    == dock
    Ferryman: One coin to cross.
    * [if has_coin] Here's your coin. -> END
    * I'll look for one. -> reeds

    == reeds
    Narrator: Something glints in the mud.
    ~ set has_coin
    -> dock

A *fact* is false until `~ set` makes it true, and `~ clear` makes it false again. A heading such as `== dock` begins a *passage*, and play starts at the first one. A line with `*` is a choice, and `->` jumps to a passage, or to `END` to finish. A line with `[if has_coin]` only counts while that fact is true. A line that begins with `//` is a comment.

**Check.** Until you've written `reeds`, line 6 is marked `■` and line 5 is marked `×`. Ctrl-N goes to the next mark, and the side panel explains it.

| Mark | Meaning |
|-|-|
| `×` | No player reaches this line. |
| `■` | This is a dead end. A passage runs out, a jump's passage is missing, or a choice leads into a loop with no way out. |
| `!` | The line has a mistake, such as an undeclared fact, so play skips it. |

When the script is finished, put the caret on line 4. The panel says `Sometimes has_coin`, since players hear that line both with the coin and without it. On line 5 it says `Always has_coin`, and lists the choice that gets a player there.

**Play.** Go back to line 4 and press Ctrl-P. Press 1 to look for a coin, and 1 again to pay. Backspace takes a choice back, `f` tries the other facts that a player could arrive with, and Escape returns to the script.

**Export.** Ctrl-E saves the script and writes dock.json for the game. Ctrl-Q quits. You can also export without the editor, and print a sheet of the lines to record:

    ./dialogue dock.dlg --export
    ./dialogue dock.dlg --sheet

The second command prints this:

    id,speaker,passage,text
    L0001,Ferryman,dock,One coin to cross.
    L0002,,dock,Here's your coin.
    L0003,,dock,I'll look for one.
    L0004,Narrator,reeds,Something glints in the mud.

There are two longer scripts in examples/.

## What is proved, and what is only tested

A proof covers every input, while a test covers those that were tried.

**The story.** The editor turns a script into a graph. For that graph, with up to 12 facts, these things are proved:
- A heading, or a line that play doesn't skip, is marked `×` exactly when no player reaches it. Following a line's route from a new game gets there.
- Always, sometimes and never are exactly right.
- The marks for running out and for loops are exact, and their routes do get a player stuck.
- Play can start from exactly the lines that are reached, with exactly the facts that a player can have there.
- The game flips no fact during a conversation, and the check for the story's end passes exactly when no entry could open.

It's also proved that above 12 facts no line gets a route or those marks, and that a condition or a tag among the words counts as a mistake. It's only tested that the graph means what the text says, that conditions are obeyed, that missing passages are marked, and that play and the export follow the story.

**The sheet.** It's proved that the lines picked are exactly those that are played, or all of them above 12 facts. Each is picked once, in written order, with its own identifier. It's also proved that one which is too new for the file is refused, and that the sheet's code changes no file. Finding what's too new, the other columns, the CSV, and that `--sheet` runs just that code are only tested.

**Renaming.** Two things are proved of a heading that starts with a well-formed name of its own. Ctrl-R takes any well-formed, free name but `END`, and changes nothing if it refuses one. Ctrl-R, or an edit within the heading's row, keeps exactly its jumps, choices and entries in step with it, and changes no other line. Other headings, Ctrl-R while jumps are waiting, noticing later that a name is taken, when a change ends, line breaks and undo are only tested.

**Identifiers.** It's proved that every spoken line has its own, and that the open script never gives one out twice. It's proved that a line keeps it when you type over it, edit within another row, or use Alt-Up or Alt-Down, that Ctrl-D's copies get new ones, and that renumbering replaces only those that were found to clash. Finding clashes, erasing, splitting, joining, cutting, pasting, undoing and reading identifiers from a file are only tested.

**Your work.** It's proved that Ctrl-Q only quits if it finds nothing unsaved, a save has worked or you press Ctrl-T, and that only Ctrl-O lets a save overwrite another program's changes. It's also proved that every edit is counted, that a save which works leaves the script in its file, and that an export saves first. Noticing unsaved or outside changes, reading a script back, and surviving a power cut, a full disk or a hangup are only tested.

Completion, the other keys and mistakes, the screen, and updating the marks after each edit are only tested. The proofs are about calls that pass their run-time checks on indexes and arithmetic. If one of those fails in the editor, that key is undone.

## Limits

A script is checked with **up to 12 facts,** counting the game's. With more, you can still edit and export, but you can't play, and no line is called reachable or unreachable. Ctrl-Left and Ctrl-Right stick at a no-break or wide space.

**You can lose text.**
- After a hangup or SIGTERM, unsaved changes go to a new rescue file, SCRIPT.N.unsaved, in the working folder, and the next session there names the newest. If that folder is gone or can't take the file, or the script's name is too long, they're only printed, and a closed terminal loses them. A kill or a power cut always does.
- A script can't be saved anywhere else if its folder is missing, or has been replaced while it was the working folder.
- Scripts with one name, such as x/m.dlg and y/m.dlg, share their rescue files and their export, m.json. Read a rescue file before you put it back.
- `--out` replaces any file but the script itself without asking, even another script.
- Completing `not` or `and` just in front of a fact erases the fact. Ctrl-Z brings it back.

**A jump can go astray.**
- There's one rare, known fault. A cut from inside a heading into later rows retypes that heading, so pasting it back can leave jumps leading elsewhere.
- A rename misses a jump that's on the clipboard, or that's too malformed to read, such as `-> dock // back`.
- If you give a heading another's name, and then retype that other, its jumps lead to the first with no warning.

**A line can lose its recording.**
- If a file loses its end, and so its `#next-id:` counter, the lost lines' identifiers can be given out again. Copies that are edited apart, rescue files included, can clash too.
- Pasting a script back from another program gives its lines new identifiers. Pasting over one line gives its identifier to the first line that's pasted.
- If you copy a line in another editor, remove the copy's tag, or the upper of the two keeps it.
- A line that you erase leaves its identifier on the blank row, even through an export, and the next words there take it.

**Some slips pass as words,** with no mark, and are exported and listed for recording. They include `[If b]` or `[not b]` after a first condition, `TODO: rewrite`, `Ann:` with no words, a colon in a speaker's name, and `// note` or `-> dock` at the end of speech.

## Finer rules

NOTES.md has the rules for rarer cases.

### Choices and conditions

Choices in a row are offered together, and if none is open, play goes on below them. A condition such as `[if met and not paid]` can go before speech, a choice, a jump, an entry, `~ set` or `~ clear`, or just after a choice's `*`. If several stand in a row, all have to hold. An `[if ` anywhere else in speech or a choice is a mistake. Other brackets, as in `Ann: [sighs] Well.`, are words, unless they come first in the line or straight after the `*`.

### Several conversations

`~ entry inn` lets a conversation start at the passage `inn`, while the entry's conditions hold. Entries go above the first heading, can't name `END`, and may share a passage. With entries, play begins between conversations. The player may start any open entry any number of times, and `-> END` returns there with the facts kept. The story is over once no entry can open, and no conversation follows a dead end.

`~ game night` declares a fact that the game may flip before each conversation, even in a script with no entries. During a conversation, only `~ set` and `~ clear` change it.

### Keys

| Key | Action |
|-|-|
| Ctrl-G | Go to where this line jumps. |
| Ctrl-R | Rename this passage, and every jump and entry to it. |
| Ctrl-X, Ctrl-C, Ctrl-V | Cut, copy and paste the line, or what you select with Shift and the arrows. |
| Ctrl-D, Alt-Up, Alt-Down | Duplicate or move lines. |
| Ctrl-Z, Ctrl-Y | Undo and redo. |
| Ctrl-S | Save. |

Saving or exporting asks before it replaces another program's changes, and Ctrl-O overwrites them. Quitting asks about unsaved changes: Ctrl-S saves them, and Ctrl-T throws them away. Escape or Ctrl-C goes back, and any other key or a paste leaves the question open and changes nothing.

### When jumps follow a heading

Writing or retyping a heading is one change. It lasts from the first key that alters the row until the caret leaves it, you cut the line with nothing selected, or you edit another line. Ctrl-R is always a change of its own.

- The jumps and entries that led to the passage when the change began follow it, and no others. A new heading has none, and nor does one that starts out with another's name, as a copy does.
- While the name is malformed or taken, the jumps wait at the old one, even if the caret leaves the row. They follow once you mend it, by typing or by Ctrl-R, unless you edit another line first.

### Identifiers

Speech and choices keep their identifiers when they're reworded, moved, or cut and pasted. A copy gets a new one, and a deleted line's is retired. The script's file is plain text, with `#id:` tags and a `#next-id:` line that the editor hides. Leave those in if you use another editor.

If you save over another window's changes, any identifier that you've both given out since you last opened or saved the file is replaced on your line by one that neither has used. The notice says how many lines were renumbered.

### The export and the sheet

The export goes to NAME.json in the working folder, or to the file that `--out` names. It has the form `{"facts": […], "passages": [{"name", "steps": […]}]}`. Each step has a `type`, and a list `when` of `{"fact", "value"}` tests that all have to pass.

| `type` | Other fields |
|-|-|
| `say` | `id`, `speaker`, `text` |
| `choice` | `id`, `text`, `to` |
| `jump` | `to` |
| `set` | `fact`, `value` |

A script with entries also has `"entries": [{"to", "when"}]`, and one with game facts has `"game_facts": [names]`, both in written order. `facts` lists both kinds of fact.

The sheet is CSV. It leaves out lines marked `×`, needs no terminal and changes no file. A mistake or a missing passage stops both the export and the sheet, but other marks and too many facts don't. A sheet also needs its lines' identifiers to be in the file, so save or export first.
