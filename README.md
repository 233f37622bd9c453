# dialogue

A terminal editor for a game's branching conversations. Beside the script, it shows which facts are always, sometimes or never true at the caret, and some choices that get a player there. It marks unreachable lines and dead ends as you type, completes names, and plays from any reachable line.

    stet build -o tmp/dialogue
    tmp/dialogue examples/ferry.dlg

A file that doesn't exist yet starts a new script.

## Writing

    ~ fact met
    ~ fact has_coin

    == dock
    [if not met] Ferryman: You're not on my list.
    ~ set met
    * [if has_coin] Here's your coin. -> END
    * [if not has_coin] I'll look for one. -> reeds

    == reeds
    // A comment.
    Narrator: Something glints in the mud.
    ~ set has_coin
    -> dock

Play begins at the first passage, with every fact false, and `-> END` finishes it. `~ clear` makes a fact false again. Choices in a row are offered together, and if none is open, play goes on below them. A condition such as `[if met and not has_coin]` can go before speech, a choice, a jump, `~ set` or `~ clear`.

**The limit is 12 facts.** Up to that, every combination that can occur is tried, so the answers are exact. Above it you can still edit and export, but no line is called reachable or unreachable, and there's no playthrough.

| Mark | Meaning |
|-|-|
| `×` | No playthrough plays this line. |
| `■` | A dead end: a passage that can run out, a jump to a missing passage, or a way into a loop with no way out. |
| `!` | A mistake, such as an undeclared fact. Play skips the line. |

| Key | Action |
|-|-|
| F1 | Show all the keys, and how to write a script |
| Tab | Complete the name of a passage, a fact or a speaker |
| Ctrl-P | Play from the caret. There, `f` tries the other facts that a player could arrive with |
| Ctrl-N, Ctrl-G | Go to the next mark, or to where this line jumps |
| Ctrl-R | Rename this passage, and every jump to it. You can also retype its heading, as below |
| Ctrl-X, Ctrl-C, Ctrl-V | Cut, copy and paste the line, or what's selected with Shift and the arrows |
| Alt-Up, Alt-Down | Move lines |
| Ctrl-Z, Ctrl-Y | Undo, redo |
| Ctrl-S, Ctrl-E, Ctrl-Q | Save, export, quit |

## When jumps follow a heading

Writing or retyping a heading is one change, from the first key that alters its row until the caret leaves that row or you edit another line. Completing, moving or selecting within the row, saving, and undoing or redoing those keys don't end it.

- The jumps that led to the passage before the change began follow it, and no others. A new heading has none, and a name that a heading only has along the way brings none with it.
- If you leave the row and come back, that's a new change, and every jump that leads there by then follows.
- Ctrl-R is always a change of its own. Every jump that leads to the passage at that moment follows.
- While the name is malformed or taken, the jumps wait at the old one, even if the caret leaves the row. They follow once it's mended, by typing or by Ctrl-R, unless you edit another line first.
- No jumps follow a heading that starts out with the same name as another, as a copy does.

## Identifiers and export

Each spoken line and choice has an identifier such as `L0007`. It stays with the line when that's reworded, moved, or cut and pasted. A copy gets a new one, and a deleted line's is retired. The script's file is plain text, with `#id:` tags and a `#next-id:` line that the editor hides. Leave those in if you use another editor.

Ctrl-E saves the script and writes NAME.json in the working folder, or the file that `--out` names. `--export` does that without opening the editor:

    cp examples/ferry.dlg tmp/
    tmp/dialogue tmp/ferry.dlg --export --out tmp/ferry.json

The export is `{"facts": […], "passages": [{"name", "steps": […]}]}`. Each step has a `type`, and a list `when` of `{"fact", "value"}` tests that all have to pass.

| `type` | Other fields |
|-|-|
| `say` | `id`, `speaker`, `text` |
| `choice` | `id`, `text`, `to` |
| `jump` | `to` |
| `set` | `fact`, `value` |

## How sure it is

The editor turns a script into a graph of its choices, jumps and changes of fact. **Proved,** for every such graph:
- The route that's found to a place gets there, and if none is found, no playthrough does.
- Always, sometimes and never are exactly right, over all playthroughs.
- A search is only used again for the same graph.

Also proved:
- No two lines share an identifier, and a new one is higher than any that the open script has given out. An edit leaves the identifiers of the other lines alone, and an edited line gets the one that it asks for unless that's taken or was never given out.
- The script is saved before its export is written, and "save and quit" only quits after a save that worked.

**Only tested:**
- Turning the text into the graph and a route back into choices, the dead ends, and the playthrough. These are compared with a separate, slow model on generated stories.
- Which identifier a line asks for after typing, splitting, joining, cutting, pasting and undoing, and that identifiers read back from the file.
- Which jumps follow a heading. This is compared with a plain model on generated keys.
- Completion, the contents of the export, and the screens.
- Keeping your work through a power cut, a full disk, a hangup or a second editor.

Indexes and arithmetic are checked at run time. If such a check fails in the editor, that one key is undone.
