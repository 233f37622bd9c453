# Notes

## Open questions
- The spec asks for a stated limit on facts, and gives no number. It's 12.
- The spec names no format for the export. It's JSON.

## Rules that must always hold
1. If the editor says that my line can be reached, the choices that it shows me get there.
2. If it says that my line is unreachable, no player will ever see it.
3. A fact that it calls always or never true at the caret is so for every player who gets there.
4. Wherever a player can get stuck, it shows me a dead end.
5. When I rename a passage, every jump to it still leads there, and nothing else changes.
6. A spoken line keeps its identifier when I reword it, move it, or close the script and open it again. A copy gets one that no line has had, so no recording is ever matched to the wrong line.
7. I don't lose what I've typed unless I say so.
