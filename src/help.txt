Writing a script
  ~ fact met             Declares a fact, which starts out false.
  ~ game night           A fact that the game may flip before a conversation.
  == dock                A passage. With no entries, play begins at the first.
  ~ entry dock           Starts a conversation there. Put it above passages.
  Osk: Who's there?      A spoken line.
  ~ set met              Makes a fact true, and ~ clear makes it false.
  * Pay him. -> boat     A choice. Choices in a row are offered together,
                         and if none is open, play goes on below them.
  -> boat                A jump. -> END finishes the conversation.
  [if met and not paid]  A condition, or several, before any of the last five.
  // A note              A comment.
Marks     ! mistake     ■ dead end     × unreachable
Keys (^ is Ctrl)
  Tab  complete a name              Shift-arrows  select, or ^A for all
  ^P   play from the caret          ^X ^C ^V      cut, copy, paste
  ^N   go to the next mark          ^D            duplicate lines
  ^G   go where this line jumps     Alt-Up/Down   move lines
  ^R   rename this passage          ^Z ^Y         undo, redo
  ^S   save                         ^Left/Right   move by words
  ^E   save and export              ^Home/End     top, bottom
  ^Q   quit
