// Two conversations that share facts. Ctrl-P here plays them from a new game.
~ fact met
~ fact knows_name
~ fact crossed

// The game may change this before each conversation.
~ game night

[if not crossed] ~ entry ferryman
[if night and not crossed] ~ entry inn

== ferryman
[if not met] Osk: Who are you?
[if met] Osk: You again.
[if night] Osk: Nobody crosses after dark. Try the inn.
~ set met
* [if knows_name and not night] Maren sent me. -> crossing
* Goodbye. -> END

== crossing
Osk: Then get in.
~ set crossed
-> END

== inn
Maren: My brother is called Osk.
~ set knows_name
-> END
