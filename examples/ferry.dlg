// A sample, with one unreachable line and one dead end left in it. Ctrl-N finds them.
~ fact met_ferryman
~ fact has_coin
~ fact knows_name

== dock
[if not met_ferryman] Ferryman: You're not on my list.
[if met_ferryman] Ferryman: You again.
~ set met_ferryman
Ferryman: One coin to cross.
* [if has_coin] Here's your coin. -> crossing
* [if knows_name] Maren sends her love, Osk. -> moved
* [if not has_coin] I'll look for one. -> reeds
* I'll ask at the inn. -> inn

== reeds
Narrator: Something glints in the mud.
~ set has_coin
-> dock

== inn
Maren: If you see my brother Osk, tell him I kept his room.
~ set knows_name
* I will. -> dock
* What's in the cellar? -> cellar

== cellar
Maren: Nothing that's finished yet.

== moved
Ferryman: Nobody has called me that in years. Get in.
[if not met_ferryman] Ferryman: And who are you, anyway?
-> crossing

== crossing
Narrator: The far bank comes out of the fog.
[if knows_name] Ferryman: Did she really keep the room?
-> END
