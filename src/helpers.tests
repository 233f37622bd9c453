// What several files of tests share.
import ./chart { Event }

pub fn rows_of(events: [Event]) -> List<Size> { events.map(event => event.row) }

// Two conversations that share facts, and a fact that the game sets.
pub const nightfall = """
  ~ fact met
  ~ fact knows_name
  ~ fact crossed
  ~ game night
  [if not crossed] ~ entry ferryman
  [if night and not crossed] ~ entry inn
  == ferryman
  [if not met] Osk: Who are you?
  [if met] Osk: You again.
  ~ set met
  * [if knows_name and not night] Maren sent me. -> crossing
  * Goodbye. -> END
  == crossing
  [if night] Osk: Mind the dark.
  ~ set crossed
  -> END
  == inn
  Maren: My brother is called Osk.
  ~ set knows_name
  -> END
  """
