import ./analysis { Analysis }
import ./helpers { rows_of }

const riverside = """
  ~ fact met
  == dock
  [if not met] Ann: Who are you?
  [if met] Ann: You again.
  Ann: Well?
  ~ set met
  * Wander -> dock
  * [if not met] Never offered -> dock
  * Leave -> END
  * Swim -> river
  * Spin -> whirlpool
  == whirlpool
  -> whirlpool
  Ann: Never said.
  """

fn riverside_paths() -> Paths {
  Analysis.new(riverside.lines()).paths else panic("too many facts")
}

fn play_from(row: Size) -> Playthrough {
  Playthrough.from_row(riverside_paths(), row) else panic("unreachable")
}

test "play begins at the row, and stops at the open choices" {
  expect rows_of(play_from(1).transcript) == [2, 4, 5]
  expect rows_of(play_from(4).transcript) == [4, 5]
  expect rows_of(play_from(8).transcript) == []
  expect play_from(each(1, 8)).offers(riverside_paths().chart) == [6, 8, 9, 10]
}

test "a row with a condition is played with facts that satisfy it" {
  expect rows_of(play_from(3).transcript) == [3, 4, 5]
}

test "an unreachable row can't be played from" {
  expect Playthrough.from_row(riverside_paths(), each(0, 7, 13)) is none
}

test "each combination of facts can be tried in turn" {
  var play = play_from(1)
  play.try_other_facts(riverside_paths())
  expect rows_of(play.transcript) == [3, 4, 5]
  play.try_other_facts(riverside_paths())
  expect play == play_from(1)
}

test "play says why it stopped, and a choice can be taken back" {
  (position, status) = each((1, Status.ended), (2, Status.dead_end), (3, Status.looping))
  var play = play_from(1)
  play.choose(riverside_paths().chart, position)
  expect play.now.status == status
  play.take_back()
  expect play == play_from(1)
}

test "a choice that isn't on offer does nothing" {
  var play = play_from(1)
  play.choose(riverside_paths().chart, 4)
  expect play == play_from(1)
}

test "between conversations, the story ends just when no flipping could open an entry" {
  (condition, is_over) = each(
    ("night and rain", false),
    ("night and not rain and not met", false),
    ("night and met", true),
    ("night and not night", true),
  )
  script = "~ game night\n~ game rain\n~ fact met\n[if {condition}] ~ entry a\n== a\n-> END"
  paths = Analysis.new(script.lines()).paths else panic("too many facts")
  play = Playthrough.from_row(paths, 0) else panic("the start is reachable")
  expect play.now.status == if is_over { Status.ended } else { :choosing([0, 1]) }
}
