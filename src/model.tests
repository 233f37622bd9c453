// Compares the analysis, the playthrough and the sheet with a slow model, which plays generated
// stories a line at a time. The model shares no code with the program.
import csv
import ./analysis { Analysis, Finding, Paths }
import ./chart { Chart, Event }
import ./flow { Facts }
import ./helpers { more_facts, rows_of, written_backward }
import ./play { Playthrough, Status }
import ./reach { Certainty }
import ./refusal { Refusal }
import ./script_file
import ./sheet
import ./stories { Item, Kind, fact_count, generate, passage_name, script_of, speaker_on, words_on }

type Known = [Bool; fact_count]

// A player who is about to read a row. Row 0 is between conversations, unless it's a heading.
data Player { row: Size, known: Known }

type Outcome = goes_on(Player) | stops | runs_out

// One thing that a player can do next. `played` is none if they pass over the row.
data Move { played: Size?, outcome: Outcome }

fn Item.passes(self, known: Known) -> Bool { @tests.all(((fact, value)) => known[fact] == value) }

fn has_entries(story: [Item]) -> Bool { story.any(item => item.action is :entry(_)) }

fn is_between(story: [Item], player: Player) -> Bool {
  player.row == 0 and story[0].action is not :heading(_)
}

fn go_to(story: [Item], target: Int, known: Known) -> Outcome {
  if target == -1 and has_entries(story) { return :goes_on(Player { row: 0, known }) }
  row = story.find_where(item => item.action == :heading(target)) else return :stops
  :goes_on(Player { row, known })
}

fn read_on(story: [Item], row: Size, known: Known) -> Outcome {
  if row == story.size or story[row].action is :heading(_) { return :runs_out }
  :goes_on(Player { row, known })
}

fn menu_moves(story: [Item], player: Player) -> List<Move> {
  var offered = List<Move>(), row = player.row
  while row < story.size and story[row].action is :choice(_) | :blank {
    if story[row].action is :choice(target) and story[row].passes(player.known) {
      offered.push(Move { played: row, outcome: go_to(story, target, player.known) })
    }

    row += 1
  }

  if offered.is_empty() {
    [Move { played: none, outcome: read_on(story, row, player.known) }]
  } else {
    offered
  }
}

fn starts(story: [Item], known: Known) -> List<Move> {
  var offered = List<Move>()
  for row, item in story {
    if item.action is :entry(target) and item.passes(known) {
      offered.push(Move { played: row, outcome: go_to(story, target, known) })
    } else if item.action is :heading(0) and not has_entries(story) {
      offered.push(Move { played: row, outcome: go_to(story, 0, known) })
    }
  }

  offered
}

fn flips(story: [Item], known: Known) -> List<Move> {
  var offered = List<Move>()
  for row, item in story {
    :game_fact(fact) = item.action else continue
    var flipped = known
    flipped[fact] = not known[fact]
    offered.push(Move { played: row, outcome: :goes_on(Player { row: 0, known: flipped }) })
  }

  offered
}

fn can_start(story: [Item], known: Known, flips_left: Int = fact_count) -> Bool {
  starts(story, known).size > 0
    or (flips_left > 0 and flips(story, known).any(move => {
      move.outcome is :goes_on(next) and can_start(story, next.known, flips_left - 1)
    }))
}

fn moves(story: [Item], player: Player) -> List<Move> {
  if is_between(story, player) {
    if not can_start(story, player.known) { return [Move { played: none, outcome: :stops }] }
    return starts(story, player.known) + flips(story, player.known)
  }

  item = story[player.row]
  var known = player.known
  if item.action is :choice(_) { return menu_moves(story, player) }
  if not item.passes(known) {
    return [Move { played: none, outcome: read_on(story, player.row + 1, known) }]
  }

  if item.action is :jump(target) {
    return [Move { played: player.row, outcome: go_to(story, target, known) }]
  }

  if item.action is :assign(fact, value) { known[fact] = value }
  [Move { played: player.row, outcome: read_on(story, player.row + 1, known) }]
}

const newcomer = Player { row: 0, known: [false; fact_count] }

fn all_players(story: [Item], first: Player) -> List<Player> {
  var players: List<Player> = [first], done = 0
  while done < players.size {
    for move in moves(story, players[done]) {
      if move.outcome is :goes_on(next) { players.push_unique(next) }
    }

    done += 1
  }

  players
}

fn can_stop(story: [Item], from: Player) -> Bool {
  all_players(story, from).any(
    player => is_between(story, player)
      or moves(story, player).any(move => move.outcome is not :goes_on(_))
  )
}

fn is_menu(story: [Item], player: Player, options: [Move]) -> Bool {
  options[0].played is some(row) and (story[row].action is :choice(_) or is_between(story, player))
}

// A heading that's on offer hasn't been reached yet.
fn can_play(story: [Item], player: Player, row: Size) -> Bool {
  if story[row].action is :heading(_) { return player.row == row }
  moves(story, player).any(move => move.played == row)
}

fn known_in(found: Analysis, facts: Facts) -> Known {
  var known = [false; fact_count]
  for fact in 0..fact_count {
    known[fact] = flow.is_true(found.outline.facts["f{fact}"], facts)
  }

  known
}

// One step of a route: the row to pick, and what the facts are said to be then.
data Told { row: Size, known: Known }

fn told(found: Analysis, route: [Event]) -> List<Told> {
  route.map(event => Told { row: event.row, known: known_in(found, event.facts) })
}

fn Move.obeys(self, step: Told) -> Bool {
  @played == step.row and not (@outcome is :goes_on(next) and next.known != step.known)
}

// A player who makes this many moves without a choice is going round in circles.
fn patience(story: [Item]) -> Int { story.size << fact_count }

// Returns whether a newcomer who follows just this route goes on to play the row.
fn gets_there(story: [Item], route: [Told], row: Size) -> Bool {
  var player = newcomer, made = 0
  for _ in 0..patience(story) * (route.size + 1) {
    var options = moves(story, player)
    if made == route.size and can_play(story, player, row) { return true }
    if is_menu(story, player, options) {
      options.retain(move => made < route.size and move.obeys(route[made]))
      made += 1
    }

    [Move { outcome: :goes_on(next), .. }] = options else return false
    player = next
  }

  false
}

fn certainty(players: [Player], fact: Size) -> Certainty {
  count = players.count(player => fact < fact_count and player.known[fact])
  if count == 0 { :not_ever } else if count == players.size { :always } else { :sometimes }
}

// Returns the last row that isn't blank, in the passage that holds this row.
fn end_of_passage(story: [Item], row: Size) -> Size {
  var last = row
  while last + 1 < story.size and story[last + 1].action is not :heading(_) { last += 1 }
  while story[last].action is :blank { last -= 1 }
  last
}

fn rows_marked(found: Analysis, is_wanted: fn(Finding) -> Bool) -> Set<Size> {
  var rows = Set<Size>()
  for row, findings in found.findings {
    if findings.any(finding => is_wanted(finding)) { rows.add(row) }
  }

  rows
}

test "reachability, routes and facts agree with the model" (seed: Int) {
  story = generate(seed, each(Kind.all))
  script = script_of(story, seed)
  found = Analysis.new(script.lines())
  declared = script.count("~ fact") + story.count(item => item.action is :game_fact(_))
  everyone = all_players(story, newcomer)
  for row, item in story {
    if item.action is :blank | :game_fact(_) { continue }
    players = everyone.filter(player => can_play(story, player, row))
    expect found.findings[row].any(finding => finding.kind() is :unreachable) == players.is_empty()
    expect (found.route_to(row) is none) == players.is_empty()

    route = found.route_to(row) else continue
    expect gets_there(story, told(found, route), row)
    expect found.knowledge_at(row)
      == Map.of_pairs(List.filled_by(declared, fact => ("f{fact}", certainty(players, fact))))
  }
}

test "dead ends agree with the model, in stories that have each kind" {
  kind = each(Kind.all)
  var stories_running_out = 0, stories_with_traps = 0, endless_stories = 0
  for seed in 0..1000 {
    story = generate(seed, kind)
    var running_out = Set<Size>(), traps = Set<Size>()
    for player in all_players(story, newcomer) {
      for move in moves(story, player) {
        if move.outcome is :runs_out { running_out.add(end_of_passage(story, player.row)) }
        if move.outcome is :goes_on(next)
            and not can_stop(story, next)
            and can_stop(story, player) {
          traps.add(move.played else panic("only a choice can spoil a game"))
        }
      }
    }

    found = Analysis.new(script_of(story, seed).lines())
    expect rows_marked(found, finding => finding is :falls_off(_)) == running_out
    expect rows_marked(found, finding => finding is :trap(_)) == traps
    for row, item in story {
      is_missing = item.action is :choice(to) | :jump(to) | :entry(to)
        and to >= 0
        and go_to(story, to, newcomer.known) is :stops
      expect found.findings[row].any(finding => finding is :mistake(:unknown_passage(_)))
        == is_missing
    }

    endless: List<Size> = if can_stop(story, newcomer) { [] } else { [0] }
    expect rows_marked(found, finding => finding is :endless_story).keys() == endless

    if not running_out.is_empty() { stories_running_out += 1 }
    if not traps.is_empty() { stories_with_traps += 1 }
    if not can_stop(story, newcomer) { endless_stories += 1 }
  }

  expect stories_running_out >= 10 and stories_with_traps >= 10
  if kind is :plain { expect endless_stories >= 10 }
}

// Makes the same picks in the playthrough and in the model, and compares what they play.
fn expect_same_play(
  story: [Item],
  chart: Chart,
  take game: Playthrough,
  first: Player,
  picks: [u8],
) {
  var outcome = Outcome.goes_on(first), transcript = List<Size>(), made = 0, idle = 0
  var is_ended = false
  while outcome is :goes_on(player) {
    options = moves(story, player)
    var position: Size = 0
    if is_menu(story, player, options) {
      expect rows_of(game.transcript) == transcript
      expect game.offers(chart) == options.filter_map(move => move.played)
      position = (picks.get(made) else return) % options.size
      game.choose(chart, position)
      (made, idle) = (made + 1, 0)
    } else if idle > patience(story) {
      expect game.now.status is :looping
      return
    }

    if options[position].played is some(row)
        and (story[row].action is not :blank | :heading(_) or is_between(story, player)) {
      transcript.push(row)
      is_ended = story[row].action is :choice(-1) | :jump(-1)
    }

    if is_between(story, player) { is_ended = not can_start(story, player.known) }
    outcome = options[position].outcome
    idle += 1
  }

  expect rows_of(game.transcript) == transcript
  expect game.now.status == if is_ended { Status.ended } else { :dead_end }
}

fn starting_facts(found: Analysis, paths: Paths, game: Playthrough) -> Known {
  known_in(found, paths.search.reach.visits[game.starting_visit()].state.facts)
}

test "from any row, a playthrough tries each player who gets there, and agrees with the model" (
  seed: Int,
  picks: [u8; 8],
) {
  story = generate(seed, each(Kind.all))
  found = Analysis.new(script_of(story, seed).lines())
  paths = found.paths else panic("too many facts")
  everyone = all_players(story, newcomer)
  for row, item in story {
    if item.action is :blank | :game_fact(_) { continue }
    var untried = everyone.filter(player => can_play(story, player, row))
    from_row = Playthrough.from_row(paths, row)
    expect (from_row is none) == untried.is_empty()

    var game = from_row else continue
    for _ in 0..game.starts.size {
      known = starting_facts(found, paths, game)
      player = untried.find_where(each => each.known == known) else panic("no player has these")
      expect gets_there(story, told(found, paths.picks_to(game.starting_visit())), row)
      expect_same_play(story, paths.chart, game, untried.remove(player), picks)
      game.try_other_facts(paths)
    }

    expect untried.is_empty()
  }
}

// Returns whether a newcomer who follows just this route has then run out, or can never stop.
fn gets_stuck(story: [Item], route: [Told]) -> Bool {
  var player = newcomer, made = 0
  for _ in 0..patience(story) * (route.size + 1) {
    var options = moves(story, player)
    if is_menu(story, player, options) {
      if made == route.size { break }
      options.retain(move => move.obeys(route[made]))
      made += 1
    }

    [move] = options else return false
    :goes_on(next) = move.outcome else return move.outcome is :runs_out and made == route.size
    player = next
  }

  made == route.size and not can_stop(story, player)
}

test "the choices that are shown for a dead end get a player stuck" (seed: Int) {
  story = generate(seed, each(Kind.all))
  found = Analysis.new(script_of(story, seed).lines())
  for row, findings in found.findings {
    for finding in findings {
      if finding is not :falls_off(_) | :trap(_) { continue }
      expect found.route_into(row, finding) is some(route) and gets_stuck(story, told(found, route))
    }
  }
}

test "a sheet lists what the model's players hear or choose, or all of it above 12 facts" (
  seed: Int,
) {
  story = generate(seed, each(Kind.all))
  has_too_many_facts = each(false, true)
  extra = if has_too_many_facts { more_facts(10) } else { "" }
  script = written_backward(script_of(story, seed, has_mistakes: false) + extra)
  missing = story.count(item => item.action is :heading(_))
  if story.find_where(item => item.action is :choice(to) | :jump(to) | :entry(to) and to == missing)
      is some(row) {
    expect sheet.to_csv(script, script.next_id) fails Refusal { row, mistake: :unknown_passage(_) }
    return
  }

  saved = script_file.write(script)
  everyone = all_players(story, newcomer)
  var expected: List<List<Text>> = [["id", "speaker", "passage", "text"]], passage = 0
  for row, item in story {
    if item.action is :heading(number) { passage = number }
    if item.action is not :say | :choice(_) { continue }
    if has_too_many_facts or everyone.any(player => can_play(story, player, row)) {
      id = saved.lines()[row].cut_last_text(" #id:").1 else panic("it has no tag")
      speaker = if item.action is :say { speaker_on(row) } else { "" }
      expected.push([id, speaker, passage_name(passage), words_on(row)])
    }
  }

  expect csv.rows(sheet.to_csv(script, script.next_id), ',') == expected
}
