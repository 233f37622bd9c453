import ./flow { Condition, Exit }

test "a loop with a way out isn't a trap" {
  reach = Reach.new([Fork { exits: [Exit { to: 0 }, Exit { to: 1 }] }, Fork {}])
  expect find(reach) == Traps { can_stop: true, earliest: [] }
}

test "the trap is the step that closes the way out for good" {
  leave = Exit { to: 1, condition: Condition { forbidden: 1 } }
  reach =
    Reach.new([Fork { exits: [leave, Exit { to: 0, sets: 2 }, Exit { to: 0, sets: 1 }] }, Fork {}])
  expect find(reach) == Traps { can_stop: true, earliest: [Trap { visit: 0, way: 2 }] }
}

test "a story may have no way to stop" {
  expect find(Reach.new([Fork { fallback: 0 }])) == Traps { can_stop: false, earliest: [] }
}

test "a player between conversations has stopped, even if every way on is a trap" {
  between = Fork { exits: [Exit { to: 0, flips: 1 }, Exit { to: 1 }], is_between: true }
  expect find(Reach.new([between, Fork { fallback: 1 }]))
    == Traps { can_stop: true, earliest: [Trap { visit: 0, way: 1 }] }
}
