fn toll_gate() -> List<Fork> {
  pay = Exit { to: 1, condition: Condition { required: 1, forbidden: 2 }, sets: 2, clears: 1 }
  [Fork { exits: [pay], fallback: 2 }, Fork {}, Fork {}]
}

test "an open exit changes its own facts, and closes the fallback" {
  state = State { fork: 0, facts: 0b101 }
  expect open_ways(toll_gate(), state) == [0]
  expect step(toll_gate(), state, 0) == State { fork: 1, facts: 0b110 }
}

test "the fallback is taken when no exit is open" {
  state = State { fork: 0, facts: each(0b00, 0b10, 0b11) }
  expect open_ways(toll_gate(), state) == [1]
  expect step(toll_gate(), state, 1) == State { ..state, fork: 2 }
}

test "play stops at a fork with no way out" {
  expect open_ways(toll_gate(), State { fork: 1, facts: 0 }).is_empty()
}

test "a flip turns its own fact either way" {
  (before, flipped) = each((0b01, 0b11), (0b11, 0b01))
  forks = [Fork { exits: [Exit { to: 0, flips: 0b10 }] }]
  expect step(forks, State { fork: 0, facts: u16(before) }, 0)?.facts == u16(flipped)
}
