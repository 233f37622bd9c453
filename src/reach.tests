import ./flow { Condition, Exit, max_facts, only }

// The player may pick up fact 0 on the way to fork 2. Fork 3 needs it, and fork 4 needs fact 1.
fn detour() -> Reach {
  Reach.new([
    Fork { exits: [Exit { to: 1 }, Exit { to: 2 }] },
    Fork { exits: [Exit { to: 2, sets: 1 }] },
    Fork {
      exits: [
        Exit { to: 4, condition: Condition { required: 2 } },
        Exit { to: 3, condition: Condition { required: 1 } },
      ],
    },
    Fork {},
    Fork {},
  ])
}

test "a route takes the detour that its point needs" {
  reach = detour()
  expect reach.first_visit(Point { fork: 2 }).map(visit => reach.route(visit)) == [1]
  expect reach.first_visit(Point { fork: 3 }).map(visit => reach.route(visit)) == [0, 0, 1]
  expect reach.first_visit(Point { fork: 4 }) is none
  expect reach.visits_to(Point { fork: 2 }).map(visit => reach.route(visit)) == [[1], [0, 0]]
}

test "a fact is always, sometimes or never true" {
  certainties = List.filled_by(5, fork => detour().certainty(Point { fork }, 0))
  expect certainties == [:not_ever, :not_ever, :sometimes, :always, none]
}

test "every combination of the most facts is found" {
  reach =
    Reach.new([Fork { exits: List.filled_by(max_facts, fact => Exit { to: 0, sets: only(fact) }) }])
  expect reach.visits.size == 4096

  all_true = Point { fork: 0, condition: Condition { required: 4095 } }
  expect reach.first_visit(all_true).map(visit => reach.route(visit).size) == 12
}
