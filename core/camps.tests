import ./blocs { Discord }

fn bloc_that_disputes(inner: Int, outer: Int) -> Bloc {
  Bloc {
    members: [],
    halves: [],
    inner: Discord { disputed: inner, compared: 100 },
    outer: Discord { disputed: outer, compared: 200 },
  }
}

test "a bloc stands apart if it disagrees within at most three quarters as often as without" {
  expect stands_apart(bloc_that_disputes(30, 80))
  expect not stands_apart(bloc_that_disputes(31, 80))
  expect not stands_apart(bloc_that_disputes(0, 0))
}
