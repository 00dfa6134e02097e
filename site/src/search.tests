import ./record { Observation }

fn network(pairs: [(Int, Int)]) -> Network {
  Network(pairs.map(((lower, upper)) => Step {
    link: :observed(Observation { id: 0, upper, lower }),
    from: :deposit(lower),
    to: :deposit(upper),
  }))
}

test "the chain that is found is a shortest one" {
  reach = network([(1, 2), (2, 3), (3, 4), (1, 5), (5, 4), (6, 1)]).reach(:deposit(1))
  expect reach.chain_to(:deposit(4)).map(step => step.link.later()) == [5, 4]
  expect not reach.has(:deposit(6)) and not reach.has(:deposit(1))
}

test "a search goes once round a circle" {
  reach = network([(1, 2), (2, 3), (3, 1)]).reach(:deposit(1))
  expect reach.chain_to(:deposit(1)).size == 3
}
