fn at(row: Int, column: Int) -> Relay { Relay { row, column } }

fn routing_of(relays: [Relay]) -> Routing {
  var routing = Routing()
  for relay in relays { routing.put(relay) }
  routing
}

test "a replaced relay opens and settles before its replacement closes" {
  expect plan(routing_of([at(1, 1)]), routing_of([at(2, 1)]))
    == [:send(:open(at(1, 1))), :settle, :send(:close(at(2, 1))), :settle]
}

test "two sources trade columns, and a third is left alone" {
  current = routing_of([at(1, 1), at(2, 2), at(3, 3)])
  wanted = routing_of([at(3, 3), at(1, 2), at(2, 1)])
  expect plan(current, wanted) == [
    :send(:open(at(1, 1))),
    :send(:open(at(2, 2))),
    :settle,
    :send(:close(at(1, 2))),
    :send(:close(at(2, 1))),
    :settle,
  ]
}

test "a plan that only opens, or only closes, settles once" {
  expect plan(routing_of([at(1, 1)]), Routing()) == [:send(:open(at(1, 1))), :settle]
  expect plan(Routing(), routing_of([at(1, 1)])) == [:send(:close(at(1, 1))), :settle]
}

test "the current set needs no steps, in whatever order it's given" {
  expect plan(routing_of([at(1, 1), at(2, 2)]), routing_of([at(2, 2), at(1, 1)])).is_empty()
  expect plan(Routing(), Routing()).is_empty()
}

test "from an unknown state, everything opens first" {
  expect plan(none, Routing()) == [:send(:open_all), :settle]
  expect plan(none, routing_of([at(1, 2)]))
    == [:send(:open_all), :settle, :send(:close(at(1, 2))), :settle]
}
