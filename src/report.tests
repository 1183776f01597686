import ./layout { Layout, Quorums, Swap }
import ./metadata { Seal, State }

fn record_with_swaps(state: State) -> Record {
  layout = Layout(Quorums { group_size: 2, copies: 2, acks: 1 })
    .swapped(Swap { failed: 0, spare: 2 }, 10)
    .swapped(Swap { failed: 1, spare: 3 }, 11)
  Record { version: 4, state, layout }
}

test "the placement names each range and its group" {
  (state, last_line) = each(
    (State.recovering, "entries from 11 nodes 2 3"),
    (:sealed(Seal { length: 11, reader: 0 }), "no entries nodes 2 3"),
    (:sealed(Seal { length: 13, reader: 0 }), "entries 11-12 nodes 2 3"),
  )

  lines = placement(record_with_swaps(state)).lines().map(line => line.words().list().join(" "))
  expect lines == [
    "Placement, from version 4 of the record:",
    "entries 0-9 nodes 0 1",
    "entry 10 nodes 2 1",
    last_line,
  ]
}
