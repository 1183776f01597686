import ./layout { Quorums }

// Entry 0 goes to nodes 0, 1 and 2, and entry 1 to nodes 1, 2 and 3.
fn with_receipts(receipts: [(NodeId, EntryId)]) -> Replication {
  var replication = Replication(Layout(Quorums { group_size: 4, copies: 3, acks: 2 }), 0)
  for (node, entry) in receipts { replication.add(Receipt { node, entry }) }
  replication
}

test "a repeated receipt, or one from outside the stripe, makes no quorum" {
  var replication = with_receipts([(0, 0), (0, 0), (3, 0)])
  expect not replication.confirm_next()
  expect replication.awaited(0) == [1, 2]
}

test "entries are confirmed in order" {
  var replication = with_receipts([(1, 1), (2, 1), (0, 0)])
  expect not replication.confirm_next()
  replication.add(Receipt { node: 2, entry: 0 })
  expect replication.confirm_next() and replication.confirm_next()
  expect not replication.confirm_next()
  expect replication.end == 2
}

test "a swapped node's receipt no longer counts" {
  var replication = with_receipts([(0, 0), (1, 0), (1, 1), (2, 1)])
  expect replication.confirm_next()
  replication.swap(Swap { failed: 1, spare: 4 })
  expect not replication.confirm_next()
  expect replication.awaited(1) == [4, 3]
  expect replication.layout.stripe(0) == [0, 1, 2]
}
