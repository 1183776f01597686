import ./layout { Quorums, Range }

// Entry 0 is on nodes 0, 1 and 2, and entry 1 on nodes 1, 2 and 3. Node 4 is spare.
fn new_search(acks: Size = 2) -> Search {
  Search(Record(Quorums { group_size: 4, copies: 3, acks }), 0, 5)
}

test "the search ends once too few nodes are left for a quorum" {
  (acks, denials_needed) = each((1, 3), (2, 2), (3, 1))
  var search = new_search(acks)
  for node in 0..denials_needed {
    expect search.step == :reading
    _ = search.on_reply(node, :absent(0))
  }

  expect search.step == :finished and search.entry() == 0
}

test "timeouts, repeats, other nodes and other entries prove nothing" {
  var search = new_search()
  _ = search.on_reply(0, :absent(0))
  _ = search.on_reply(0, :absent(0))
  _ = search.on_reply(3, :absent(0))
  _ = search.on_reply(1, :absent(1))
  for _ in 0..100 { search.on_timeout() }
  expect search.requests() == [:node(1, :read(0)), :node(2, :read(0))]
}

test "one copy is enough to restore an entry, and its denials don't carry over" {
  var search = new_search()
  _ = search.on_reply(1, :absent(0))
  expect search.on_reply(0, :found(0, "a"))
  expect not search.on_reply(2, :absent(0))
  expect not search.on_reply(0, :restored(0))
  expect search.requests() == [:node(1, :restore(0, "a")), :node(2, :restore(0, "a"))]
  expect search.on_reply(2, :restored(0))
  expect not search.on_reply(2, :absent(1))
  expect search.step == :reading and search.entry() == 1
}

test "a swap moves restores to the spare, but reads stay with the writer's group" {
  var search = new_search(acks: 3)
  _ = search.on_reply(0, :found(0, "a"))
  for node in [0, 2] { _ = search.on_reply(node, :restored(0)) }
  for _ in 0..3 { search.on_timeout() }
  expect search.replication.layout.current() == Range { first: 0, group: [0, 4, 2, 3] }
  expect search.requests() == [:node(4, :restore(0, "a"))]

  expect search.on_reply(4, :restored(0))
  expect not search.on_reply(4, :absent(1))
  expect search.requests() == [:node(1, :read(1)), :node(2, :read(1)), :node(3, :read(1))]
}

test "a restore goes on when a node that answered too late is swapped back in" {
  var search = new_search(acks: 3)
  _ = search.on_reply(0, :found(0, "a"))
  for node in [0, 2] { _ = search.on_reply(node, :restored(0)) }
  for _ in 0..3 { search.on_timeout() }
  expect not search.on_reply(1, :restored(0))
  for _ in 0..3 { search.on_timeout() }
  expect search.requests() == [:node(1, :restore(0, "a"))]
  expect search.on_reply(1, :restored(0))
}

test "a search needs no memory for the nodes that it never uses" {
  record = Record(Quorums { group_size: 4, copies: 3, acks: 2 })
  searches = List.filled_by(1000, _ => Search(record, 0, 1_000_000))
  expect searches.all(search => search.requests() == new_search().requests())
}
