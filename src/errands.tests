fn Errands.fill_window(edit self, node: NodeId) -> List<EntryId> {
  var entries = List<EntryId>()
  while @next(node) is some(entry) { entries.push(entry) }
  entries
}

fn hundred_errands() -> Errands {
  var errands = Errands()
  for entry in 0..100 { errands.add(0, entry) }
  errands
}

test "a node is asked about 64 entries at a time, and holds up no other" {
  var errands = hundred_errands()
  errands.add(1, 7)
  expect errands.fill_window(0) == List.filled_by(64, entry => EntryId(entry))
  expect errands.fill_window(1) == [7]
  errands.finish(0, 3)
  expect errands.fill_window(0) == [64]
}

test "what's put back comes before what's waiting" {
  var errands = hundred_errands()
  first = errands.fill_window(0)
  errands.put_back(0, 9)
  errands.put_back(0, 200)
  expect errands.fill_window(0) == [9]
  errands.put_all_back()
  expect errands.fill_window(0).sorted() == first
}

test "an entry is in the window only once, and a node is listed until its last is finished" {
  var errands = Errands()
  errands.add(2, 5)
  errands.add(2, 5)
  expect errands.fill_window(2) == [5] and errands.nodes() == [2]
  errands.finish(2, 5)
  expect errands.next(2) is none and errands.is_empty()
}

test "very many nodes have smaller windows, but each has room for an entry" {
  (nodes, window) = each((512, 64), (10_000, 4), (40_000, 1))
  var errands = hundred_errands()
  for node in 1..nodes { errands.list(node) }
  expect errands.fill_window(0).size == window
}

test "resting nodes take turns, and keep their entries for when they wake" {
  var errands = hundred_errands()
  for node in 0..80 {
    errands.list(node)
    errands.rest(node)
  }

  errands.list(1)
  errands.add(2, 7)
  expect errands.nodes().is_empty() and not errands.is_empty()
  turns = List.filled_by(40, _ => errands.take_turns(period: 40))
  expect turns.all(nodes => nodes.size == 2) and Set.of(turns.flat_map(nodes => nodes)).size == 80

  for node in [0, 2] { errands.wake(node) }
  expect errands.fill_window(0).size == 64 and errands.fill_window(2) == [7]
  for node in 0..80 { errands.drop(node) }
  expect errands.is_empty()
}
