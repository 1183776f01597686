import ./layout { Quorums, Swap }

fn is_complete_with(group_size: Size, copies: Size, acks: Size, nodes: [NodeId]) -> Bool {
  var fencing = Fencing(Record(Quorums { group_size, copies, acks }))
  for node in nodes { fencing.on_fenced(node, 0) }
  fencing.is_complete()
}

test is_complete_with {
  3, 3, 2, [0, 0]       => false
  3, 3, 2, [0, 2]       => true
  3, 3, 1, [0, 1]       => false
  4, 3, 2, [0, 2]       => false
  4, 3, 2, [0, 1, 3]    => true
  4, 2, 2, [0, 2]       => true
  4, 2, 2, [1, 2]       => false  // The stripe that wraps round, of 3 and 0, is still open.
  3, 3, 2, [0, 7, 8, 9] => false
}

test "only the last group is fenced, and the search starts at the most that's known to be safe" {
  record = Record(Quorums { group_size: 3, copies: 3, acks: 2 })
  layout = record.layout.swapped(Swap { failed: 1, spare: 5 }, 10)
  var fencing = Fencing(record.next(:recovering, layout))
  fencing.on_fenced(0, 8)
  expect fencing.start == 10
  expect fencing.requests() == [:node(5, :fence), :node(2, :fence)]
  fencing.on_fenced(5, 12)
  expect fencing.start == 12
}
