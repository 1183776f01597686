// The nodes before `count` have been asked, and the second timeout has just made them all lost.
fn with_lost_nodes(count: Size) -> Outreach {
  var outreach = Outreach(1)
  for node in 0..count { outreach.errands.list(node) }
  expect outreach.on_timeout().is_empty() and outreach.on_timeout().size == count
  outreach
}

fn release_of(node: NodeId) -> Revision {
  Revision { needed: [], released: [node], newcomers: Set() }
}

test "lost nodes rest after 40 timeouts if there are over 64, and each wakes when it answers" {
  (count, awake) = each((64, 64), (65, 0))
  var outreach = with_lost_nodes(count)
  for _ in 0..39 { expect outreach.on_timeout().is_empty() }
  expect outreach.errands.nodes().size == count
  expect outreach.on_timeout().is_empty() and outreach.errands.nodes().size == awake

  expect outreach.on_answer(7) and outreach.errands.nodes().has(7)
  expect not outreach.on_answer(7)
}

test "a silent node is asked for as long as either a plan or the lookout needs it" {
  var outreach = with_lost_nodes(2)
  outreach.widen_lookout(group_size: 2, node_count: 3)
  outreach.follow(release_of(0))
  expect outreach.errands.nodes() == [0, 1, 2]

  outreach.end_lookout(node => node == 1)
  expect outreach.errands.nodes() == [1]
  outreach.follow(release_of(1))
  expect outreach.errands.is_empty()
}
