import ./layout { Quorums }
import ./metadata { Seal }

// Entry 0 is on nodes 0, 1 and 2, and entry 1 on nodes 1, 2 and 3. Nodes 4 and 5 are spare, and a
// node is lost at its third timeout.
fn new_repair(length: Size, repair_from: EntryId = 0) -> Repair {
  open = Record(Quorums { group_size: 4, copies: 3, acks: 2 })
  sealed = open.next(:sealed(Seal { length, reader: 0 }), open.layout)
  Repair(sealed, length, 6, timeouts_before_lost: 2, repair_from: repair_from)
}

fn fences(nodes: [NodeId]) -> List<Request> { nodes.map(node => Request.node(node, :fence)) }

test "a node is sent only fences until it answers, and none if it's named for no entry" {
  var repair = new_repair(1)
  expect repair.requests() == fences([0, 1, 2])
  expect repair.on_reply(1, :fenced(0)) == [:node(1, :read(0))]
  expect repair.requests() == [:node(0, :fence), :node(1, :read(0)), :node(2, :fence)]
}

test "an entry goes to each node that lacks it, whether that says so before the read or after" {
  var repair = new_repair(1)
  for node in 0..3 { _ = repair.on_reply(node, :fenced(0)) }
  expect repair.on_reply(0, :absent(0)).is_empty()
  expect repair.on_reply(1, :found(0, "a")) == [:node(0, :copy(0, "a"))]
  expect repair.on_reply(2, :absent(0)) == [:node(2, :copy(0, "a"))]

  expect repair.on_reply(0, :copied(0)).is_empty()
  expect repair.on_reply(0, :absent(0)).is_empty()
  expect repair.requests() == [:node(2, :copy(0, "a"))] and not repair.is_finished()
  expect repair.on_reply(2, :copied(0)).is_empty() and repair.is_finished()
}

test "entries that can't be read hold up no others, however many there are" {
  var repair = new_repair(1000)
  var asked = repair.on_reply(1, :fenced(0))
  while asked.pop() is some(:node(1, :read(entry))) {
    asked.append(repair.on_reply(1, :absent(entry)))
  }

  expect repair.on_reply(0, :found(999, "z")).has(:node(1, :copy(999, "z")))
}

test "an empty log needs nothing" {
  var repair = new_repair(0)
  expect repair.requests().is_empty() and repair.is_finished()
}

// Nodes 0 and 2 have entry 0, and node 1 has just been lost.
fn repair_with_lost_node() -> Repair {
  var repair = new_repair(1)
  for node in [0, 2] { _ = repair.on_reply(node, :found(0, "a")) }
  for _ in 0..2 { expect repair.on_timeout() == fences([1]) }
  expect repair.on_timeout() == fences([1, 4])
  repair
}

test "a range moves once its spare has the entries, and then the lost node isn't asked any more" {
  var repair = repair_with_lost_node()
  expect repair.on_reply(4, :fenced(0)) == [:node(4, :copy(0, "a"))]
  expect repair.on_timeout() == [:node(1, :fence), :node(4, :copy(0, "a"))]
  _ = repair.on_reply(4, :copied(0))

  sealed = repair.record
  moved = sealed.next(sealed.state, sealed.layout.regrouped(0, [0, 4, 2, 3]))
  for _ in 0..2 {
    expect repair.on_timeout() == [:store(:replace(moved))]
    repair.on_record(sealed)
  }

  repair.on_record(moved)
  expect repair.on_reply(1, :fenced(0)).is_empty()
  expect repair.on_timeout().is_empty() and repair.is_finished()
}

test "a lost node that answers in time keeps its place, and its spare isn't asked any more" {
  var repair = repair_with_lost_node()
  expect repair.on_reply(1, :fenced(0)) == [:node(1, :read(0))]
  expect repair.on_timeout() == [:node(1, :read(0))]
  _ = repair.on_reply(1, :found(0, "a"))
  expect repair.is_finished()
}

test "a spare that's lost is passed over, but is picked again if it answers before the move" {
  var repair = repair_with_lost_node()
  for _ in 0..2 { expect repair.on_timeout() == fences([1, 4]) }

  // Node 3 is asked too, along with every node that might be some range's spare.
  expect repair.on_timeout() == fences([1, 5, 3, 4])
  _ = repair.on_reply(4, :fenced(0))
  expect repair.on_timeout() == [:node(1, :fence), :node(4, :copy(0, "a"))]
}

test "picking a spare counts once, and only if it has never answered" {
  var repair = repair_with_lost_node()
  has_answered = each(false, true)
  if has_answered { _ = repair.on_reply(5, :fenced(0)) }
  for _ in 0..2 { _ = repair.on_timeout() }
  expect repair.outreach.untried_spares == 1
  for _ in 0..20 { _ = repair.on_timeout() }
  expect repair.outreach.untried_spares == if has_answered { 1 } else { 2 }
}

test "a lost node that gets its place back, since the spares have run out, isn't an untried spare" {
  var repair = new_repair(1)
  _ = repair.on_reply(0, :absent(0))
  for _ in 0..3 { _ = repair.on_timeout() }
  _ = repair.on_reply(4, :fenced(0))
  for _ in 0..20 { _ = repair.on_timeout() }
  expect repair.plans.by_range[0].group == [0, 4, 2, 3] and repair.outreach.untried_spares == 2
}

test "over 64 lost nodes are each asked once in 40 timeouts, and one that answers is still used" {
  (node_count, times_asked) = each((66, 40), (67, 1), (3000, 1))
  var repair = Repair(new_repair(1).record, 1, node_count, timeouts_before_lost: 2)
  for node in [0, 2] { _ = repair.on_reply(node, :found(0, "a")) }
  for _ in 0..100 { _ = repair.on_timeout() }

  requests = List.filled_by(40, _ => repair.on_timeout()).flat_map(sent => sent)
  for node in [1, 4, node_count - 1] {
    count = requests.count(request => request == :node(node, :fence))
    expect times_asked <= count <= times_asked + 1
  }

  _ = repair.on_reply(50, :fenced(0))
  expect repair.on_timeout().has(:node(50, :copy(0, "a")))
  expect repair.on_reply(1, :fenced(0)) == [:node(1, :read(0))]
  _ = repair.on_reply(1, :found(0, "a"))
  expect repair.on_timeout().is_empty() and repair.is_finished()
}

test "a node that a pending move replaces isn't read from, since the move may be saved already" {
  var repair = repair_with_lost_node()
  _ = repair.on_reply(4, :copied(0))
  expect repair.on_timeout() is [:store(:replace(_))]
  expect repair.on_reply(1, :fenced(0)).is_empty()
}

test "no node is asked about an entry before --repair-from, or waited for on its account" {
  var repair = new_repair(2, repair_from: 1)
  expect repair.requests() == fences([1, 2, 3])
  for node in 1..4 {
    expect repair.on_reply(node, :fenced(0)) == [:node(node, :read(1))]
  }

  for node in 1..4 { expect repair.on_reply(node, :found(1, "b")).is_empty() }
  expect repair.is_finished()
}

// The repair starts at entry 2, which nodes 2 and 0 have. Node 3 has just been lost, and its place
// is also for entry 1, which is on nodes 1, 2 and 3.
fn tail_with_lost_node() -> Repair {
  var repair = new_repair(3, repair_from: 2)
  for node in [2, 0] { _ = repair.on_reply(node, :found(2, "c")) }
  for _ in 0..2 { expect repair.on_timeout() == fences([3]) }
  expect repair.on_timeout()
    == [:node(3, :fence), :node(4, :fence), :node(1, :fence), :node(2, :read(1))]
  expect repair.on_reply(4, :fenced(0)) == [:node(4, :copy(2, "c"))]
  _ = repair.on_reply(4, :copied(2))
  repair
}

test "a spare is given its place's earlier entries before the move, and no other node is" {
  var repair = tail_with_lost_node()
  expect repair.on_reply(1, :fenced(0)) == [:node(1, :read(1))]
  expect repair.on_reply(1, :absent(1)).is_empty()
  expect repair.on_reply(2, :found(1, "b")) == [:node(4, :copy(1, "b"))]
  expect repair.on_timeout() == [:node(3, :fence), :node(4, :copy(1, "b"))]
  _ = repair.on_reply(4, :copied(1))
  expect repair.on_timeout() is [:store(:replace(_))]
}

test "once a spare has an earlier entry, that entry's silent nodes aren't waited for" {
  var repair = tail_with_lost_node()
  _ = repair.on_reply(2, :found(1, "b"))
  _ = repair.on_reply(4, :copied(1))
  [:store(:replace(moved))] = repair.on_timeout() else panic("it only proposes the move")
  repair.on_record(moved)
  expect moved.layout.current().group == [0, 1, 2, 4] and repair.is_finished()
}

test "a range stays if an earlier entry that its spare needs can't be read" {
  var repair = tail_with_lost_node()
  _ = repair.on_reply(2, :absent(1))
  for _ in 0..5 { expect repair.on_timeout() == fences([3, 1]) }
}

test "the earlier entries are skipped again once their move is called off" {
  var repair = tail_with_lost_node()
  _ = repair.on_reply(3, :found(2, "c"))
  expect repair.on_timeout().is_empty() and repair.is_finished()
}
