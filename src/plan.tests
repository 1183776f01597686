import ./layout { Quorums, Swap }

// Entries 0 to 2 are on nodes 0, 1, 2 and 3, and the rest on nodes 5, 1, 2 and 3.
fn two_ranges() -> Layout {
  Layout(Quorums { group_size: 4, copies: 2, acks: 1 }).swapped(Swap { failed: 0, spare: 5 }, 3)
}

fn plan_for(
  layout: Layout,
  range_id: RangeId,
  length: Size,
  node_count: Size,
  lost: Set<NodeId>,
  repair_from: EntryId = 0,
) -> Plan {
  Plan(
    layout,
    range_id,
    length,
    Candidates(node_count, layout.quorums.group_size, lost),
    lost,
    repair_from,
  )
}

fn last_plan(length: Size, node_count: Size, lost: [NodeId]) -> Plan {
  plan_for(two_ranges(), 1, length, node_count, Set.of(lost))
}

test "lost nodes give their places, from the left, to the lowest spares that aren't lost" {
  expect last_plan(9, 9, []).group is none
  expect last_plan(9, 9, [2]).group == [5, 1, 0, 3]
  expect last_plan(9, 9, [3, 5]).group == [0, 1, 2, 4]
  expect last_plan(9, 9, [3, 5, 0]).group == [4, 1, 2, 6]
}

test "if the spares run out, the other lost nodes stay" {
  expect last_plan(9, 6, [3, 5, 0]).group == [4, 1, 2, 3]
  expect last_plan(9, 6, [3, 0, 4]).group is none
}

test "a node that's named for no entry keeps its place, and isn't a spare" {
  // Entry 3 is on nodes 3 and 5.
  expect last_plan(4, 9, [1, 2]).group is none
  expect last_plan(4, 9, [0, 1, 3]).group == [5, 1, 2, 4]
  expect last_plan(3, 9, [5, 1, 2, 3]) == Plan { needed: [] }
}

test "a plan needs its named nodes and its spares, and says where it passed over lost ones" {
  expect last_plan(4, 9, [0]) == Plan { needed: [5, 3] }
  expect last_plan(4, 9, [0, 3, 7])
    == Plan { group: [5, 1, 2, 4], needed: [5, 3, 4], passed_below: 5 }
}

test "whichever nodes are lost, a plan is what trying every node in turn gives" (
  is_lost: [Bool; 12],
) {
  node_count = each(6, 12)
  nodes = List.filled_by(node_count, node => NodeId(node))
  lost = nodes.filter(node => is_lost[node])
  var group: List<NodeId> = [5, 1, 2, 3], passed = List<NodeId>()
  for node in nodes.filter(node => node is not 5 | 1 | 2 | 3) {
    place = group.find_where(member => is_lost[member]) else break
    if is_lost[node] { passed.push(node) } else { group[place] = node }
  }

  plan = last_plan(9, node_count, lost)
  expect (plan.group else [5, 1, 2, 3]) == group
  expect (plan.passed_below is none) == passed.is_empty()
  expect lost.filter(node => node is not 5 | 1 | 2 | 3 and node < (plan.passed_below else 0))
    == passed
}

fn inventory_of(copies: [(NodeId, EntryId)]) -> Inventory {
  var inventory = Inventory()
  for (node, entry) in copies { inventory.on_reply(node, :found(entry, "x")) }
  inventory
}

test "a range moves only once each entry is on all its new nodes" {
  lost = Set<NodeId>.of([1])
  copies: List<(NodeId, EntryId)> = [(0, 0), (4, 0), (4, 1), (2, 1), (2, 2), (3, 2)]
  var plan = plan_for(two_ranges(), 0, 9, 6, lost)
  for missing in copies {
    inventory = inventory_of(copies.filter(held => held != missing))
    expect plan.try_move(two_ranges(), 0, 9, inventory, lost) is none
  }

  expect plan.try_move(two_ranges(), 0, 9, inventory_of(copies), lost)
    == two_ranges().regrouped(0, [0, 4, 2, 3])
}

test "lost nodes that stay hold up no move, unless they're all that an entry has" {
  // There's one spare, which takes node 0's place. Entry 2 is on nodes 2 and 3, which both stay.
  layout = Layout(Quorums { group_size: 4, copies: 2, acks: 1 })
  lost = Set<NodeId>.of([0, 2, 3])
  inventory = inventory_of([(4, 0), (1, 0), (1, 1)])
  length = each(2, 3)
  var plan = plan_for(layout, 0, length, 5, lost)
  expect plan.group == [4, 1, 2, 3]
  expect (plan.try_move(layout, 0, length, inventory, lost) is none) == (length == 3)
}

test "a lost node keeps its place unless it's named for an entry from --repair-from on" {
  // Entry 7 is on nodes 3 and 5, and entry 8 on nodes 5 and 1.
  lost = Set<NodeId>.of([2, 3])
  expect plan_for(two_ranges(), 1, 9, 9, lost, repair_from: 7).group == [5, 1, 2, 0]
  expect plan_for(two_ranges(), 1, 9, 9, lost, repair_from: 8)
    == Plan { needed: [5, 1], repair_from: 8 }

  (range_id, repair_from) = each((0, 3), (0, 4), (1, 9))
  expect plan_for(two_ranges(), range_id, 9, 9, lost, repair_from)
    == Plan { needed: [], repair_from }
}

test "a move needs the nodes that its spare's earlier entries are read from, and no others" {
  // Entries 1 and 5 are on nodes 1 and 2, and entries 0, 4 and 8 on nodes 0 and 1.
  layout = Layout(Quorums { group_size: 4, copies: 2, acks: 1 })
  expect Set.of(plan_for(layout, 0, 9, 5, Set.of([1]), repair_from: 8).needed)
    == Set.of([0, 1, 2, 4])

  // With no spare, there's no move.
  expect plan_for(layout, 0, 9, 4, Set.of([1]), repair_from: 8).needed == [0, 1]
}

test "of the entries before --repair-from, a move waits for just the spare's copies" {
  // Node 4 takes node 1's place, which is for entries 0, 1 and 4. Nobody has read entries 2 and 3.
  layout = Layout(Quorums { group_size: 4, copies: 2, acks: 1 })
  lost = Set<NodeId>.of([1])
  copies: List<(NodeId, EntryId)> = [(4, 0), (4, 1), (0, 4), (4, 4)]
  var plan = plan_for(layout, 0, 5, 5, lost, repair_from: 4)
  for missing in copies {
    inventory = inventory_of(copies.filter(held => held != missing))
    expect plan.try_move(layout, 0, 5, inventory, lost) is none
  }

  expect plan.try_move(layout, 0, 5, inventory_of(copies), lost)
    == layout.regrouped(0, [0, 4, 2, 3])
}
