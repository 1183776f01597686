import ./layout { Quorums, Swap }

// Entries 0 to 4 are on nodes 0 and 1, and entries 5 to 9 on nodes 2 and 1. Node 3 is spare.
fn two_ranges() -> Layout {
  Layout(Quorums { group_size: 2, copies: 2, acks: 1 }).swapped(Swap { failed: 0, spare: 2 }, 5)
}

test "a change in a node outdates just the plans that need it" {
  (node, ranges) = each((0, "[0]"), (1, "[0, 1]"), (3, "[]"))
  var plans = Plans(two_ranges(), 10, 4)
  plans.on_change(node)
  expect "{plans.outdated.keys()}" == ranges
}

test "a spare is needed only while a plan has it" {
  var plans = Plans(two_ranges(), 10, 4)
  plans.on_change(0)
  _ = plans.update(0, Plan(two_ranges(), 0, 10, 4, Set.of([0, 2])))
  expect plans.needs(3) and plans.outdated.is_empty()

  expect plans.update(0, Plan(two_ranges(), 0, 10, 4, Set())).group == [3, 1]
  expect not plans.needs(3) and plans.needs(2)
}

test "a range that isn't ready holds up no later one" {
  lost = Set<NodeId>.of([0, 2])
  var plans = Plans(two_ranges(), 10, 4), inventory = Inventory()
  for range in 0..2 {
    _ = plans.update(range, Plan(two_ranges(), range, 10, 4, lost))
  }

  for entry in 1..10 {
    expect plans.next_move(two_ranges(), 10, inventory, lost) is none
    for node in [1, 3] { inventory.on_reply(node, :found(entry, "x")) }
  }

  expect plans.next_move(two_ranges(), 10, inventory, lost)
    == Move { range: 1, layout: two_ranges().regrouped(1, [3, 1]) }
}

test "a node that's only named before the start isn't needed" {
  plans = Plans(two_ranges(), 10, 4, start: 5)
  expect [0, 1, 2, 3].filter(node => plans.needs(node)) == [1, 2]
}
