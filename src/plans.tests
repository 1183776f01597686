import random
import ./layout { Quorums, Swap }

// Entries 0 to 4 are on nodes 0 and 1, and entries 5 to 9 on nodes 2 and 1. Node 3 is spare.
fn two_ranges() -> Layout {
  Layout(Quorums { group_size: 2, copies: 2, acks: 1 }).swapped(Swap { failed: 0, spare: 2 }, 5)
}

fn plan_for(layout: Layout, range_id: RangeId, lost: Set<NodeId>) -> Plan {
  Plan(layout, range_id, 10, Candidates(4, 2, lost), lost)
}

test "a change in a node outdates just the plans that need it" {
  (node, ranges) = each((0, "[0]"), (1, "[0, 1]"), (3, "[]"))
  var plans = Plans(two_ranges(), 10, 4)
  if each(false, true) { plans.on_lost(node) } else { plans.on_return(node) }
  expect "{plans.outdated.keys()}" == ranges
}

test "a spare is needed only while a plan has it" {
  var plans = Plans(two_ranges(), 10, 4)
  plans.on_lost(0)
  _ = plans.update(0, plan_for(two_ranges(), 0, Set.of([0, 2])))
  expect plans.needs(3) and plans.outdated.is_empty()

  expect plans.update(0, plan_for(two_ranges(), 0, Set())).group == [3, 1]
  expect not plans.needs(3) and plans.needs(2) and not plans.has_lost_spare()
}

test "a plan that passed over a lost spare is outdated when that answers" {
  var plans = Plans(two_ranges(), 10, 4)
  _ = plans.update(0, plan_for(two_ranges(), 0, Set.of([0, 2])))
  plans.on_return(4)
  expect plans.has_lost_spare() and plans.outdated.is_empty()
  plans.on_return(2)
  expect plans.outdated.has(0)
}

test "a revision picks from the nodes that aren't lost by then, and says what that changes" {
  var plans = Plans(two_ranges(), 10, 4)
  plans.on_lost(0)
  expect plans.revise(two_ranges(), 0, 10, Set.of([0]))
    == Revision { needed: [0, 1, 2], released: [], newcomers: Set.of([2]) }

  // The second range still needs node 2.
  plans.on_lost(2)
  expect plans.revise(two_ranges(), 0, 10, Set.of([0, 2]))
    == Revision { needed: [0, 1, 3], released: [], newcomers: Set.of([3]) }

  plans.on_return(0)
  expect plans.revise(two_ranges(), 0, 10, Set.of([2]))
    == Revision { needed: [0, 1], released: [3], newcomers: Set() }
}

test "a range that isn't ready holds up no later one" {
  lost = Set<NodeId>.of([0, 2])
  var plans = Plans(two_ranges(), 10, 4), inventory = Inventory()
  for range_id in 0..2 {
    _ = plans.update(range_id, plan_for(two_ranges(), range_id, lost))
  }

  for entry in 1..10 {
    expect plans.next_move(two_ranges(), 10, inventory, lost) is none
    for node in [1, 3] { inventory.on_reply(node, :found(entry, "x")) }
    plans.on_copy(entry)
  }

  expect plans.next_move(two_ranges(), 10, inventory, lost)
    == Move { range_id: 1, layout: two_ranges().regrouped(1, [3, 1]) }
}

test "a node that's only named before --repair-from isn't needed" {
  plans = Plans(two_ranges(), 10, 4, repair_from: 5)
  expect [0, 1, 2, 3].filter(node => plans.needs(node)) == [1, 2]
}

test "whatever order the copies come in, the move is of the first range that's ready" (seed: u64) {
  var rng = random.new(seed), layout = two_ranges(), inventory = Inventory()
  lost = Set<NodeId>.of([0, 2])
  var plans = Plans(layout, 10, 4)
  for range_id in [1, 0] { _ = plans.update(range_id, plan_for(layout, range_id, lost)) }

  for _ in 0..12 {
    for _ in 0..rng.below(20) {
      entry = rng.below(10)
      inventory.on_reply(if rng.chance(0.5) { 1 } else { 3 }, :found(entry, "x"))
      plans.on_copy(entry)
    }

    ready = [0, 1].filter(range_id => {
      var plan = plan_for(layout, range_id, lost)
      plan.try_move(layout, range_id, 10, inventory, lost) is not none
    })

    move = plans.next_move(layout, 10, inventory, lost)
    expect move?.range_id == ready.first()
    if move is some(made) {
      layout = made.layout
      _ = plans.update(made.range_id, plan_for(layout, made.range_id, lost))
    }
  }
}
