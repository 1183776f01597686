// The plan for each range, and which plans are out of date. A log can have many ranges, so only
// those that depend on a node are planned again when it's lost or answers, and a move that's held
// up is only tried again once there's news of the entry that it waits for.
import sorted { SortedSet }
import ./inventory { Inventory }
import ./layout { EntryId, Layout, NodeId, RangeId }
import ./plan { Candidates, Plan }

pub type Plans {
  pub readonly by_range: List<Plan>,
  pub readonly outdated: Set<RangeId> = Set(),
  needed_by: Map<NodeId, Set<RangeId>> = Map(),

  // The ranges that passed over a lost spare, each with its plan's `passed_below`.
  passed_below: Map<RangeId, NodeId> = Map(),

  // A range that's to move is either in `to_try`, or held up by one of its entries.
  to_try: SortedSet<RangeId> = SortedSet(),
  held_up_by: Map<EntryId, RangeId> = Map(),

  // All plans pick their spares from these. Many nodes can be lost or come back at once, so the
  // candidates are only worked out again when a plan is next revised.
  candidates: Candidates,
  are_candidates_outdated: Bool = false,
  node_count: Size,
  repair_from: EntryId,
}

// At first no node is lost, so no range is to move.
pub fn Plans.new(
  layout: Layout,
  length: Size,
  node_count: Size,
  repair_from: EntryId = 0,
) -> Plans {
  candidates = Candidates(node_count, layout.quorums.group_size, Set())
  var plans = Plans { by_range: [], candidates, node_count, repair_from }
  for range_id in 0..layout.ranges.size {
    plan = Plan(layout, range_id, length, candidates, Set(), repair_from)
    for node in plan.needed { plans.needed_by.get_or_insert(node, Set()).add(range_id) }
    plans.by_range.push(plan)
  }

  plans
}

pub fn Plans.needs(self, node: NodeId) -> Bool {
  @needed_by.get(node) is some(range_ids) and not range_ids.is_empty()
}

pub fn Plans.has_lost_spare(self) -> Bool { not @passed_below.is_empty() }

pub fn Plans.on_lost(edit self, node: NodeId) { @outdate_all_that_depend_on(node) }

// A lost node has answered.
pub fn Plans.on_return(edit self, node: NodeId) {
  @outdate_all_that_depend_on(node)
  for range_id, end in @passed_below {
    if node < end { @outdated.add(range_id) }
  }
}

fn Plans.outdate_all_that_depend_on(edit self, node: NodeId) {
  @are_candidates_outdated = true
  if @needed_by.get(node) is some(range_ids) { @outdated.add_all(range_ids) }
}

// A node has said that it holds an entry.
pub fn Plans.on_copy(edit self, entry: EntryId) {
  if @held_up_by.swap_remove(entry) is some(range_id) { _ = @to_try.add(range_id) }
}

// What a range's new plan means for the nodes.
pub data Revision {
  needed: List<NodeId>,    // The new plan needs these.
  released: List<NodeId>,  // The old plan needed these, and now no plan does.
  newcomers: Set<NodeId>,  // These are to take places that the old plan didn't give them.
}

// Plans a range again, for the nodes that are lost now.
pub fn Plans.revise(
  edit self,
  layout: Layout,
  range_id: RangeId,
  length: Size,
  lost: Set<NodeId>,
) -> Revision {
  if @are_candidates_outdated {
    @candidates = Candidates(@node_count, layout.quorums.group_size, lost)
    @are_candidates_outdated = false
  }

  old_plan = @update(range_id, Plan(layout, range_id, length, @candidates, lost, @repair_from))
  plan = @by_range[range_id]
  Revision {
    needed: plan.needed,
    released: old_plan.needed.filter(node => not @needs(node)),
    newcomers: plan.newcomers(old_plan.group else layout.ranges.at(range_id).group),
  }
}

// Returns the range's old plan.
fn Plans.update(edit self, range_id: RangeId, take plan: Plan) -> Plan {
  for node in @by_range[range_id].needed { _ = @needed_by[node].swap_remove(range_id) }
  for node in plan.needed { @needed_by.get_or_insert(node, Set()).add(range_id) }
  if plan.passed_below is some(end) {
    @passed_below[range_id] = end
  } else {
    _ = @passed_below.swap_remove(range_id)
  }

  if plan.group is not none { _ = @to_try.add(range_id) }
  _ = @outdated.swap_remove(range_id)
  replace(edit @by_range[range_id], plan)
}

pub data Move { range_id: RangeId, layout: Layout }

// Moves the first range that's ready to, if any is. The caller then has to revise its plan.
pub fn Plans.next_move(
  edit self,
  layout: Layout,
  length: Size,
  inventory: Inventory,
  lost: Set<NodeId>,
) -> Move? {
  claim if result is some(move) { inventory.allows_move(layout, move.layout, length) }

  while @to_try.pop_first() is some(range_id) {
    edit plan = @by_range[range_id]
    if plan.try_move(layout, range_id, length, inventory, lost) is some(moved) {
      return Move { range_id, layout: moved }
    }

    if plan.obstacle is some(entry) { @held_up_by[entry] = range_id }
  }

  none
}
