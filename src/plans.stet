// The plan for each range, and which plans are out of date. A log can have many ranges, so only
// those that depend on a node are planned again when it's lost or answers.
import ./inventory { Inventory }
import ./layout { EntryId, Layout, NodeId }
import ./plan { Plan }

pub type Plans {
  pub readonly by_range: List<Plan>,
  pub readonly outdated: Set<Size> = Set(),
  pub readonly with_lost_spare: Set<Size> = Set(),
  needed_by: Map<NodeId, Set<Size>> = Map(),
}

// At first no node is lost, so no range is to move.
pub fn Plans.new(layout: Layout, length: Size, node_count: Size, start: EntryId = 0) -> Plans {
  var plans = Plans { by_range: [] }
  for range in 0..layout.segments.size {
    plan = Plan(layout, range, length, node_count, Set(), start)
    for node in plan.needed { plans.needed_by.get_or_insert(node, Set()).add(range) }
    plans.by_range.push(plan)
  }

  plans
}

pub fn Plans.needs(self, node: NodeId) -> Bool {
  @needed_by.get(node) is some(ranges) and not ranges.is_empty()
}

// A node has been lost, or has answered after it was.
pub fn Plans.on_change(edit self, node: NodeId) {
  if @needed_by.get(node) is some(ranges) { @outdated.add_all(ranges) }
}

// Returns the range's old plan.
pub fn Plans.update(edit self, range: Size, take plan: Plan) -> Plan {
  for node in @by_range[range].needed { _ = @needed_by[node].swap_remove(range) }
  for node in plan.needed { @needed_by.get_or_insert(node, Set()).add(range) }
  if plan.has_lost_spare {
    @with_lost_spare.add(range)
  } else {
    _ = @with_lost_spare.swap_remove(range)
  }

  _ = @outdated.swap_remove(range)
  replace(edit @by_range[range], plan)
}

pub data Move { range: Size, layout: Layout }

// Moves the first range that's ready to, if any is.
pub fn Plans.next_move(
  edit self,
  layout: Layout,
  length: Size,
  inventory: Inventory,
  lost: Set<NodeId>,
) -> Move? {
  claim if result is some(move) { inventory.allows_move(layout, move.layout, length) }

  for range, edit plan in @by_range {
    if plan.try_move(layout, range, length, inventory, lost) is some(moved) {
      return Move { range, layout: moved }
    }
  }

  none
}
