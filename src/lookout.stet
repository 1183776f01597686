// Asks possible spares before they're needed, so that the dead ones are lost together, and not one
// --lost-after after another. It covers the lowest-numbered nodes, and more at each timeout, until
// a group's worth of them answer. That's enough to fill any range's places.
import ./layout { NodeId }

pub type Lookout {
  // It covers the nodes before this one.
  end: NodeId = 0,

  // Those of them that aren't answering.
  pub readonly silent: Set<NodeId> = Set(),
}

pub fn Lookout.new() -> Lookout { Lookout {} }

pub fn Lookout.on_answer(edit self, node: NodeId) { _ = @silent.swap_remove(node) }

pub fn Lookout.on_lost(edit self, node: NodeId) {
  if node < @end { @silent.add(node) }
}

// Returns the nodes to start asking.
pub fn Lookout.widen(
  edit self,
  group_size: Size,
  node_count: Size,
  answering: Set<NodeId>,
) -> List<NodeId> {
  if @end - @silent.size >= group_size { return [] }

  end = min(2 * (@end + group_size), node_count)
  added =
    List.filled_by(end - @end, at => NodeId(@end + at)).filter(node => not answering.has(node))
  @silent.extend(added)
  @end = end
  added
}

test "it covers more nodes until a group's worth answer, and again if one of those is lost" {
  var lookout = Lookout()
  answering = Set<NodeId>.of([1])
  expect lookout.widen(2, 14, answering) == [0, 2, 3]
  expect lookout.widen(2, 14, answering) == [4, 5, 6, 7, 8, 9, 10, 11]
  lookout.on_answer(9)
  lookout.on_lost(13)
  expect lookout.widen(2, 14, answering).is_empty()

  lookout.on_lost(1)
  expect lookout.widen(2, 14, answering) == [12, 13]
  expect lookout.widen(2, 14, answering).is_empty()
}
