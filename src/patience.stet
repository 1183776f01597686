// The rule behind --patience: a run, or a repair, ends once no client has made progress for that
// long. A client makes progress when it reaches a new position, or when it swaps in a dead spare on
// its way to a live one.
import ./cluster { Cluster }
import ./layout { EntryId, Layout, NodeId, Range }
import ./network { Client }
import ./spares { Spares }

pub type Patience { limit: Duration, pub readonly last_progress: Duration = 0s }

pub fn Patience.new(limit: Duration) -> Patience { Patience { limit } }

// An event that's due after this doesn't happen.
pub fn Patience.deadline(self) -> Duration { @last_progress + @limit }

// Gives the whole limit afresh, after progress or at the start of a repair.
pub fn Patience.renew(edit self, now: Duration) { @last_progress = now }

// How far a client has got. It never goes back to an earlier position.
pub type Position =
  | writing(acknowledged: Size)
  | opening
  | fencing
  | searching(entry: EntryId)
  | found_the_end
  | repairing(known_copies: Size, untried_spares: Size, version: Size)

pub fn position_of(cluster: Cluster, client: Client) -> Position {
  match client {
    :writer => :writing(cluster.writer.acknowledged())
    :reader(id) => match cluster.readers[id].phase {
      :opening => :opening
      :fencing(_) => :fencing
      :searching(search) if search.step == :finished => :found_the_end
      :searching(search) => :searching(search.entry())
    }
    :repairer => {
      repair = cluster.repairer.repair
      known_copies = repair?.inventory.receipts.size else 0
      untried_spares = repair?.outreach.untried_spares else 0
      :repairing(known_copies, untried_spares, cluster.store.record.version)
    }
  }
}

// Where a client stands before a timeout. That's the only event at which it swaps, so a position is
// enough for the others.
pub type Standing { client: Client, position: Position, swaps: Swaps? }

pub fn Standing.new(cluster: Cluster, client: Client) -> Standing {
  Standing { client, position: position_of(cluster, client), swaps: swaps_of(cluster, client) }
}

pub fn Standing.has_progressed(self, cluster: Cluster, down: Set<NodeId>) -> Bool {
  position_of(cluster, @client) != @position
    or @swaps is some(before)
      and swaps_of(cluster, @client) is some(after)
      and is_detour(before, after, down, cluster.nodes.size)
}

// How many swaps a client has made, and the range that it now sends entries to.
data Swaps { count: Size, range: Frozen<Range> }

fn Swaps.new(spares: Spares, layout: Layout) -> Swaps {
  Swaps { count: spares.taken, range: layout.ranges.at(layout.ranges.size - 1) }
}

fn swaps_of(cluster: Cluster, client: Client) -> Swaps? {
  match client {
    :writer => Swaps(cluster.writer.spares, cluster.writer.replication.layout)
    :reader(id) if cluster.readers[id].phase is :searching(search) =>
      Swaps(search.spares, search.replication.layout)
    :reader(_) | :repairer => none
  }
}

// The client swapped in a spare that's down, while another is up. This can't keep a run going for
// ever, since the client comes to each live spare in its turn.
fn is_detour(before: Swaps, after: Swaps, down: Set<NodeId>, node_count: Size) -> Bool {
  if after.count == before.count { return false }

  group = after.range.group
  for place, node in group {
    if node != before.range.group[place] and not down.has(node) { return false }
  }

  group.count(node => not down.has(node)) < node_count - down.size
}
