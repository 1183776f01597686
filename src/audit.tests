// Checks the log's rules against what's on the disks. This is written from the spec, and calls none
// of the program's logic.
import ./cluster { Cluster }
import ./layout { Layout }

// How many of the nodes that the layout names for an entry hold it, as it was written.
fn count_copies(cluster: Cluster, layout: Layout, entry: Size) -> Int {
  var group = layout.segments[0].group
  for segment in layout.segments {
    if segment.first <= entry { group = segment.group }
  }

  var holders = Set<Int>()
  for offset in 0..layout.quorums.copies {
    node = group[(entry + offset) % group.size]
    if cluster.nodes[node].entries.get(entry)?.payload == cluster.writer.entries[entry] {
      holders.add(node)
    }
  }

  holders.size
}

pub fn broken_rule(cluster: Cluster) -> Text? {
  record = cluster.store.record
  acknowledged = cluster.writer.replication.end
  seal = if record.state is :sealed(taken) { some(taken) } else { none }
  length = seal?.length else acknowledged

  if length < acknowledged { return "an acknowledged entry is past the end" }
  if length > cluster.writer.entries.size { return "the log has an entry that nobody wrote" }
  for entry in 0..length {
    if count_copies(cluster, record.layout, entry) < record.layout.quorums.acks {
      return "entry {entry} has too few copies"
    }
  }

  for reader in cluster.readers {
    if reader.seal is not none and reader.seal != seal { return "reader {reader.id} disagrees" }
  }

  none
}
