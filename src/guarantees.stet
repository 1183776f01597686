// The log's rules. Each is proved of every cluster, so it holds after any events in any order.
part of cluster

// The node's disk has the entry, exactly as the writer was given it.
pub spec fn Cluster.holds(self, node: NodeId, entry: EntryId) -> Bool {
  node < @nodes.size
    and @nodes[node].entries.get(entry) is some(stored)
    and @writer.wrote(entry, stored.payload)
}

pub spec fn Cluster.has_shut_out(self, node: NodeId, entry: EntryId) -> Bool {
  node < @nodes.size and @nodes[node].has_shut_out(entry)
}

// Enough of the nodes that the store's record names for an entry hold it, and they're all
// different.
pub spec fn Cluster.is_safe(self, entry: EntryId) -> Bool {
  layout = @store.record.layout
  nodes = layout.nodes_for(entry)
  are_distinct(nodes) and nodes.count(node => @holds(node, entry)) >= layout.quorums.acks
}

// This covers an entry that's acknowledged after the seal too.
pub proof fn no_acknowledged_entry_is_cut_off(cluster: Cluster) {
  claim if cluster.store.record.state is :sealed(seal) {
    cluster.writer.acknowledged() <= seal.length
  }

  // Otherwise some node would both have taken the entry at the end and have shut it out.
  if cluster.store.record.state is :sealed(seal) and seal.length < cluster.writer.acknowledged() {
    was_appended(cluster, seal.length)
    the_end_rests_on_denials(cluster)
    counts_overlap(
      cluster.last_open.layout.nodes_for(seal.length),
      node => cluster.world().bears_out(node, :appended(seal.length)),
      node => cluster.has_shut_out(node, seal.length),
    )
  }
}

pub proof fn the_sealed_log_has_no_holes(cluster: Cluster, entry: EntryId) {
  require cluster.store.record.state is :sealed(seal) and entry < seal.length
  claim cluster.is_safe(entry)

  was_safe_at_the_seal(cluster, entry)
  count_grows_by_place(
    cluster.first_sealed.layout.nodes_for(entry),
    cluster.store.record.layout.nodes_for(entry),
    node => cluster.holds(node, entry),
  )
}

// `after` has the seal and the ranges of `before`. Wherever it names another node for an entry of
// the log, that node has the entry. Every method of Cluster claims this of a sealed record.
spec fn is_safely_moved(before: Record, after: Record, nodes: [Node]) -> Bool {
  before.state is :sealed(seal)
    and after.state == before.state
    and after.layout.has_ranges_of(before.layout)
    and every entry in 0..seal.length {
      every at, node in after.layout.nodes_for(entry) {
        node == before.layout.nodes_for(entry)[at]
          or (node < nodes.size and nodes[node].entries.has(entry))
      }
    }
}

// This holds before the seal as well as after it.
pub proof fn acknowledged_entries_are_safe(cluster: Cluster, entry: EntryId) {
  require entry < cluster.writer.acknowledged()
  claim cluster.is_safe(entry)

  if cluster.store.record.state is :sealed(_) {
    no_acknowledged_entry_is_cut_off(cluster)
    the_sealed_log_has_no_holes(cluster, entry)
  } else {
    appended_is_safe(cluster, cluster.store.record.layout, entry)
  }
}

// Silence can't end the log. Of the nodes that the writer would send the next entry to, so many
// have shut it out that the rest can't make a quorum.
pub proof fn the_end_rests_on_denials(cluster: Cluster) {
  spec layout = cluster.last_open.layout
  claim if cluster.store.record.state is :sealed(seal) {
    layout.nodes_for(seal.length).count(node => cluster.has_shut_out(node, seal.length))
      > layout.quorums.copies - layout.quorums.acks
  }

  seal_is_from_search(cluster)
  if cluster.winning_search() is some(search) {
    count_grows(
      layout.nodes_for(search.entry()),
      node => search.denials.has(node),
      node => cluster.has_shut_out(node, search.entry()),
    )
  }
}

pub proof fn readers_agree(cluster: Cluster) {
  claim every reader in cluster.readers {
    if reader.seal is some(seal) { cluster.store.record.state == :sealed(seal) }
  }
}

// No node is dropped, and no stored copy is lost or changed. Every method of Cluster claims this.
spec fn keeps_every_copy(before: [Node], after: [Node]) -> Bool {
  after.size == before.size and every id, node in before {
    every entry, stored in node.entries { after[id].entries.get(entry) == stored }
  }
}

// A node is fenced by the time that its answer to a reader or the repairer is sent, whatever it was
// asked.
pub proof fn an_answer_to_a_reader_or_the_repairer_fences_the_node(cluster: Cluster) {
  claim every _, packet in cluster.network.packets {
    if packet is :reply(:reader(_) | :repairer, :node(node, _)) {
      node < cluster.nodes.size and cluster.nodes[node].is_fenced
    }
  }
}

// A fenced node stays fenced, and gains no copy from the writer. Every method of Cluster claims
// this, and `deliver` also claims that the writer is refused.
spec fn keeps_the_writer_out(before: [Node], after: [Node]) -> Bool {
  after.size == before.size and every id, node in before {
    not node.is_fenced
      or (after[id].is_fenced and every entry, stored in after[id].entries {
        node.entries.has(entry) or stored.source != :writer
      })
  }
}

pub proof fn the_writer_never_seals(cluster: Cluster) {
  claim every _, packet in cluster.network.packets {
    if packet is :request(:writer, :store(:replace(record))) { record.state == :open }
  }
}
