// Checks the log's rules against what's on the disks and in the packets. This is written from the
// spec, and calls none of the program's logic.
import ./cluster { Cluster }
import ./layout { EntryId, Layout, NodeId }
import ./metadata { ReaderId, Record }
import ./network { Packet }
import ./storage { Node }

fn nodes_named(layout: Layout, entry: EntryId) -> Set<NodeId> {
  var group = layout.ranges.at(0).group
  for range in layout.ranges.list() {
    if range.first <= entry { group = range.group }
  }

  Set.of(List.filled_by(layout.quorums.copies, offset => group[(entry + offset) % group.size]))
}

// How many of the nodes that the layout names for an entry hold it, as it was written.
fn count_copies(cluster: Cluster, layout: Layout, entry: EntryId) -> Int {
  nodes_named(layout, entry)
    .count(node => cluster.nodes[node].entries.get(entry)?.payload == cluster.writer.entries[entry])
}

// Checks the rules that a single state can break.
pub fn broken_rule(cluster: Cluster) -> Text? {
  record = cluster.store.record
  acknowledged = cluster.writer.replication.end
  seal = if record.state is :sealed(taken) { some(taken) } else { none }
  length = seal?.length else acknowledged

  if length < acknowledged { return "an acknowledged entry is past the end" }
  if length > cluster.writer.entries.size { return "the log has an entry that nobody wrote" }
  for entry in 0..length {
    if count_copies(cluster, record.layout, entry) < record.layout.quorums.acks {
      return "entry {entry} has too few copies"
    }
  }

  for reader in cluster.readers {
    if reader.seal is not none and reader.seal != seal { return "reader {reader.id} disagrees" }
  }

  none
}

data Denial { reader: ReaderId, node: NodeId, entry: EntryId }

// Also checks the rules about what has happened, so it has to see the cluster after every event. It
// goes by what the nodes have said, and not by their `is_fenced` or a reader's own tally.
pub type Audit {
  nodes: List<Node>,
  record: Record,
  packets_seen: Size = 0,

  // Where the writer last said that it would send its entries.
  writer_layout: Layout,
  have_answered_reader_or_repairer: Set<NodeId> = Set(),
  denials: Set<Denial> = Set(),
  repair_from: Int,
}

pub fn Audit.new(cluster: Cluster, repair_from: Int = 0) -> Audit {
  record = cluster.store.record
  Audit { nodes: cluster.nodes, record, writer_layout: record.layout, repair_from }
}

pub fn Audit.broken_rule(edit self, cluster: Cluster) -> Text? {
  var sent = List<Packet>()
  for id in @packets_seen..cluster.network.sent {
    if cluster.network.packets.get(id) is some(packet) { sent.push(packet) }
  }

  broken = @changed_seal(cluster, sent)
    else @late_write(sent)
    else @changed_disk(cluster, sent)
    else @unfounded_end(cluster)
    else stray_request(cluster, sent, @repair_from)
    else broken_rule(cluster)
  @remember(cluster, sent)
  broken
}

fn Audit.remember(edit self, cluster: Cluster, sent: [Packet]) {
  @nodes = cluster.nodes
  @record = cluster.store.record
  @packets_seen = cluster.network.sent
  if @record.state == :open { @writer_layout = @record.layout }
  for packet in sent {
    :reply(client, :node(node, reply)) = packet else continue
    if client != :writer { @have_answered_reader_or_repairer.add(node) }
    if client is :reader(reader) and reply is :absent(entry) {
      @denials.add(Denial { reader, node, entry })
    }
  }
}

fn Audit.changed_seal(self, cluster: Cluster, sent: [Packet]) -> Text? {
  :sealed(seal) = @record.state else return none
  record = cluster.store.record
  if record == @record { return none }
  if not is_one_move(@record, record) or not sent.has(:reply(:repairer, :store(record))) {
    return "the sealed record changed"
  }

  // Each node that leaves was named for an entry that the repair is for.
  var may_leave = Set<NodeId>()
  for entry in @repair_from..seal.length {
    may_leave.add_all(
      nodes_named(@record.layout, entry).difference(nodes_named(record.layout, entry))
    )
  }

  for at, range in @record.layout.ranges.list() {
    for node in range.group {
      if not record.layout.ranges.at(at).group.has(node) and not may_leave.has(node) {
        return "node {node} gave up a place that's for no entry of the repair"
      }
    }
  }

  for entry in 0..seal.length {
    for node in nodes_named(record.layout, entry).difference(nodes_named(@record.layout, entry)) {
      if cluster.nodes[node].entries.get(entry)?.payload != cluster.writer.entries[entry] {
        return "node {node} was named for entry {entry} before it held it"
      }
    }
  }

  none
}

// The next version differs only in the group of one range, and that range has entries.
fn is_one_move(before: Record, after: Record) -> Bool {
  :sealed(seal) = before.state else return false
  (was, now) = (before.layout.ranges.list(), after.layout.ranges.list())
  moved = now.filter(range => not was.has(range))
  after.version == before.version + 1
    and after.state == before.state
    and after.layout.quorums == before.layout.quorums
    and now.map(range => range.first) == was.map(range => range.first)
    and moved.size == 1
    and moved[0].first < seal.length
}

fn Audit.late_write(self, sent: [Packet]) -> Text? {
  for packet in sent {
    :reply(:writer, :node(node, reply)) = packet else continue
    if @have_answered_reader_or_repairer.has(node) and reply != :refused {
      return "node {node} took a write after it answered a reader or the repairer"
    }
  }

  none
}

// A disk only gains a copy, and only with a receipt to whoever it names as the source. So a node
// can't refuse a write and store it anyway.
fn Audit.changed_disk(self, cluster: Cluster, sent: [Packet]) -> Text? {
  for id, was in @nodes {
    now = cluster.nodes[id]
    for entry, stored in was.entries {
      if now.entries.get(entry) != stored { return "node {id} lost or changed entry {entry}" }
    }

    for entry, stored in now.entries {
      if was.entries.has(entry) { continue }
      has_receipt = match stored.source {
        :writer => sent.has(:reply(:writer, :node(id, :appended(entry))))
        :reader => sent.any(packet => {
          packet is :reply(:reader(_), reply) and reply == :node(id, :restored(entry))
        })
        :repairer => sent.has(:reply(:repairer, :node(id, :copied(entry))))
      }

      if not has_receipt { return "node {id} stored entry {entry} without a receipt" }
    }
  }

  none
}

// This looks at every reader that has settled on an end, and not only at the one that wins.
fn Audit.unfounded_end(self, cluster: Cluster) -> Text? {
  var ends = List<(ReaderId, EntryId)>()
  if cluster.store.record.state is :sealed(seal) { ends.push((seal.reader, seal.length)) }
  for id, reader in cluster.readers {
    if reader.phase is :searching(search) and search.step == :finished {
      ends.push((id, search.replication.end))
    }
  }

  for (reader, entry) in ends {
    may_have_it = nodes_named(@writer_layout, entry).count(node => {
      not @denials.has(Denial { reader, node, entry })
        or cluster.nodes[node].entries.get(entry)?.source == :writer
    })

    if may_have_it >= @writer_layout.quorums.acks {
      return "reader {reader} ended the log at {entry} on too few denials"
    }
  }

  none
}

// The repairer reads only where the record says to, and copies only entries of the sealed log. It
// leaves alone the ranges that end before `repair_from`.
fn stray_request(cluster: Cluster, sent: [Packet], repair_from: Int) -> Text? {
  record = cluster.store.record
  for packet in sent {
    :request(:repairer, :node(node, request)) = packet else continue
    :sealed(seal) = record.state else return "the repairer began before the seal"
    if request is :read(entry) and not nodes_named(record.layout, entry).has(node) {
      return "the repairer read entry {entry} from node {node}, which isn't named for it"
    }

    if request is :copy(entry, _) and entry >= seal.length {
      return "the repairer copied entry {entry}, which is past the end"
    }

    if request is :read(entry) | :copy(entry, _)
        and (repair_from >= seal.length
          or record.layout.ranges.list().any(range => entry < range.first <= repair_from)) {
      return "the repairer asked about entry {entry}, whose range ends before {repair_from}"
    }
  }

  none
}

pub fn has_every_copy(cluster: Cluster, repair_from: Int = 0) -> Bool {
  record = cluster.store.record
  :sealed(seal) = record.state else return false
  for entry in repair_from..seal.length {
    if count_copies(cluster, record.layout, entry) != record.layout.quorums.copies { return false }
  }

  true
}
