import random
import ./audit { Audit, broken_rule, has_every_copy }
import ./layout { NodeId }
import ./metadata { Seal }
import ./network { Packet }

type Peer = store | node(NodeId)

fn ends_of(packet: Packet) -> (Client, Peer) {
  match packet {
    :request(client, :node(node, _)) | :reply(client, :node(node, _)) => (client, :node(node))
    :request(client, :store(_)) | :reply(client, :store(_)) => (client, :store)
  }
}

// Delivers the packets that pass the test, oldest first, until none is left. The rest are held up.
fn Cluster.deliver_where(edit self, passes: fn(Packet) -> Bool) {
  while @network.packets.keys().filter(id => passes(@network.packets[id])).min() is some(id) {
    @deliver(id)
    @discard(id)
    expect broken_rule(self) is none
  }
}

// Lets a client talk to just these peers.
fn Cluster.connect(edit self, client: Client, peers: [Peer]) {
  @deliver_where(packet => ends_of(packet).0 == client and peers.has(ends_of(packet).1))
}

// Takes a reader as far as having the recovering record.
fn Cluster.start_reader(edit self, id: Size) {
  @time_out(:reader(id))
  @connect(:reader(id), [:store])
}

// Nodes 0, 1 and 2 are the group, and node 3 is spare. Entry 0 is on its way to them.
fn cluster_with_entry(acks: Size = 2) -> Cluster {
  var cluster = Cluster(Quorums { group_size: 3, copies: 3, acks }, 4, 2, timeouts_before_lost: 1)
  cluster.append("a")
  cluster
}

test "two readers find different ends, and both accept the first seal" {
  var cluster = cluster_with_entry()
  cluster.connect(:writer, [:node(0)])
  cluster.start_reader(0)
  cluster.start_reader(1)
  cluster.connect(:reader(0), [:node(1), :node(2)])
  cluster.connect(:reader(1), [:node(0), :node(1)])

  winner = each(0, 1)
  cluster.connect(:reader(winner), [:store])
  cluster.connect(:reader(1 - winner), [:store])
  for reader in cluster.readers {
    expect reader.proposal()?.state == :sealed(Seal { length: reader.id, reader: reader.id })
    expect reader.seal == Seal { length: winner, reader: winner }
  }
}

test "an acknowledged entry on silent nodes isn't given up" {
  var cluster = cluster_with_entry()
  cluster.connect(:writer, [:node(0), :node(1)])
  cluster.start_reader(0)
  cluster.deliver_where(
    packet => packet is :request(_, :node(_, :fence)) | :reply(_, :node(_, :fenced(_)))
  )
  for _ in 0..20 {
    cluster.time_out(:reader(0))
    cluster.connect(:reader(0), [:store, :node(2), :node(3)])
  }

  expect cluster.store.record.state == :recovering
  cluster.connect(:reader(0), [:store, :node(1), :node(2)])
  expect cluster.readers[0].seal?.length == 1
}

test "a node whose fence was lost can't deny an entry and then take it" {
  var cluster = cluster_with_entry()
  cluster.start_reader(0)
  cluster.connect(:reader(0), [:node(1)])
  cluster.connect(:writer, [:node(0)])
  cluster.deliver_where(packet => packet is :request(_, :node(0, :fence)) | :reply(_, :node(0, _)))
  cluster.deliver_where(packet => packet is :request(_, :node(1 | 2, :read(_))) | :reply(_, _))
  cluster.connect(:reader(0), [:store])
  expect cluster.readers[0].seal?.length == 0

  cluster.connect(:writer, [:node(2)])
  expect cluster.writer.is_fenced and cluster.writer.acknowledged() == 0
}

test "the writer can't escape a fence by swapping in a spare" {
  var cluster = cluster_with_entry(acks: 3)
  cluster.connect(:writer, [:node(0), :node(1)])
  for _ in 0..3 { cluster.time_out(:writer) }
  cluster.start_reader(0)
  cluster.connect(:reader(0), [:store, :node(2)])
  cluster.connect(:writer, [:store, :node(3)])
  expect cluster.readers[0].seal?.length == 0
  expect cluster.writer.is_fenced and cluster.writer.acknowledged() == 0
}

test "a swap that beats the reader's mark is searched, even if it's acknowledged after the seal" {
  var cluster = cluster_with_entry(acks: 3)
  cluster.connect(:writer, [:node(0), :node(1)])
  for _ in 0..3 { cluster.time_out(:writer) }
  cluster.time_out(:reader(0))
  cluster.deliver_where(packet => packet is :request(_, :store(:fetch)))
  cluster.connect(:writer, [:store])
  cluster.deliver_where(packet => packet is :request(:writer, :node(3, _)))

  cluster.connect(:reader(0), [:store, :node(0), :node(1), :node(2), :node(3)])
  expect cluster.readers[0].seal?.length == 1 and cluster.writer.acknowledged() == 0
  cluster.connect(:writer, [:node(3)])
  expect cluster.writer.acknowledged() == 1
}

test "a reader's swap is only published with its seal" {
  var cluster = cluster_with_entry(acks: 3)
  cluster.connect(:writer, [:node(0), :node(1), :node(2)])
  cluster.start_reader(0)
  for _ in 0..4 {
    cluster.time_out(:reader(0))
    cluster.connect(:reader(0), [:store, :node(0), :node(1)])
  }

  expect cluster.store.record.layout.current().group == [0, 1, 2]
  cluster.connect(:reader(0), [:store, :node(0), :node(1), :node(3)])
  expect cluster.store.record.layout.current().group == [0, 1, 3]
  expect cluster.readers[0].seal?.length == 1
}

// Only nodes 0 and 1 have entry 0, and the log is sealed with it.
fn sealed_cluster() -> Cluster {
  var cluster = cluster_with_entry()
  cluster.connect(:writer, [:node(0), :node(1)])
  cluster.start_reader(0)
  cluster.connect(:reader(0), [:store, :node(0), :node(1)])
  cluster
}

fn Cluster.repair_with(edit self, peers: [Peer], timeouts: Size) {
  for _ in 0..timeouts {
    @time_out(:repairer)
    @connect(:repairer, peers)
  }
}

test "a move that's saved late is still safe, and its repeats undo nothing" {
  var cluster = sealed_cluster()
  cluster.repair_with([:store], 1)
  cluster.repair_with([:node(0), :node(2), :node(3)], 6)
  expect cluster.store.record.layout.current().group == [0, 1, 2]

  // Node 1 was only slow, but by now the move has been proposed.
  cluster.repair_with([:node(1)], 2)
  expect not cluster.repairer.is_finished()
  cluster.repair_with([:store], 2)
  expect cluster.store.record.layout.current().group == [0, 3, 2]
  expect cluster.store.record.version == 3
  expect cluster.repairer.is_finished() and has_every_copy(cluster)
}

test "a reader that only hears of the seal after a move accepts the same length" {
  var cluster = sealed_cluster()
  cluster.repair_with([:store, :node(0), :node(1), :node(3)], 6)
  cluster.start_reader(1)
  expect cluster.store.record.layout.current().group == [0, 1, 3]
  expect cluster.readers.all(reader => reader.seal == Seal { length: 1, reader: 0 })
}

fn Cluster.take_random_step(edit self, edit rng: random.Rng, may_recover: Bool) {
  roll = rng.below(20)
  if roll == 0 {
    @append("entry {@writer.entries.size}")
  } else if roll == 1 {
    @time_out(:writer)
  } else if roll == 2 and may_recover {
    @time_out(:reader(rng.below(@readers.size)))
  } else if rng.choice(@network.packets.keys()) is some(id) {
    if rng.below(5) > 0 { @deliver(id) }
    if rng.below(5) > 0 { @discard(id) }
  }
}

fn random_cluster(edit rng: random.Rng, repair_from: Int = 0) -> Cluster {
  group_size = rng.between(1, 4)
  copies = rng.between(1, group_size)
  quorums = Quorums { group_size, copies, acks: rng.between(1, copies) }
  Cluster(quorums, group_size + rng.below(3), 3, timeouts_before_lost: 1, repair_from: repair_from)
}

fn Cluster.deliver_all(edit self, edit audit: Audit) {
  while @network.packets.keys().min() is some(id) {
    @deliver(id)
    @discard(id)
    expect audit.broken_rule(self) is none
  }
}

test "the rules hold in any order of events, and the log is sealed once the faults stop" (
  seed: u64,
) {
  var rng = random.new(seed)
  var cluster = random_cluster(edit rng)
  var audit = Audit(cluster)
  recovery_starts = rng.below(300)
  for step in 0..recovery_starts + rng.below(300) {
    cluster.take_random_step(edit rng, step >= recovery_starts)
    expect audit.broken_rule(cluster) is none
  }

  for id in 0..3 { cluster.time_out(:reader(id)) }
  cluster.deliver_all(edit audit)
  expect cluster.readers.all(reader => reader.seal is not none)
}

// The simulator only starts the repairer once the others have stopped, but no rule depends on that.
test "the rules hold with everyone acting at once, and the repair ends once the faults stop" (
  seed: u64,
) {
  repair_from = each(0, Int(1 + seed % 6))
  var rng = random.new(seed)
  var cluster = random_cluster(edit rng, repair_from)
  var audit = Audit(cluster, repair_from)
  recovery_starts = rng.below(300)
  for step in 0..recovery_starts + rng.below(900) {
    if rng.below(30) == 0 {
      cluster.time_out(:repairer)
    } else {
      cluster.take_random_step(edit rng, step >= recovery_starts)
    }

    expect audit.broken_rule(cluster) is none
  }

  cluster.time_out(:reader(0))
  for _ in 0..10 {
    cluster.deliver_all(edit audit)
    cluster.time_out(:repairer)
  }

  expect cluster.repairer.is_finished() and has_every_copy(cluster, repair_from)
}

// No cluster breaks a rule, so these tests show the audit two states from different histories.
test "the audit notices a copy that's lost, or is stored without a receipt" {
  var stored = cluster_with_entry()
  stored.connect(:writer, [:node(1)])

  var audit = Audit(cluster_with_entry())
  expect audit.broken_rule(stored) == "node 1 stored entry 0 without a receipt"
  expect audit.broken_rule(cluster_with_entry()) == "node 1 lost or changed entry 0"
}

test "the audit notices a write that's taken after an answer to a reader" {
  var answered = cluster_with_entry()
  answered.start_reader(0)
  var written = copy answered
  answered.deliver_where(packet => packet is :request(:reader(0), :node(1, _)))
  written.deliver_where(packet => packet is :request(:writer, :node(0 | 1, _)))

  var audit = Audit(answered)
  expect audit.broken_rule(answered) is none
  expect audit.broken_rule(written)
    == "node 1 took a write after it answered a reader or the repairer"
}

test "the audit notices a seal whose denials it never saw, and a seal that's undone" {
  var sealed = cluster_with_entry()
  sealed.start_reader(0)
  sealed.connect(:reader(0), [:store, :node(1), :node(2)])

  var audit = Audit(cluster_with_entry())
  expect audit.broken_rule(sealed) == "reader 0 ended the log at 0 on too few denials"
  expect audit.broken_rule(cluster_with_entry()) == "the sealed record changed"
}
