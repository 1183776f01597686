// Why the log's rules hold: whatever anyone believes, or has put in a packet, is borne out by the
// disks and the store, and no event can make it false again.
part of cluster

// A cluster without its network.
spec data World {
  nodes: List<Node>,
  record: Record,
  last_open: Record,
  first_sealed: Record,
  writer: Writer,
  readers: List<Reader>,
  repair: Repair?,
}

spec fn Cluster.world(self) -> World {
  World {
    nodes: @nodes,
    record: @store.record,
    last_open: @last_open,
    first_sealed: @first_sealed,
    writer: @writer,
    readers: @readers,
    repair: @repairer.repair,
  }
}

spec fn World.is_sound(self) -> Bool {
  @has_sound_record()
    and @has_sound_writer()
    and (if @repair is some(repair) { @has_sound_repair(repair) } else { true })
    and (every node in @nodes { @has_sound_node(node) })
    and every id, reader in @readers { reader.id == id and @has_sound_reader(reader) }
}

// The record goes through open versions, then one that's recovering, then sealed ones.
spec fn World.has_sound_record(self) -> Bool {
  @last_open.state == :open and match @record.state {
    :open => @record == @last_open
    :recovering => @follows_last_open(@record)
    :sealed(_) => @first_sealed.version == @last_open.version + 2
      and @is_proposed_seal(@first_sealed)
      and @record.version >= @first_sealed.version
      and is_safely_moved(@first_sealed, @record, @nodes)
  }
}

spec fn World.follows_last_open(self, record: Record) -> Bool {
  record.version == @last_open.version + 1 and record.layout == @last_open.layout
}

spec fn World.is_proposed_seal(self, record: Record) -> Bool {
  record.state is :sealed(seal)
    and seal.reader < @readers.size
    and @readers[seal.reader].proposes(record)
}

spec fn World.has_sound_writer(self) -> Bool {
  (@writer.record == @last_open or @writer.proposes(@last_open))
    and every receipt in @writer.replication.receipts {
      @bears_out(receipt.node, :appended(receipt.entry))
    }
}

spec fn World.has_sound_node(self, node: Node) -> Bool {
  node.acknowledged <= @writer.acknowledged()
    and every entry, stored in node.entries { @writer.wrote(entry, stored.payload) }
}

spec fn World.has_sound_reader(self, reader: Reader) -> Bool {
  has_true_seal = if reader.seal is some(seal) { @record.state == :sealed(seal) } else { true }
  has_true_seal and match reader.phase {
    :opening => true
    :fencing(fencing) => @may_recover(fencing.record, fencing.start)
    :searching(search) => @has_sound_search(search)
  }
}

spec fn World.may_recover(self, record: Record, start: EntryId) -> Bool {
  record.state == :recovering and @has_held(record) and start <= @writer.acknowledged()
}

spec fn World.has_sound_search(self, search: Search) -> Bool {
  @may_recover(search.record, search.replication.start)
    and (if search.step is :restoring(payload) {
      @writer.wrote(search.entry(), payload)
    } else {
      true
    })
    and (every node in search.denials { @bears_out(node, :absent(search.entry())) })
    and every receipt in search.replication.receipts {
      @bears_out(receipt.node, :restored(receipt.entry))
    }
}

spec fn World.has_sound_repair(self, repair: Repair) -> Bool {
  repair.record.state is :sealed(seal)
    and seal.length == repair.length
    and @has_held(repair.record)
    and (every entry, payload in repair.inventory.payloads { @writer.wrote(entry, payload) })
    and every receipt in repair.inventory.receipts {
      @bears_out(receipt.node, :copied(receipt.entry))
    }
}

spec fn World.bears_out(self, node: NodeId, reply: storage.Reply) -> Bool {
  node < @nodes.size and @nodes[node].bears_out(reply)
}

// The record could be one of the store's versions so far.
spec fn World.has_held(self, record: Record) -> Bool {
  match record.state {
    :open => record.version < @last_open.version or record == @last_open
    :recovering => @record.state != :open and @follows_last_open(record)
    :sealed(_) => record.state == @record.state
      and (@first_sealed.version <= record.version < @record.version or record == @record)
  }
}

// The proposal is too old for the store to take, or else it's a fair next version.
spec fn World.may_propose(self, record: Record) -> Bool {
  match record.state {
    :open => record.version <= @writer.record.version or @writer.proposes(record)
    :recovering => record.version <= @last_open.version or @follows_last_open(record)
    :sealed(_) => @is_proposed_seal(record)
  }
}

// The same goes for the repairer's proposals.
spec fn World.may_move(self, record: Record) -> Bool {
  @record.state is :sealed(_)
    and record.state == @record.state
    and (record.version <= @record.version
      or (record.version == @record.version + 1 and is_safely_moved(@record, record, @nodes)))
}

spec fn World.allows_request(self, client: Client, request: Request) -> Bool {
  match request {
    :node(_, :append(entry, payload, acknowledged)) =>
      @writer.wrote(entry, payload) and acknowledged <= @writer.acknowledged()
    :node(_, :restore(entry, payload) | :copy(entry, payload)) => @writer.wrote(entry, payload)
    :store(:replace(record)) => if client == :repairer {
      @may_move(record)
    } else {
      @may_propose(record)
    }
    :node(_, :fence | :read(_)) | :store(:fetch) => true
  }
}

spec fn World.allows_reply(self, reply: Reply) -> Bool {
  match reply {
    :node(node, answer) => @bears_out(node, answer)
    :store(record) => @has_held(record)
  }
}

spec fn World.allows(self, packet: Packet) -> Bool {
  match packet {
    :request(client, request) => @allows_request(client, request) and keeps_to_role(client, request)
    :reply(:reader(_) | :repairer, :node(node, answer)) =>
      @bears_out(node, answer) and @nodes[node].is_fenced
    :reply(_, reply) => @allows_reply(reply)
  }
}

// Only the writer appends and proposes open records, and it does nothing else.
spec fn keeps_to_role(client: Client, request: Request) -> Bool {
  (client == :writer) == match request {
    :node(_, asked) => asked is :append(_, _, _)
    :store(:replace(record)) => record.state == :open
    :store(:fetch) => false
  }
}

// The repairer's receipts are true, so a move that they cover is safe.
proof fn pending_move_is_allowed(world: World, repair: Repair) {
  require world.has_sound_repair(repair)
  claim every record: Record {
    if repair.may_send(:store(:replace(record))) { world.may_move(record) }
  }
}

proof fn count_grows(nodes: [NodeId], fewer: fn(NodeId) -> Bool, more: fn(NodeId) -> Bool) {
  require every node in nodes { not fewer(node) or more(node) }
  claim nodes.count(fewer) <= nodes.count(more)
}

proof fn count_grows_by_place(before: [NodeId], after: [NodeId], counts: fn(NodeId) -> Bool) {
  require after.size == before.size, every at, node in after { node == before[at] or counts(node) }
  claim before.count(counts) <= after.count(counts)

  if before.size > 0 {
    count_grows_by_place(before[..before.size - 1], after[..after.size - 1], counts)
  }
}

// A quorum of the nodes that the last open record names took each acknowledged entry from the
// writer.
proof fn was_appended(cluster: Cluster, entry: EntryId) {
  require entry < cluster.writer.acknowledged()

  spec layout = cluster.last_open.layout
  claim layout.nodes_for(entry).count(node => cluster.world().bears_out(node, :appended(entry)))
    >= layout.quorums.acks

  spec replication = cluster.writer.replication
  count_grows(
    layout.nodes_for(entry),
    node => replication.receipts.has(Receipt { node, entry }),
    node => cluster.world().bears_out(node, :appended(entry)),
  )
}

// The search whose result the store took.
spec fn Cluster.winning_search(self) -> Search? {
  if @store.record.state is :sealed(seal)
      and seal.reader < @readers.size
      and @readers[seal.reader].phase is :searching(search) {
    search
  } else {
    none
  }
}

proof fn seal_is_from_search(cluster: Cluster) {
  claim if cluster.store.record.state is :sealed(seal) {
    cluster.winning_search() is some(search)
      and search.step == :finished
      and search.entry() == seal.length
      and search.record.layout == cluster.last_open.layout
      and search.replication.layout == cluster.first_sealed.layout
      and cluster.world().has_sound_search(search)
  }
}

// The layout still names those nodes, unless the winning reader restored the entry or it was moved.
proof fn appended_is_safe(cluster: Cluster, layout: Layout, entry: EntryId) {
  require entry < cluster.writer.acknowledged()
  require layout.agrees_before(cluster.last_open.layout, entry + 1)
  claim layout.nodes_for(entry).count(node => cluster.holds(node, entry)) >= layout.quorums.acks

  was_appended(cluster, entry)
  count_grows(
    cluster.last_open.layout.nodes_for(entry),
    node => cluster.world().bears_out(node, :appended(entry)),
    node => cluster.holds(node, entry),
  )
}

proof fn was_safe_at_the_seal(cluster: Cluster, entry: EntryId) {
  require cluster.store.record.state is :sealed(seal) and entry < seal.length

  spec layout = cluster.first_sealed.layout
  claim layout.nodes_for(entry).count(node => cluster.holds(node, entry)) >= layout.quorums.acks

  seal_is_from_search(cluster)
  if cluster.winning_search() is some(search) {
    spec replication = search.replication
    if entry < replication.start {
      appended_is_safe(cluster, layout, entry)
    } else {
      count_grows(
        replication.layout.nodes_for(entry),
        node => replication.receipts.has(Receipt { node, entry }),
        node => cluster.holds(node, entry),
      )
    }
  }
}
