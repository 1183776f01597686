// Connects the nodes, the store and their clients. Each method is one thing that can happen, and
// the caller chooses their order. A crash needs no method, since it only means that nothing is
// delivered to someone.
part guarantees, proofs/cluster

import ./layout { EntryId, Layout, NodeId, Quorums, are_distinct }
import ./messages { Reply, Request }
import ./metadata { Record, Seal, Store }
import ./network { Client, Network, Packet, PacketId }
import ./reader { Reader }
import ./repair { Repair }
import ./repairer { Repairer }
import ./replication { Receipt, has_quorum }
import ./search { Search }
import ./storage { Node }
import ./writer { Writer }

pub type Cluster {
  pub readonly nodes: List<Node>,
  pub readonly store: Store,
  pub readonly writer: Writer,
  pub readonly readers: List<Reader>,
  pub readonly repairer: Repairer,
  pub readonly network: Network,

  // The record as the writer left it, before any reader changed it.
  last_open: ProofOnly<Record>,

  // Once the log is sealed, the record as the winning reader left it, before any repair.
  first_sealed: ProofOnly<Record>,
}
  claim @world().is_sound()
  claim every _, packet in @network.packets { @world().allows(packet) }

  // A seal never changes, and nor do the quorums, an entry or an acknowledgment.
  claim every method {
    ((old @store).record.state is not :sealed(_) or @store.record.state == old @store.record.state)
      and @store.record.layout.quorums == old @store.record.layout.quorums
      and (old @writer.entries).is_prefix_of(@writer.entries)
      and @writer.acknowledged() >= (old @writer).acknowledged()
  }
  claim every method {
    (old @store).record.state is not :sealed(_)
      or is_safely_moved(old @store.record, @store.record, @nodes)
  }
  claim every method except [deliver, serve] { @store.record == old @store.record }
  claim every method except [append] { @writer.entries == old @writer.entries }
  claim every method { keeps_every_copy(old @nodes, @nodes) }
  claim every method { keeps_the_writer_out(old @nodes, @nodes) }

// The last two parameters are the repairer's.
pub fn Cluster.new(
  quorums: Quorums,
  node_count: Size,
  reader_count: Size,
  timeouts_before_lost: Size,
  repair_from: Int = 0,
) -> Cluster {
  require quorums.group_size <= node_count
  claim result.store.record.layout.quorums == quorums and result.writer.entries.is_empty()

  store = Store(quorums)
  writer = Writer(store.record, node_count)
  readers = List.filled_by(reader_count, id => Reader(id, node_count))
  Cluster {
    nodes: List.filled(node_count, Node()),
    store,
    writer,
    readers,
    repairer: Repairer(node_count, timeouts_before_lost, repair_from),
    network: Network(),
    last_open: proof_only(store.record),
    first_sealed: proof_only(store.record),
  }
}

// The application gives the writer an entry.
pub fn Cluster.append(edit self, take payload: Text) {
  claim @writer.entries == old @writer.entries + [old payload]

  @network.send_requests(:writer, @writer.append(payload))
}

pub fn Cluster.time_out(edit self, client: Client) {
  requests = match client {
    :writer => @writer.on_timeout()
    :reader(id) => @readers[id].on_timeout()
    :repairer => @repairer.on_timeout()
  }

  proof if @repairer.repair is some(repair) { pending_move_is_allowed(@world(), repair) }
  @network.send_requests(client, requests)
}

// The packet stays in the network, so it can arrive again until it's discarded.
pub fn Cluster.deliver(edit self, id: PacketId) {
  // Whatever the writer sends to a fenced node changes no disk, and is refused.
  claim if (old @network.packets).get(id) is some(:request(:writer, :node(node, _)))
      and (old @nodes)[node].is_fenced {
    identical(@nodes, old @nodes)
      and @network.packets.get(old @network.sent) == :reply(:writer, :node(node, :refused))
  }

  // Only the repairer changes a sealed record.
  claim if (old @store).record.state is :sealed(_)
      and (old @network.packets).get(id) is not some(:request(:repairer, _)) {
    @store.record == old @store.record
  }

  match copy @network.packets[id] {
    :request(client, request) => @serve(client, request)
    :reply(client, reply) => @answer(client, reply)
  }
}

pub fn Cluster.discard(edit self, id: PacketId) { @network.discard(id) }

fn Cluster.serve(edit self, client: Client, request: Request) {
  proved require @world().allows(:request(client, request))

  spec was_sealed = @store.record.state is :sealed(_)
  reply: Reply = match request {
    :node(node, asked) => :node(node, @nodes[node].handle(asked))
    :store(asked) => :store(@store.handle(asked))
  }

  if @store.record.state == :open { @last_open = proof_only(@store.record) }
  @first_sealed = proof_only(if was_sealed { @first_sealed } else { @store.record })
  @network.send(:reply(client, reply))
}

fn Cluster.answer(edit self, client: Client, reply: Reply) {
  proved require @world().allows_reply(reply)

  requests = match client {
    :writer => @writer.on_reply(reply)
    :reader(id) => @readers[id].on_reply(reply)
    :repairer => return @answer_repairer(reply)
  }

  @network.send_requests(client, requests)
}

fn Cluster.answer_repairer(edit self, reply: Reply) {
  proved require @world().allows_reply(reply)

  @network.send_requests(:repairer, @repairer.on_reply(reply))
}
