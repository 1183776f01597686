// The words for what happens during a run.
import ./cluster { Cluster }
import ./metadata { Record }
import ./network { Client, Packet }
import ./reader { Reader }
import ./report { entry_range, node_list }
import ./storage

pub fn name(client: Client) -> Text {
  match client {
    :writer => "writer"
    :reader(id) => "reader {id}"
    :repairer => "repairer"
  }
}

pub fn record_change(record: Record) -> Text {
  current = record.layout.current()
  change = match record.state {
    :open => "entries from {current.first} go to {node_list(current.group)}"
    :recovering => "recovering"
    :sealed(seal) => "sealed at length {seal.length}"
  }

  "version {record.version}: {change}"
}

// The move that the store has just saved. The repairer hasn't heard yet, so it's still pending.
pub fn saved_move(cluster: Cluster) -> Text {
  repair = cluster.repairer.repair else panic("only a repair saves a move")
  move = repair.pending else panic("a move is pending until it's known to be saved")
  range = move.layout.ranges.at(move.range_id)
  entries = entry_range(range.first, move.layout.end_of(move.range_id, repair.length))
  "version {cluster.store.record.version}: {entries} moved to {node_list(range.group)}"
}

// The latest thing of note that a client has done. The story tells it whenever it changes.
pub type Status =
  | fenced_out(acknowledged: Size)
  | fencing
  | searching(start: Size)
  | proposing(start: Size, length: Size)
  | accepted(length: Size)

pub fn status(cluster: Cluster, client: Client) -> Status? {
  match client {
    :writer if cluster.writer.is_fenced => :fenced_out(cluster.writer.acknowledged())
    :reader(id) => reader_status(cluster.readers[id])
    :writer | :repairer => none
  }
}

fn reader_status(reader: Reader) -> Status? {
  if reader.seal is some(seal) { return :accepted(seal.length) }

  match reader.phase {
    :opening => none
    :fencing(_) => :fencing
    :searching(search) if search.step == :finished => {
      :proposing(search.replication.start, search.entry())
    }
    :searching(search) => :searching(search.replication.start)
  }
}

pub fn Status.words(self) -> Text {
  match self {
    :fenced_out(acknowledged) => "is fenced out, with {acknowledged} acknowledged"
    :fencing => "fences the last group"
    :searching(start) => "searches from entry {start}"
    :proposing(start, length) => {
      restored = (length - start).with_noun("entry", "entries")
      "restored {restored}, and proposes length {length}"
    }
    :accepted(length) => "accepts length {length}"
  }
}

pub fn describe(packet: Packet) -> Text {
  client = name(packet.client())
  match packet {
    :request(_, :node(node, request)) => "{client} -> node {node}: {node_request(request)}"
    :request(_, :store(:fetch)) => "{client} -> store: fetch"
    :request(_, :store(:replace(record))) => "{client} -> store: save {record_change(record)}"
    :reply(_, :node(node, reply)) => "node {node} -> {client}: {node_reply(reply)}"
    :reply(_, :store(record)) => "store -> {client}: {record_change(record)}"
  }
}

fn node_request(request: storage.Request) -> Text {
  match request {
    :append(entry, _, acknowledged) => "append {entry}, with {acknowledged} acknowledged"
    :fence => "fence"
    :read(entry) => "read {entry}"
    :restore(entry, _) => "restore {entry}"
    :copy(entry, _) => "copy {entry}"
  }
}

fn node_reply(reply: storage.Reply) -> Text {
  match reply {
    :appended(entry) => "appended {entry}"
    :refused => "refused"
    :fenced(acknowledged) => "fenced, with {acknowledged} acknowledged"
    :found(entry, _) => "found {entry}"
    :absent(entry) => "absent {entry}"
    :restored(entry) => "restored {entry}"
    :copied(entry) => "copied {entry}"
  }
}
