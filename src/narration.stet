// The words for what happens during a run.
import ./cluster { Cluster }
import ./metadata { Record }
import ./network { Client, Packet }
import ./reader { Reader }
import ./report { node_list }
import ./storage
import ./writer { Writer }

pub fn name(client: Client) -> Text {
  if client is :reader(id) { "reader {id}" } else { "writer" }
}

pub fn record_change(record: Record) -> Text {
  current = record.layout.current()
  change = match record.state {
    :open => "entries from {current.first} go to {node_list(current.group)}"
    :recovering => "recovering"
    :sealed(seal) => "sealed at length {seal.length}"
  }

  "version {record.version}: {change}"
}

// The latest thing of note that a client has done. The story tells it whenever it changes.
pub fn status(cluster: Cluster, client: Client) -> Text? {
  if client is :reader(id) {
    reader_status(cluster.readers[id])
  } else {
    writer_status(cluster.writer)
  }
}

fn writer_status(writer: Writer) -> Text? {
  if writer.is_fenced { "is fenced out, with {writer.acknowledged()} acknowledged" } else { none }
}

fn reader_status(reader: Reader) -> Text? {
  if reader.seal is some(seal) { return "accepts length {seal.length}" }

  match reader.phase {
    :opening => none
    :fencing(fencing) => "fences {node_list(fencing.record.layout.current().group)}"
    :searching(search) if search.step == :finished => {
      restored = (search.entry() - search.replication.start).with_noun("entry", "entries")
      "restored {restored}, and proposes length {search.entry()}"
    }
    :searching(search) => "searches from entry {search.replication.start}"
  }
}

pub fn describe(packet: Packet) -> Text {
  client = name(packet.client())
  match packet {
    :request(_, :node(node, request)) => "{client} -> node {node}: {node_request(request)}"
    :request(_, :store(:fetch)) => "{client} -> store: fetch"
    :request(_, :store(:replace(record))) => "{client} -> store: save {record_change(record)}"
    :reply(_, :node(node, reply)) => "node {node} -> {client}: {node_reply(reply)}"
    :reply(_, :store(record)) => "store -> {client}: {record_change(record)}"
  }
}

fn node_request(request: storage.Request) -> Text {
  match request {
    :append(entry, _, acknowledged) => "append {entry}, with {acknowledged} acknowledged"
    :fence => "fence"
    :read(entry) => "read {entry}"
    :restore(entry, _) => "restore {entry}"
  }
}

fn node_reply(reply: storage.Reply) -> Text {
  match reply {
    :appended(entry) => "appended {entry}"
    :refused => "refused"
    :fenced(acknowledged) => "fenced, with {acknowledged} acknowledged"
    :found(entry, _) => "found {entry}"
    :absent(entry) => "absent {entry}"
    :restored(entry) => "restored {entry}"
  }
}
