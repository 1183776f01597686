// What the writer, the readers and the repairer send and receive. They never talk to each other.
import ./layout { NodeId }
import ./metadata
import ./storage

pub type Request = node(NodeId, storage.Request) | store(metadata.Request)
pub type Reply = node(NodeId, storage.Reply) | store(metadata.Record)
