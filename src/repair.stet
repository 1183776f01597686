// The repairer's job, once it has the sealed record: to ask each node for each entry that it's
// named for, and give it those that it lacks.
import ./errands { Errands }
import ./inventory { Inventory }
import ./layout { EntryId, NodeId }
import ./messages { Request }
import ./metadata { Record }
import ./storage

pub type Repair {
  pub readonly record: Record,
  pub readonly inventory: Inventory = Inventory(),

  // If there's something to ask a node about an entry, that entry is among the node's errands.
  errands: Errands,
  answering: Set<NodeId> = Set(),
}

pub fn Repair.new(take record: Record, length: Size) -> Repair {
  var errands = Errands()
  for entry in 0..length {
    for node in record.layout.stripe(entry) { errands.add(node, entry) }
  }

  Repair { record, errands }
}

pub fn Repair.is_finished(self) -> Bool { @errands.is_empty() }

// Asks each node whatever it hasn't answered. One that hasn't answered at all may be dead for good,
// so it's only sent a fence.
pub fn Repair.requests(edit self) -> List<Request> {
  @errands.put_all_back()
  var requests = List<Request>()
  for node in @errands.nodes() {
    if @answering.has(node) {
      requests.append(@fill_window(node))
    } else {
      requests.push(:node(node, :fence))
    }
  }

  requests
}

pub fn Repair.on_reply(edit self, node: NodeId, reply: storage.Reply) -> List<Request> {
  is_first_read = reply is :found(entry, _) and not @inventory.payloads.has(entry)
  @inventory.on_reply(node, reply)
  @answering.add(node)
  (:found(entry, _) | :absent(entry) | :copied(entry)) = reply else return @fill_window(node)

  @errands.put_back(node, entry)
  var requests = @fill_window(node)
  if is_first_read { requests.append(@hand_out(entry)) }
  requests
}

// Gives an entry that has just been read to the nodes that were waiting for it.
fn Repair.hand_out(edit self, entry: EntryId) -> List<Request> {
  var requests = List<Request>()
  for node in @record.layout.stripe(entry) {
    if not @inventory.has_denied(node, entry) { continue }
    @errands.add(node, entry)
    requests.append(@fill_window(node))
  }

  requests
}

fn Repair.fill_window(edit self, node: NodeId) -> List<Request> {
  var requests = List<Request>()
  while @errands.next(node) is some(entry) {
    if @request_for(node, entry) is some(request) {
      requests.push(:node(node, request))
    } else {
      @errands.finish(node, entry)
    }
  }

  requests
}

// What there is to ask a node about an entry, if anything.
fn Repair.request_for(self, node: NodeId, entry: EntryId) -> storage.Request? {
  if @inventory.has_copy(node, entry) { return none }
  if not @inventory.has_denied(node, entry) { return :read(entry) }
  :copy(entry, try @inventory.payloads.get(entry))
}
