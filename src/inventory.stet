// What the nodes have told the repairer about their copies.
import ./layout { EntryId, Layout, NodeId }
import ./replication { Receipt }
import ./storage

pub type Inventory {
  // The entries that have been read.
  pub readonly payloads: Map<EntryId, Text> = Map(),
  pub readonly receipts: Set<Receipt> = Set(),

  // A denial may be out of date, since a late reply can follow the copy that it led to.
  denials: Set<(NodeId, EntryId)> = Set(),
}

pub fn Inventory.new() -> Inventory { Inventory {} }

pub fn Inventory.has_copy(self, node: NodeId, entry: EntryId) -> Bool {
  @receipts.has(Receipt { node, entry })
}

pub fn Inventory.has_denied(self, node: NodeId, entry: EntryId) -> Bool {
  @denials.has((node, entry))
}

// Each node that takes another's place for an entry has said that it holds that entry.
pub spec fn Inventory.covers(self, entry: EntryId, before: [NodeId], after: [NodeId]) -> Bool {
  after.size == before.size
    and every at, node in after { node == before[at] or @receipts.has(Receipt { node, entry }) }
}

pub spec fn Inventory.allows_move(self, before: Layout, after: Layout, length: Size) -> Bool {
  after.has_ranges_of(before) and every entry in 0..length {
    @covers(entry, before.nodes_for(entry), after.nodes_for(entry))
  }
}

// Of what's new since `before`, it believes only what this reply told it. It has forgotten no copy.
pub spec fn Inventory.follows(self, before: Inventory, node: NodeId, reply: storage.Reply) -> Bool {
  (every entry, payload in @payloads {
    before.payloads.get(entry) == payload or reply == :found(entry, payload)
  })
    and (every receipt in @receipts {
      before.receipts.has(receipt)
        or (receipt.node == node
          and reply is :found(entry, _) | :copied(entry)
          and entry == receipt.entry)
    })
    and every receipt in before.receipts { @receipts.has(receipt) }
}

pub fn Inventory.on_reply(edit self, node: NodeId, reply: storage.Reply) {
  claim @follows(old self, node, reply)

  match reply {
    :found(entry, payload) => {
      @receipts.add(Receipt { node, entry })
      if not @payloads.has(entry) { @payloads[entry] = payload }
    }
    :copied(entry) => @receipts.add(Receipt { node, entry })
    :absent(entry) => @denials.add((node, entry))
    :appended(_) | :refused | :fenced(_) | :restored(_) => {}
  }
}

test "a copy counts once its own node has said that it has it" {
  var inventory = Inventory()
  inventory.on_reply(0, :found(5, "f"))
  inventory.on_reply(1, :absent(5))
  inventory.on_reply(2, :fenced(9))
  expect inventory.payloads.get(5) == "f" and inventory.has_denied(1, 5)
  expect [0, 1, 2].filter(node => inventory.has_copy(node, 5)) == [0]

  inventory.on_reply(1, :copied(5))
  inventory.on_reply(1, :absent(5))
  expect inventory.has_copy(1, 5) and not inventory.has_copy(1, 6)
}
