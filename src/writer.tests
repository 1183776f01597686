import random
import ./layout { Quorums, Range }

// Entry 0 goes to nodes 0 and 1, and entry 1 to nodes 1 and 2. Node 3 is spare.
fn writer_of_two() -> Writer {
  var writer = Writer(Record(Quorums { group_size: 3, copies: 2, acks: 2 }), 4)
  _ = writer.append("a")
  _ = writer.append("b")
  writer
}

fn Writer.hears(edit self, receipts: [(NodeId, EntryId)]) {
  for (node, entry) in receipts { _ = @on_reply(:node(node, :appended(entry))) }
}

// Entry 0 is acknowledged, and the writer has asked to swap node 2 out from entry 1 on.
fn swapping_writer() -> Writer {
  var writer = writer_of_two()
  writer.hears([(0, 0), (1, 0), (1, 1)])
  for _ in 0..3 { _ = writer.on_timeout() }
  writer
}

test "entries are acknowledged in order, and the next one carries the count" {
  var writer = writer_of_two()
  writer.hears([(1, 1), (2, 1), (0, 0)])
  expect writer.acknowledged() == 0
  writer.hears([(1, 0)])
  expect writer.acknowledged() == 2
  expect writer.append("c") == [:node(2, :append(2, "c", 2)), :node(0, :append(2, "c", 2))]
}

test "a timeout sends only what's unanswered" {
  var writer = writer_of_two()
  writer.hears([(0, 0), (1, 1)])
  expect writer.on_timeout() == [:node(1, :append(0, "a", 0)), :node(2, :append(1, "b", 0))]
}

test "a swap is recorded before the spare is used" {
  var writer = swapping_writer()
  proposal = copy writer.proposal()
  expect proposal.layout.current() == Range { first: 1, group: [0, 1, 3] }
  expect writer.on_timeout() == [:store(:replace(proposal))]
  expect writer.on_reply(:store(proposal)) == [:node(3, :append(1, "b", 1))]
  writer.hears([(3, 1)])
  expect writer.acknowledged() == 2
}

test "nothing is sent or acknowledged until the store has taken the swap" {
  var writer = swapping_writer()
  expect writer.append("c").is_empty()
  expect writer.on_reply(:store(copy writer.record)).is_empty()  // This one is out of date.
  writer.hears([(2, 1), (3, 1)])
  expect writer.is_swapping and writer.acknowledged() == 1
}

test "the writer stops when a node refuses it, or a reader has changed the record" {
  var writer = swapping_writer()
  claimed = writer.record.next(:recovering, writer.record.layout)
  _ = writer.on_reply(each(Reply.node(0, :refused), :store(claimed)))
  expect writer.is_fenced
  expect writer.on_timeout().is_empty() and writer.append("c").is_empty()
}

// Every node but `deaf` answers at once. Returns true if that one was asked.
fn Writer.answer_except(edit self, requests: [Request], deaf: NodeId?) -> Bool {
  for request in requests {
    if request is :node(node, :append(entry, _, _)) and node != deaf { @hears([(node, entry)]) }
  }

  requests.any(request => request is :node(node, _) and node == deaf)
}

test "under any quorums, a node is swapped out just if it's silent for three timeouts" (seed: u64) {
  var rng = random.new(seed)
  group_size = rng.between(1, 12)
  copies = rng.between(1, group_size)
  quorums = Quorums { group_size, copies, acks: rng.between(1, copies) }
  var writer = Writer(Record(quorums), group_size + rng.between(1, 2))
  for _ in 0..10 {
    // From its next request, the node hears nothing until this many timeouts have passed.
    node = writer.record.layout.current().group[rng.below(group_size)]
    silence = rng.between(1, 3)
    var has_been_asked = false, timeouts = 0
    while timeouts < silence {
      expect not writer.is_swapping
      is_timeout = rng.chance(0.4)
      requests = if is_timeout { writer.on_timeout() } else { writer.append("a") }
      if is_timeout and has_been_asked { timeouts += 1 }
      deaf = if timeouts < silence { some(node) } else { none }
      if writer.answer_except(requests, deaf) { has_been_asked = true }
    }

    expect writer.is_swapping == (silence == 3)
    if writer.is_swapping {
      requests = writer.on_reply(:store(writer.proposal()))
      expect not writer.answer_except(requests, node)
      expect not writer.record.layout.current().group.has(node)
    }

    // Once the rest is answered, the writer goes quiet.
    _ = writer.answer_except(writer.on_timeout(), none)
    expect writer.on_timeout().is_empty() and writer.acknowledged() == writer.entries.size
  }
}
